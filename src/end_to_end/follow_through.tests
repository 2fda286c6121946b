// One mistake costs marks once, whichever values a candidate retypes or keeps in the calculator.
import server/scenarios
import ../helpers { tank_scheme }
import ../main { report_on, with_tool }

const two_branches: Str = """
  part a = 2; exact; marks 1
  part b = a / 3; uses a; to 1 dp; marks 1
  part c = a / 7; uses a; to 1 dp; marks 1
  part d = 100 * b * c; uses b, c; to 1 dp; marks 1
  """

const five_steps: Str = """
  part a = 2; exact; marks 1
  part b = a / 3; uses a; to 1 dp; marks 1
  part c = b * 10 / 7; uses b; to 1 dp; marks 1
  part d = c * 10 / 3; uses c; to 1 dp; marks 1
  part e = 100 * d; uses d; to 0 dp; marks 1
  """

test "retyping one value and keeping the next isn't a second mistake" with scenarios {
  class = """
    name,radius,area,volume,density
    Eve,5.8,106,1270,590
    Fay,5.8,106,1270,591
    Gus,5.8,106,1270,589
    """
  with_tool(() => {
    expect report_on(tank_scheme.replace("within 1%", "to 3 sf"), class) == """
      Eve: 6 of 8
        radius   5.8   0/2  wrong           expected 4.99747 (within 0.05)
        area     106   2/2  follow-through  matches 105.683 from their radius = 5.8 (to 3 sf)
        volume   1270  1/1  follow-through  matches 1272 from their area = 106 (to 3 sf)
        density  590   3/3  follow-through  matches 589.623 from their volume = 1270, before rounding (to 3 sf)

      Fay: 6 of 8
        radius   5.8   0/2  wrong           expected 4.99747 (within 0.05)
        area     106   2/2  follow-through  matches 105.683 from their radius = 5.8 (to 3 sf)
        volume   1270  1/1  follow-through  matches 1272 from their area = 106 (to 3 sf)
        density  591   3/3  follow-through  matches 590.551 from their volume = 1270 (to 3 sf)

      Gus: 3 of 8, with 3 marks flagged for review
        radius   5.8   0/2  wrong           expected 4.99747 (within 0.05)
        area     106   2/2  follow-through  matches 105.683 from their radius = 5.8 (to 3 sf)
        volume   1270  1/1  follow-through  matches 1272 from their area = 106 (to 3 sf)
        density  589   ?/3  FLAGGED         close to 590.551 from their volume = 1270, so check their rounding; the true value is 796.582

      3 candidates marked, 1 to review

      """
  })
}

test "each part that a formula uses is retyped or kept separately" with scenarios {
  class = """
    name,a,b,c,d
    Hal,4,1.3,0.6,74.3
    Ida,4,1.3,0.6,80
    Jo,4,1.3,0.6,76.2
    Kit,4,1.3,0.6,77
    """
  with_tool(() => {
    expect report_on(two_branches, class) == """
      Hal: 3 of 4
        a  4     0/1  wrong           expected 2 (exact)
        b  1.3   1/1  follow-through  matches 1.33333 from their a = 4 (to 1 dp)
        c  0.6   1/1  follow-through  matches 0.571429 from their a = 4 (to 1 dp)
        d  74.3  1/1  follow-through  matches 74.2857 from their b = 1.3, c = 0.6, before rounding (to 1 dp)

      Ida: 3 of 4
        a  4    0/1  wrong           expected 2 (exact)
        b  1.3  1/1  follow-through  matches 1.33333 from their a = 4 (to 1 dp)
        c  0.6  1/1  follow-through  matches 0.571429 from their a = 4 (to 1 dp)
        d  80   1/1  follow-through  matches 80 from their b = 1.3, c = 0.6, before rounding (to 1 dp)

      Jo: 3 of 4
        a  4     0/1  wrong           expected 2 (exact)
        b  1.3   1/1  follow-through  matches 1.33333 from their a = 4 (to 1 dp)
        c  0.6   1/1  follow-through  matches 0.571429 from their a = 4 (to 1 dp)
        d  76.2  1/1  follow-through  matches 76.1905 from their b = 1.3, c = 0.6, before rounding (to 1 dp)

      Kit: 2 of 4, with 1 mark flagged for review
        a  4    0/1  wrong           expected 2 (exact)
        b  1.3  1/1  follow-through  matches 1.33333 from their a = 4 (to 1 dp)
        c  0.6  1/1  follow-through  matches 0.571429 from their a = 4 (to 1 dp)
        d  77   ?/1  FLAGGED         close to 78 from their b = 1.3, c = 0.6, so check their rounding; the true value is 19.0476

      4 candidates marked, 1 to review

      """
  })
}

test "a kept value can come from any mix of earlier steps" with scenarios {
  class = """
    name,a,b,c,d,e
    Lee,4,1.3,1.9,6.2,619
    May,4,1.3,1.9,6.3,633
    Ned,4,1.3,1.9,6.3,635
    Ola,4,1.3,1.9,6.3,619
    """
  with_tool(() => {
    expect report_on(five_steps, class) == """
      Lee: 4 of 5
        a  4    0/1  wrong           expected 2 (exact)
        b  1.3  1/1  follow-through  matches 1.33333 from their a = 4 (to 1 dp)
        c  1.9  1/1  follow-through  matches 1.85714 from their b = 1.3 (to 1 dp)
        d  6.2  1/1  follow-through  matches 6.19048 from their c = 1.9, before rounding (to 1 dp)
        e  619  1/1  follow-through  matches 619.048 from their d = 6.2, before rounding (to 0 dp)

      May: 4 of 5
        a  4    0/1  wrong           expected 2 (exact)
        b  1.3  1/1  follow-through  matches 1.33333 from their a = 4 (to 1 dp)
        c  1.9  1/1  follow-through  matches 1.85714 from their b = 1.3 (to 1 dp)
        d  6.3  1/1  follow-through  matches 6.33333 from their c = 1.9 (to 1 dp)
        e  633  1/1  follow-through  matches 633.333 from their d = 6.3, before rounding (to 0 dp)

      Ned: 4 of 5
        a  4    0/1  wrong           expected 2 (exact)
        b  1.3  1/1  follow-through  matches 1.33333 from their a = 4 (to 1 dp)
        c  1.9  1/1  follow-through  matches 1.85714 from their b = 1.3 (to 1 dp)
        d  6.3  1/1  follow-through  matches 6.33333 from their c = 1.9 (to 1 dp)
        e  635  1/1  follow-through  matches 634.921 from their d = 6.3, before rounding (to 0 dp)

      Ola: 3 of 5
        a  4    0/1  wrong           expected 2 (exact)
        b  1.3  1/1  follow-through  matches 1.33333 from their a = 4 (to 1 dp)
        c  1.9  1/1  follow-through  matches 1.85714 from their b = 1.3 (to 1 dp)
        d  6.3  1/1  follow-through  matches 6.33333 from their c = 1.9 (to 1 dp)
        e  619  0/1  wrong           expected 317.46, or 630 from their d = 6.3 (to 0 dp)

      4 candidates marked, 0 to review

      """
  })
}

test "a correct answer can be kept as its true value" with scenarios {
  class = """
    name,a,b,c,d
    Pam,2,0.7,0.3,20
    """
  with_tool(() => {
    expect report_on(two_branches, class) == """
      Pam: 4 of 4
        a  2    1/1  correct         matches 2 (exact)
        b  0.7  1/1  correct         matches 0.666667 (to 1 dp)
        c  0.3  1/1  correct         matches 0.285714 (to 1 dp)
        d  20   1/1  follow-through  matches 20 from their b = 0.7, c = 0.3, before rounding (to 1 dp)

      1 candidate marked, 0 to review

      """
  })
}

test "a blank cuts off the work before it, but not the work after it" with scenarios {
  class = """
    name,a,b,c,d,e
    Ray,,1.3,1.9,6.2,619
    Sue,4,1.3,,6.2,619
    """
  with_tool(() => {
    expect report_on(five_steps, class) == """
      Ray: 3 of 5, with 2 marks flagged for review
        a       ?/1  FLAGGED         left blank; the true value is 2
        b  1.3  ?/1  FLAGGED         needs a, which is blank; the true value is 0.666667
        c  1.9  1/1  follow-through  matches 1.85714 from their b = 1.3 (to 1 dp)
        d  6.2  1/1  follow-through  matches 6.19048 from their c = 1.9, before rounding (to 1 dp)
        e  619  1/1  follow-through  matches 619.048 from their d = 6.2, before rounding (to 0 dp)

      Sue: 1 of 5, with 3 marks flagged for review
        a  4    0/1  wrong           expected 2 (exact)
        b  1.3  1/1  follow-through  matches 1.33333 from their a = 4 (to 1 dp)
        c       ?/1  FLAGGED         left blank; the true value is 0.952381
        d  6.2  ?/1  FLAGGED         needs c, which is blank; the true value is 3.1746
        e  619  ?/1  FLAGGED         close to 620 from their d = 6.2, so check their rounding; the true value is 317.46

      2 candidates marked, 2 to review

      """
  })
}

test "a second mistake stands only for what was written" with scenarios {
  class = """
    name,a,b,c,d,e
    Tom,4,1.3,2.5,6.2,619
    """
  with_tool(() => {
    expect report_on(five_steps, class) == """
      Tom: 1 of 5, with 1 mark flagged for review
        a  4    0/1  wrong           expected 2 (exact)
        b  1.3  1/1  follow-through  matches 1.33333 from their a = 4 (to 1 dp)
        c  2.5  0/1  wrong           expected 0.952381, or 1.85714 from their b = 1.3 (to 1 dp)
        d  6.2  0/1  wrong           expected 3.1746, or 8.33333 from their c = 2.5 (to 1 dp)
        e  619  ?/1  FLAGGED         close to 620 from their d = 6.2, so check their rounding; the true value is 317.46

      1 candidate marked, 1 to review

      """
  })
}
