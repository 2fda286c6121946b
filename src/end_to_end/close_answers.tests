// An answer that's close goes to a human, if its part is in doubt.
import server/scenarios
import ../helpers { tank_scheme }
import ../main { report_on, with_tool }

test "an answer that's close after a mistake or a flag goes to a human" with scenarios {
  class = """
    name,radius,area,volume,density
    Una,4.52,64.3,771,972
    Val,,80,960.6,781
    Wes,4,51.5,618,1210
    Xia,4,51.6,619,1210
    Yan,4,49.0,588,1280
    Zoe,4,48.9,587,1280
    """
  with_tool(() => {
    expect report_on(tank_scheme, class) == """
      Una: 3 of 8, with 3 marks flagged for review
        radius   4.52  0/2  wrong           expected 4.99747 (within 0.05)
        area     64.3  ?/2  FLAGGED         close to 64.184 from their radius = 4.52, so check their rounding; the true value is 78.4602
        volume   771   ?/1  FLAGGED         close to 771.6 from their area = 64.3, so check their rounding; the true value is 941.522
        density  972   3/3  follow-through  matches 972.763 from their volume = 771 (within 1%)

      Val: 3 of 8, with 5 marks flagged for review
        radius          ?/2  FLAGGED         left blank; the true value is 4.99747
        area     80     ?/2  FLAGGED         needs radius, which is blank; the true value is 78.4602
        volume   960.6  ?/1  FLAGGED         close to 960 from their area = 80, so check their rounding; the true value is 941.522
        density  781    3/3  follow-through  matches 780.762 from their volume = 960.6 (within 1%)

      Wes: 4 of 8, with 2 marks flagged for review
        radius   4     0/2  wrong           expected 4.99747 (within 0.05)
        area     51.5  ?/2  FLAGGED         close to 50.2655 from their radius = 4, so check their rounding; the true value is 78.4602
        volume   618   1/1  follow-through  matches 618 from their area = 51.5 (to 3 sf)
        density  1210  3/3  follow-through  matches 1213.59 from their volume = 618 (within 1%)

      Xia: 4 of 8
        radius   4     0/2  wrong           expected 4.99747 (within 0.05)
        area     51.6  0/2  wrong           expected 78.4602, or 50.2655 from their radius = 4 (to 3 sf)
        volume   619   1/1  follow-through  matches 619.2 from their area = 51.6 (to 3 sf)
        density  1210  3/3  follow-through  matches 1211.63 from their volume = 619 (within 1%)

      Yan: 4 of 8, with 2 marks flagged for review
        radius   4     0/2  wrong           expected 4.99747 (within 0.05)
        area     49.0  ?/2  FLAGGED         close to 50.2655 from their radius = 4, so check their rounding; the true value is 78.4602
        volume   588   1/1  follow-through  matches 588 from their area = 49.0 (to 3 sf)
        density  1280  3/3  follow-through  matches 1275.51 from their volume = 588 (within 1%)

      Zoe: 4 of 8
        radius   4     0/2  wrong           expected 4.99747 (within 0.05)
        area     48.9  0/2  wrong           expected 78.4602, or 50.2655 from their radius = 4 (to 3 sf)
        volume   587   1/1  follow-through  matches 586.8 from their area = 48.9 (to 3 sf)
        density  1280  3/3  follow-through  matches 1277.68 from their volume = 587 (within 1%)

      6 candidates marked, 4 to review

      """
  })
}

test "an answer that's close after too many choices goes to a human" with scenarios {
  question = """
    given rate = 13.47; given hours = 37.5
    part basic = rate*hours; to 2 dp; marks 2
    part over = basic/hours*1.5*6; uses basic; to 2 dp; marks 2
    part gross = basic + over; uses basic, over; to 2 dp; marks 2
    part pension = gross*0.055; uses gross; to 2 dp; marks 2
    part tax = (gross - pension - 242)*0.2; uses gross, pension; to 2 dp; marks 2
    part ni = (gross - 242)*0.08; uses gross; to 2 dp; marks 2
    part net = gross - pension - tax - ni; uses gross, pension, tax, ni; to 2 dp; marks 2
    part year = net*52; uses net; to 2 dp; marks 2
    """
  class = """
    name,basic,over,gross,pension,tax,ni,net,year
    Abe,505.13,121.23,626.36,34.45,69.98,30.75,491.18,25541.42
    Bea,505.13,121.23,626.36,34.45,69.98,30.75,491.18,25541.36
    Cal,505.13,121.23,626.36,34.45,69.98,30.75,491.18,25541.62
    Dot,505.13,121.23,626.36,34.45,69.98,30.75,491.18,25541.63
    """
  with_tool(() => {
    expect report_on(question, class) == """
      Abe: 14 of 16, with 2 marks flagged for review
        basic    505.13    2/2  correct  matches 505.125 (to 2 dp)
        over     121.23    2/2  correct  matches 121.23 (to 2 dp)
        gross    626.36    2/2  correct  matches 626.355 (to 2 dp)
        pension  34.45     2/2  correct  matches 34.4495 (to 2 dp)
        tax      69.98     2/2  correct  matches 69.9811 (to 2 dp)
        ni       30.75     2/2  correct  matches 30.7484 (to 2 dp)
        net      491.18    2/2  correct  matches 491.176 (to 2 dp)
        year     25541.42  ?/2  FLAGGED  close to 25541.36 from their net = 491.18, so check their rounding; the true value is 25541.15

      Bea: 16 of 16
        basic    505.13    2/2  correct         matches 505.125 (to 2 dp)
        over     121.23    2/2  correct         matches 121.23 (to 2 dp)
        gross    626.36    2/2  correct         matches 626.355 (to 2 dp)
        pension  34.45     2/2  correct         matches 34.4495 (to 2 dp)
        tax      69.98     2/2  correct         matches 69.9811 (to 2 dp)
        ni       30.75     2/2  correct         matches 30.7484 (to 2 dp)
        net      491.18    2/2  correct         matches 491.176 (to 2 dp)
        year     25541.36  2/2  follow-through  matches 25541.36 from their net = 491.18 (to 2 dp)

      Cal: 14 of 16, with 2 marks flagged for review
        basic    505.13    2/2  correct  matches 505.125 (to 2 dp)
        over     121.23    2/2  correct  matches 121.23 (to 2 dp)
        gross    626.36    2/2  correct  matches 626.355 (to 2 dp)
        pension  34.45     2/2  correct  matches 34.4495 (to 2 dp)
        tax      69.98     2/2  correct  matches 69.9811 (to 2 dp)
        ni       30.75     2/2  correct  matches 30.7484 (to 2 dp)
        net      491.18    2/2  correct  matches 491.176 (to 2 dp)
        year     25541.62  ?/2  FLAGGED  close to 25541.36 from their net = 491.18, so check their rounding; the true value is 25541.15

      Dot: 14 of 16
        basic    505.13    2/2  correct  matches 505.125 (to 2 dp)
        over     121.23    2/2  correct  matches 121.23 (to 2 dp)
        gross    626.36    2/2  correct  matches 626.355 (to 2 dp)
        pension  34.45     2/2  correct  matches 34.4495 (to 2 dp)
        tax      69.98     2/2  correct  matches 69.9811 (to 2 dp)
        ni       30.75     2/2  correct  matches 30.7484 (to 2 dp)
        net      491.18    2/2  correct  matches 491.176 (to 2 dp)
        year     25541.63  0/2  wrong    expected 25541.15, or 25541.36 from their net = 491.18 (to 2 dp)

      4 candidates marked, 2 to review

      """
  })
}

test "a near miss stays wrong unless its part is in doubt" with scenarios {
  class = """
    name,radius,area,volume,density
    Eli,5.0,78.7,944,794
    Flo,5.0,78.5,943,795
    Gil,5.0,78.7,945,794
    """
  with_tool(() => {
    expect report_on(tank_scheme, class) == """
      Eli: 6 of 8
        radius   5.0   2/2  correct         matches 4.99747 (within 0.05)
        area     78.7  0/2  wrong           expected 78.4602, or 78.5398 from their radius = 5.0 (to 3 sf)
        volume   944   1/1  follow-through  matches 944.4 from their area = 78.7 (to 3 sf)
        density  794   3/3  correct         matches 796.582 (within 1%)

      Flo: 7 of 8
        radius   5.0   2/2  correct  matches 4.99747 (within 0.05)
        area     78.5  2/2  correct  matches 78.4602 (to 3 sf)
        volume   943   0/1  wrong    expected 941.522, or 942 from their area = 78.5 (to 3 sf)
        density  795   3/3  correct  matches 796.582 (within 1%)

      Gil: 5 of 8, with 1 mark flagged for review
        radius   5.0   2/2  correct  matches 4.99747 (within 0.05)
        area     78.7  0/2  wrong    expected 78.4602, or 78.5398 from their radius = 5.0 (to 3 sf)
        volume   945   ?/1  FLAGGED  close to 944.4 from their area = 78.7, so check their rounding; the true value is 941.522
        density  794   3/3  correct  matches 796.582 (within 1%)

      3 candidates marked, 1 to review

      """
  })
}

test "each answer has its own part's margin, and the changes add up" with scenarios {
  question = """
    part a = 3; exact; marks 1
    part b = 50; within 2%; marks 1
    part c = 7; to 1 dp; marks 1
    part d = a * 10; uses a; to 0 dp; marks 1
    part e = b - 10 * c; uses b, c; within 0.1; marks 2
    """
  class = """
    name,a,b,c,d,e
    Hua,4,100,7.0,41,32.6
    Ian,4,100,7.0,40,32.7
    Jan,3,100,7.0,30,27.4
    Kim,3,100,7.0,30,27.3
    """
  with_tool(() => {
    expect report_on(question, class) == """
      Hua: 1 of 6, with 2 marks flagged for review
        a  4     0/1  wrong    expected 3 (exact)
        b  100   0/1  wrong    expected 50 (within 2%)
        c  7.0   1/1  correct  matches 7 (to 1 dp)
        d  41    0/1  wrong    expected 30, or 40 from their a = 4 (to 0 dp)
        e  32.6  ?/2  FLAGGED  close to 30 from their b = 100, c = 7.0, so check their rounding; the true value is -20

      Ian: 2 of 6
        a  4     0/1  wrong           expected 3 (exact)
        b  100   0/1  wrong           expected 50 (within 2%)
        c  7.0   1/1  correct         matches 7 (to 1 dp)
        d  40    1/1  follow-through  matches 40 from their a = 4 (to 0 dp)
        e  32.7  0/2  wrong           expected -20, or 30 from their b = 100, c = 7.0 (within 0.1)

      Jan: 3 of 6, with 2 marks flagged for review
        a  3     1/1  correct  matches 3 (exact)
        b  100   0/1  wrong    expected 50 (within 2%)
        c  7.0   1/1  correct  matches 7 (to 1 dp)
        d  30    1/1  correct  matches 30 (to 0 dp)
        e  27.4  ?/2  FLAGGED  close to 30 from their b = 100, c = 7.0, so check their rounding; the true value is -20

      Kim: 3 of 6
        a  3     1/1  correct  matches 3 (exact)
        b  100   0/1  wrong    expected 50 (within 2%)
        c  7.0   1/1  correct  matches 7 (to 1 dp)
        d  30    1/1  correct  matches 30 (to 0 dp)
        e  27.3  0/2  wrong    expected -20, or 30 from their b = 100, c = 7.0 (within 0.1)

      4 candidates marked, 2 to review

      """
  })
}

test "an impossible move is skipped, and a zero has no margin in figures" with scenarios {
  question = """
    part a = 13; to 1 dp; marks 1
    part b = sqrt(a - 4); uses a; to 1 dp; marks 1
    part c = 5; to 2 sf; marks 1
    part d = 100 * c + 1; uses c; to 0 dp; marks 1
    """
  class = """
    name,a,b,c,d
    Lou,4.0,0.2,0,2
    Max,4.0,0.3,10,1051
    Nia,4.0,0.0,10,1052
    """
  with_tool(() => {
    expect report_on(question, class) == """
      Lou: 0 of 4, with 1 mark flagged for review
        a  4.0  0/1  wrong    expected 13 (to 1 dp)
        b  0.2  ?/1  FLAGGED  close to 0 from their a = 4.0, so check their rounding; the true value is 3
        c  0    0/1  wrong    expected 5 (to 2 sf)
        d  2    0/1  wrong    expected 501, or 1 from their c = 0 (to 0 dp)

      Max: 0 of 4, with 1 mark flagged for review
        a  4.0   0/1  wrong    expected 13 (to 1 dp)
        b  0.3   0/1  wrong    expected 3, or 0 from their a = 4.0 (to 1 dp)
        c  10    0/1  wrong    expected 5 (to 2 sf)
        d  1051  ?/1  FLAGGED  close to 1001 from their c = 10, so check their rounding; the true value is 501

      Nia: 1 of 4
        a  4.0   0/1  wrong           expected 13 (to 1 dp)
        b  0.0   1/1  follow-through  matches 0 from their a = 4.0 (to 1 dp)
        c  10    0/1  wrong           expected 5 (to 2 sf)
        d  1052  0/1  wrong           expected 501, or 1001 from their c = 10 (to 0 dp)

      3 candidates marked, 2 to review

      """
  })
}
