// Under `exact`, a follow-through value can be correctly rounded, but the true value can't.
import server/scenarios { write_file }
import ../helpers { scheme_text, worksheet_headings }
import ../main { output_of, report_on, with_tool }

const triangle: Str = """
  given a = 5; given b = 12
  part h = sqrt(a^2 + b^2); exact; marks 2
  part sine = a / h; uses h; exact; marks 2
  """

const triangle_scripts: Str = """
  name,h,sine
  Ann,13,5/13
  Ben,13,0.385
  Cho,13,0.3846153846
  Dee,14,0.357
  Eve,14,5/14
  """

test "under exact, a follow-through value can be correctly rounded" with scenarios {
  question = """
    part a = 12 / 4; exact; marks 1
    part h = sqrt(a^2 + 16); uses a; exact; marks 2
    part cost = 120 * h; uses h; exact; marks 2
    """
  class = """
    name,a,h,cost
    Ada,4,5.657,678.84
    Bob,4,5.66,678.82
    Cy,4,5.656854249,679
    Di,4,5.65,678
    Ed,4,5.7,684
    """
  with_tool(() => {
    expect report_on(question, class) == """
      Ada: 4 of 5
        a     4       0/1  wrong           expected 3 (exact)
        h     5.657   2/2  follow-through  matches 5.656854249492 from their a = 4 (correctly rounded)
        cost  678.84  2/2  follow-through  matches 678.84 from their h = 5.657 (exact)

      Bob: 4 of 5
        a     4       0/1  wrong           expected 3 (exact)
        h     5.66    2/2  follow-through  matches 5.656854249492 from their a = 4 (correctly rounded)
        cost  678.82  2/2  follow-through  matches 678.8225099391 from their h = 5.66, before rounding (correctly rounded)

      Cy: 4 of 5
        a     4            0/1  wrong           expected 3 (exact)
        h     5.656854249  2/2  follow-through  matches 5.656854249492 from their a = 4 (correctly rounded)
        cost  679          2/2  follow-through  matches 678.82250988 from their h = 5.656854249 (correctly rounded)

      Di: 2 of 5
        a     4     0/1  wrong           expected 3 (exact)
        h     5.65  0/2  wrong           expected 5, or 5.656854249492 from their a = 4 (exact)
        cost  678   2/2  follow-through  matches 678 from their h = 5.65 (exact)

      Ed: 2 of 5
        a     4    0/1  wrong           expected 3 (exact)
        h     5.7  0/2  wrong           expected 5, or 5.656854249492 from their a = 4 (exact)
        cost  684  2/2  follow-through  matches 684 from their h = 5.7 (exact)

      5 candidates marked, 0 to review

      """
  })
}

test "a correct rounding keeps three figures and every whole digit" with scenarios {
  question = """
    part n = 6; exact; marks 1
    part each = 30 / n; uses n; exact; marks 2
    part total = 1003 * n; uses n; exact; marks 1
    part change = -3 / (10 * n); uses n; exact; marks 1
    """
  class = """
    name,n,each,total,change
    Fay,7,4.29,7021,-0.0429
    Gus,7,4.3,7020,-0.043
    Hal,16,1.88,16048,-0.0188
    Ida,16,1.87,16048,-0.0187
    Jo,9.99,3,10020,-0.03
    """
  with_tool(() => {
    expect report_on(question, class) == """
      Fay: 4 of 5
        n       7        0/1  wrong           expected 6 (exact)
        each    4.29     2/2  follow-through  matches 30/7 from their n = 7 (correctly rounded)
        total   7021     1/1  follow-through  matches 7021 from their n = 7 (exact)
        change  -0.0429  1/1  follow-through  matches -3/70 from their n = 7 (correctly rounded)

      Gus: 0 of 5
        n       7       0/1  wrong  expected 6 (exact)
        each    4.3     0/2  wrong  expected 5, or 30/7 from their n = 7 (exact)
        total   7020    0/1  wrong  expected 6018, or 7021 from their n = 7 (exact)
        change  -0.043  0/1  wrong  expected -0.05, or -3/70 from their n = 7 (exact)

      Hal: 4 of 5
        n       16       0/1  wrong           expected 6 (exact)
        each    1.88     2/2  follow-through  matches 1.875 from their n = 16 (correctly rounded)
        total   16048    1/1  follow-through  matches 16048 from their n = 16 (exact)
        change  -0.0188  1/1  follow-through  matches -0.01875 from their n = 16 (correctly rounded)

      Ida: 1 of 5
        n       16       0/1  wrong           expected 6 (exact)
        each    1.87     0/2  wrong           expected 5, or 1.875 from their n = 16 (exact)
        total   16048    1/1  follow-through  matches 16048 from their n = 16 (exact)
        change  -0.0187  0/1  wrong           expected -0.05, or -0.01875 from their n = 16 (exact)

      Jo: 4 of 5
        n       9.99   0/1  wrong           expected 6 (exact)
        each    3      2/2  follow-through  matches 1000/333 from their n = 9.99 (correctly rounded)
        total   10020  1/1  follow-through  matches 10019.97 from their n = 9.99 (correctly rounded)
        change  -0.03  1/1  follow-through  matches -10/333 from their n = 9.99 (correctly rounded)

      5 candidates marked, 0 to review

      """
  })
}

test "rounding is wrong for the true value, or where a fraction is asked for" with scenarios {
  question = """
    part red = 2; exact; marks 1
    part chance = red / 21; uses red; exact; marks 2
    part square = red^2 / 128; uses red; exact; marks 2
    """
  class = """
    name,red,chance,square
    Kit,3,1/7,0.0703
    Lee,3,0.143,0.0703125
    May,2,0.0952,0.0313
    Ned,-2,-2/21,0.0313
    """
  with_tool(() => {
    expect report_on(question, class) == """
      Kit: 4 of 5
        red     3       0/1  wrong           expected 2 (exact)
        chance  1/7     2/2  follow-through  matches 1/7 from their red = 3 (exact)
        square  0.0703  2/2  follow-through  matches 0.0703125 from their red = 3 (correctly rounded)

      Lee: 2 of 5
        red     3          0/1  wrong           expected 2 (exact)
        chance  0.143      0/2  wrong           expected 2/21, or 1/7 from their red = 3 (exact)
        square  0.0703125  2/2  follow-through  matches 0.0703125 from their red = 3 (exact)

      May: 1 of 5
        red     2       1/1  correct  matches 2 (exact)
        chance  0.0952  0/2  wrong    expected 2/21 (exact)
        square  0.0313  0/2  wrong    expected 0.03125 (exact)

      Ned: 2 of 5
        red     -2      0/1  wrong           expected 2 (exact)
        chance  -2/21   2/2  follow-through  matches -2/21 from their red = -2 (exact)
        square  0.0313  0/2  wrong           expected 0.03125 (exact)

      4 candidates marked, 0 to review

      """
  })
}

test "rounding a true value that's approximate is wrong" with scenarios {
  with_tool(() => {
    expect report_on(triangle, triangle_scripts) == """
      Ann: 4 of 4
        h     13    2/2  correct  matches 13 (exact)
        sine  5/13  2/2  correct  matches 0.3846153846154 (exact)

      Ben: 2 of 4
        h     13     2/2  correct  matches 13 (exact)
        sine  0.385  0/2  wrong    expected 0.3846153846154, or 5/13 from their h = 13 (exact)

      Cho: 2 of 4
        h     13            2/2  correct  matches 13 (exact)
        sine  0.3846153846  0/2  wrong    expected 0.3846153846154, or 5/13 from their h = 13 (exact)

      Dee: 2 of 4
        h     14     0/2  wrong           expected 13 (exact)
        sine  0.357  2/2  follow-through  matches 5/14 from their h = 14 (correctly rounded)

      Eve: 2 of 4
        h     14    0/2  wrong           expected 13 (exact)
        sine  5/14  2/2  follow-through  matches 5/14 from their h = 14 (exact)

      5 candidates marked, 0 to review

      """
  })
}

test "rounding a quadratic's true root is wrong, but not one that follows through" with scenarios {
  question = """
    given a = 3; given b = 7; given c = 2
    part root = sqrt(b^2 - 4*a*c); exact; marks 1
    part x = (root - b) / (2*a); uses root; exact; marks 2
    """
  class = """
    name,root,x
    Ann,5,-1/3
    Ben,5,-0.333
    Cho,6,-0.167
    Dee,6,-0.17
    """
  with_tool(() => {
    expect report_on(question, class) == """
      Ann: 3 of 3
        root  5     1/1  correct  matches 5 (exact)
        x     -1/3  2/2  correct  matches -0.3333333333333 (exact)

      Ben: 1 of 3
        root  5       1/1  correct  matches 5 (exact)
        x     -0.333  0/2  wrong    expected -0.3333333333333, or -1/3 from their root = 5 (exact)

      Cho: 2 of 3
        root  6       0/1  wrong           expected 5 (exact)
        x     -0.167  2/2  follow-through  matches -1/6 from their root = 6 (correctly rounded)

      Dee: 0 of 3
        root  6      0/1  wrong  expected 5 (exact)
        x     -0.17  0/2  wrong  expected -0.3333333333333, or -1/6 from their root = 6 (exact)

      4 candidates marked, 0 to review

      """
  })
}

test "rounding the true value is wrong whether the part before is retyped or kept" with scenarios {
  question = """
    given x = 2; given y = 3; given z = 6
    part length = sqrt(x^2 + y^2 + z^2); within 0.5; marks 1
    part ux = x / length; uses length; exact; marks 2
    part uy = y / length; uses length; to 3 sf; marks 2
    """
  class = """
    name,length,ux,uy
    Ann,7,2/7,0.429
    Ben,7,0.286,0.429
    Cho,7.2,0.286,0.417
    Dee,7.2,0.278,0.417
    """
  with_tool(() => {
    expect report_on(question, class) == """
      Ann: 5 of 5
        length  7      1/1  correct  matches 7 (within 0.5)
        ux      2/7    2/2  correct  matches 0.2857142857143 (exact)
        uy      0.429  2/2  correct  matches 0.428571 (to 3 sf)

      Ben: 3 of 5
        length  7      1/1  correct  matches 7 (within 0.5)
        ux      0.286  0/2  wrong    expected 0.2857142857143, or 2/7 from their length = 7 (exact)
        uy      0.429  2/2  correct  matches 0.428571 (to 3 sf)

      Cho: 3 of 5
        length  7.2    1/1  correct         matches 7 (within 0.5)
        ux      0.286  0/2  wrong           expected 0.2857142857143, or 5/18 from their length = 7.2 (exact)
        uy      0.417  2/2  follow-through  matches 0.416667 from their length = 7.2 (to 3 sf)

      Dee: 5 of 5
        length  7.2    1/1  correct         matches 7 (within 0.5)
        ux      0.278  2/2  follow-through  matches 5/18 from their length = 7.2 (correctly rounded)
        uy      0.417  2/2  follow-through  matches 0.416667 from their length = 7.2 (to 3 sf)

      4 candidates marked, 0 to review

      """
  })
}

test "a power whose exponent comes from a root doesn't ask for a fraction" with scenarios {
  question = """
    part n = sqrt(16); exact; marks 1
    part p = 1 / 3^n; uses n; exact; marks 1
    part q = 1 / (-3)^n; uses n; exact; marks 1
    """
  class = """
    name,n,p,q
    Ann,5,0.00412,-0.00412
    Ben,4,1/81,1/81
    Cho,4,0.0123,0.0123
    """
  with_tool(() => {
    expect report_on(question, class) == """
      Ann: 2 of 3
        n  5         0/1  wrong           expected 4 (exact)
        p  0.00412   1/1  follow-through  matches 1/243 from their n = 5 (correctly rounded)
        q  -0.00412  1/1  follow-through  matches -1/243 from their n = 5 (correctly rounded)

      Ben: 3 of 3
        n  4     1/1  correct  matches 4 (exact)
        p  1/81  1/1  correct  matches 0.01234567901235 (exact)
        q  1/81  1/1  correct  matches 0.01234567901235 (exact)

      Cho: 1 of 3
        n  4       1/1  correct  matches 4 (exact)
        p  0.0123  0/1  wrong    expected 0.01234567901235, or 1/81 from their n = 4 (exact)
        q  0.0123  0/1  wrong    expected 0.01234567901235, or 1/81 from their n = 4 (exact)

      3 candidates marked, 0 to review

      """
  })
}

test "two exact values are only the same if they're equal" with scenarios {
  question = """
    given n = 100000000000000
    part a = n; exact; marks 1
    part b = a + 0.5; uses a; exact; marks 2
    """
  class = """
    name,a,b
    Ann,100000000000000,100000000000001
    Ben,100000000000001,100000000000002
    """
  with_tool(() => {
    expect report_on(question, class) == """
      Ann: 1 of 3
        a  100000000000000  1/1  correct  matches 100000000000000 (exact)
        b  100000000000001  0/2  wrong    expected 100000000000000.5 (exact)

      Ben: 2 of 3
        a  100000000000001  0/1  wrong           expected 100000000000000 (exact)
        b  100000000000002  2/2  follow-through  matches 100000000000001.5 from their a = 100000000000001 (correctly rounded)

      2 candidates marked, 0 to review

      """
  })
}

test "values either side of a rounding in the 13th figure aren't the same" with scenarios {
  (first, second, row) = each(
    ("sqrt(2)", "1 / h", "1.414213562373,0.707"),
    ("sqrt(8) / sqrt(2)", "1 / h^20", "2,9.54e-7"),
  )
  question = "part h = {first}; exact; marks 1; part k = {second}; uses h; exact; marks 1"
  with_tool(() => {
    lines = report_on(question, "name,h,k\nAnn,{row}").lines().map(line => Text(line))
    expect lines[0] == "Ann: 2 of 2" and lines[1].contains("1/1  correct ")
    expect lines[2].ends_with("(correctly rounded)")
  })
}

test "exact has no margin for a kept mistake, and follows a rounded part as written"
    with scenarios {
  question = """
    part h = sqrt(3^2 + 4^2); exact; marks 1
    part cost = 120 * h; uses h; to 2 dp; marks 1
    part d = sqrt(2); to 3 sf; marks 1
    part k = 1 / d; uses d; exact; marks 1
    """
  class = """
    name,h,cost,d,k
    Ann,5.83,699.71,1.41,0.707
    Ben,5.83,699.60,1.41,0.709
    """
  with_tool(() => {
    expect report_on(question, class) == """
      Ann: 1 of 4
        h     5.83    0/1  wrong    expected 5 (exact)
        cost  699.71  0/1  wrong    expected 600, or 699.6 from their h = 5.83 (to 2 dp)
        d     1.41    1/1  correct  matches 1.41421 (to 3 sf)
        k     0.707   0/1  wrong    expected 0.7071067811865, or 100/141 from their d = 1.41 (exact)

      Ben: 3 of 4
        h     5.83    0/1  wrong           expected 5 (exact)
        cost  699.60  1/1  follow-through  matches 699.6 from their h = 5.83 (to 2 dp)
        d     1.41    1/1  correct         matches 1.41421 (to 3 sf)
        k     0.709   1/1  follow-through  matches 100/141 from their d = 1.41 (correctly rounded)

      2 candidates marked, 0 to review

      """
  })
}

test "later parts follow through from a rounded true value" with scenarios {
  question = "{triangle}; part rise = 260 * sine; uses sine; to 1 dp; marks 3"
  class = """
    name,h,sine,rise
    Ann,13,0.385,100.0
    Ben,13,0.385,100.1
    Cho,13,0.385,100.2
    """
  with_tool(() => {
    expect report_on(question, class) == """
      Ann: 5 of 7
        h     13     2/2  correct  matches 13 (exact)
        sine  0.385  0/2  wrong    expected 0.3846153846154, or 5/13 from their h = 13 (exact)
        rise  100.0  3/3  correct  matches 100 (to 1 dp)

      Ben: 5 of 7
        h     13     2/2  correct         matches 13 (exact)
        sine  0.385  0/2  wrong           expected 0.3846153846154, or 5/13 from their h = 13 (exact)
        rise  100.1  3/3  follow-through  matches 100.1 from their sine = 0.385 (to 1 dp)

      Cho: 2 of 7
        h     13     2/2  correct  matches 13 (exact)
        sine  0.385  0/2  wrong    expected 0.3846153846154, or 5/13 from their h = 13 (exact)
        rise  100.2  0/3  wrong    expected 100, or 100.1 from their sine = 0.385 (to 1 dp)

      3 candidates marked, 0 to review

      """
  })
}

test "a rounded true value can be decided, like any other wrong answer" with scenarios {
  reason = "wrote 0.385: expected 0.3846153846154, or 5/13 from their h = 13 (exact)"
  with_tool(() => {
    write_file("q", scheme_text(triangle))
    write_file("a.csv", triangle_scripts)
    write_file("d.csv", "{worksheet_headings}Ben,3,sine,\"{reason}\",2,1\n")
    expect output_of("results q a.csv --decisions d.csv") == """
      name,h,sine,total marks
      Ann,2,2,4
      Ben,2,1,3
      Cho,2,0,2
      Dee,0,2,2
      Eve,0,2,2

      """
  })
}
