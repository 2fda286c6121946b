// The computer's rounding costs no mark, and the values that are shown bear out their verdicts.
import server/scenarios { CommandResult, run_command, write_file }
import ../helpers { scheme_text, worksheet_headings }
import ../main { output_of, report_on, with_tool }

const wrong_root: Str = "part a = 4; exact; marks 1; part h = sqrt(a); uses a; exact; marks 1"
const copied_roots: Str = "name,a,h\nAnn,5,2.236067977\nBen,5,2.236067978\nCho,5,2.24\n"

test "nobody loses a mark when nearly equal values are subtracted" with scenarios {
  question = """
    part pull = 5000 * cos(radians(60)) - 2499.9; exact; marks 1
    part slope = 1000 * sin(radians(30)) - 499.5; to 0 dp; marks 1
    part lag = (1 / sqrt(1 - (30 / 3e8)^2) - 1) * 3600; to 2 sf; marks 1
    """
  class = """
    name,pull,slope,lag
    Ann,0.1,1,1.8e-11
    Ben,0.1000000000005,0,0
    """
  with_tool(() => {
    expect report_on(question, class) == """
      Ann: 3 of 3
        pull   0.1      1/1  correct  matches 0.1 (exact)
        slope  1        1/1  correct  matches 0.5 (to 0 dp)
        lag    1.8e-11  1/1  correct  matches 1.8e-11 (to 2 sf)

      Ben: 0 of 3
        pull   0.1000000000005  0/1  wrong  expected 0.1 (exact)
        slope  0                0/1  wrong  expected 0.5 (to 0 dp)
        lag    0                0/1  wrong  expected 1.8e-11 (to 2 sf)

      2 candidates marked, 0 to review

      """
  })
}

test "an approximate value is rounded once, from the value as it really is" with scenarios {
  question = """
    part total = 1e9 * exp(0.08); to 2 dp; marks 1
    part root = sqrt(7); to 11 dp; marks 1
    part half = sqrt(2) * sqrt(3.125); to 0 dp; marks 1
    part side = 5 * cos(radians(60)); to 0 dp; marks 1
    """
  class = """
    name,total,root,half,side
    Ann,1083287067.67,2.64575131106,3,3
    Ben,1083287067.68,2.64575131107,2,2
    """
  with_tool(() => {
    expect report_on(question, class) == """
      Ann: 4 of 4
        total  1083287067.67  1/1  correct  matches 1083287067.67 (to 2 dp)
        root   2.64575131106  1/1  correct  matches 2.64575131106 (to 11 dp)
        half   3              1/1  correct  matches 2.5 (to 0 dp)
        side   3              1/1  correct  matches 2.5 (to 0 dp)

      Ben: 0 of 4
        total  1083287067.68  0/1  wrong  expected 1083287067.67 (to 2 dp)
        root   2.64575131107  0/1  wrong  expected 2.64575131106 (to 11 dp)
        half   2              0/1  wrong  expected 2.5 (to 0 dp)
        side   2              0/1  wrong  expected 2.5 (to 0 dp)

      2 candidates marked, 0 to review

      """
  })
}

test "a root that's copied from a calculator follows through" with scenarios {
  with_tool(() => {
    write_file("q", scheme_text(wrong_root))
    write_file("a.csv", copied_roots)
    expect output_of("results q a.csv") == "name,a,h,total marks\nAnn,0,1,1\nBen,0,0,0\nCho,0,1,1\n"
  })
}

test "an answer on the edge of a percentage matches an approximate value" with scenarios {
  question = """
    part speed = sqrt(400) / 3; within 1%; marks 1
    part f = 30; exact; marks 1
    part acc = f * sin(radians(30)) / 4; uses f; within 1%; marks 1
    part rate = f * sin(radians(30)) / 6; uses f; within 5%; marks 1
    """
  class = """
    name,speed,f,acc,rate
    Ann,6.6,40,4.95,3.5
    Ben,6.59999,40,4.94999,3.50001
    """
  with_tool(() => {
    expect report_on(question, class) == """
      Ann: 3 of 4
        speed  6.6   1/1  correct         matches 6.66667 (within 1%)
        f      40    0/1  wrong           expected 30 (exact)
        acc    4.95  1/1  follow-through  matches 5 from their f = 40 (within 1%)
        rate   3.5   1/1  follow-through  matches 3.33333 from their f = 40 (within 5%)

      Ben: 0 of 4
        speed  6.59999  0/1  wrong  expected 6.66667 (within 1%)
        f      40       0/1  wrong  expected 30 (exact)
        acc    4.94999  0/1  wrong  expected 3.75, or 5 from their f = 40 (within 1%)
        rate   3.50001  0/1  wrong  expected 2.5, or 3.33333 from their f = 40 (within 5%)

      2 candidates marked, 0 to review

      """
  })
}

test "a root is shown with the figures that decide how it rounds" with scenarios {
  with_tool(() => {
    expect report_on(wrong_root, copied_roots) == """
      Ann: 1 of 2
        a  5            0/1  wrong           expected 4 (exact)
        h  2.236067977  1/1  follow-through  matches 2.2360679774998 from their a = 5 (correctly rounded)

      Ben: 0 of 2
        a  5            0/1  wrong  expected 4 (exact)
        h  2.236067978  0/1  wrong  expected 2, or 2.2360679774998 from their a = 5 (exact)

      Cho: 1 of 2
        a  5     0/1  wrong           expected 4 (exact)
        h  2.24  1/1  follow-through  matches 2.2360679775 from their a = 5 (correctly rounded)

      3 candidates marked, 0 to review

      """
  })
}

test "the value shown bears out the verdict beside it" with scenarios {
  class = "name,total\nAnn,12762.76\nBen,12762.86\nCho,12762.866\nDee,\n"
  with_tool(() => {
    expect report_on("part total = 10000 * 1.05^5; within 0.05; marks 1", class) == """
      Ann: 0 of 1
        total  12762.76  0/1  wrong  expected 12762.816 (within 0.05)

      Ben: 1 of 1
        total  12762.86  1/1  correct  matches 12762.816 (within 0.05)

      Cho: 0 of 1
        total  12762.866  0/1  wrong  expected 12762.8156 (within 0.05)

      Dee: 0 of 1, with 1 mark flagged for review
        total    ?/1  FLAGGED  left blank; the true value is 12762.816

      4 candidates marked, 1 to review

      """
  })
}

test "a root is shown with another figure for an answer that only just misses it" with scenarios {
  class = "name,d\nAnn,1.4142135623731\nBen,1.4142135623716\n"
  with_tool(() => {
    expect report_on("part d = sqrt(2); exact; marks 1", class) == """
      Ann: 1 of 1
        d  1.4142135623731  1/1  correct  matches 1.414213562373 (exact)

      Ben: 0 of 1
        d  1.4142135623716  0/1  wrong  expected 1.4142135623731 (exact)

      2 candidates marked, 0 to review

      """
  })
}

test "check shows a value to a hundredth of its amount" with scenarios {
  question = """
    part cost = 1234567; within 5; marks 1
    part total = 1e9 * exp(0.08); to 2 dp; marks 1
    part share = 1234567; within 1%; marks 1
    """
  with_tool(() => {
    write_file("q", scheme_text(question))
    expect output_of("check q") == """
      cost   1234567        within 5   1 mark
      total  1083287067.67  to 2 dp    1 mark
      share  1234570        within 1%  1 mark
      3 marks in all

      """
  })
}

test "a decision is out of date if its reason shows a value to other figures" with scenarios {
  reason = "left blank; the true value is 1234567"
  with_tool(() => {
    write_file("q", "part cost = 1234567\nwithin 5\nmarks 1")
    write_file("a.csv", "name,cost\nAnn,\n")
    write_file(
      "d.csv",
      "{worksheet_headings}Ann,2,cost,left blank; the true value is 1234570,1,0\n",
    )
    expect run_command("results q a.csv --decisions d.csv") == CommandResult {
      exit_code: 1,
      stderr: "d.csv:2: this decision is out of date, as the reason is now \"{reason}\"\n",
    }
  })
}
