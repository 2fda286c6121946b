// What's typed in a file of answers can't move an answer or forge a line of the report.
import server/scenarios { CommandResult, run_command, write_file }
import ../helpers { tank_headings, tank_scheme, worksheet_headings }
import ../main { output_of, report_on, tank_answers, with_tool }

// What can start a new line on a screen, besides the two characters that no cell may hold.
const other_breaks: List<Text> = ["\u{b}", "\u{c}", "\u{1b}", "\u{85}", "\u{2028}", "\u{2029}"]

test "a bad last row is refused before anyone is marked" with scenarios {
  with_tool(() => {
    write_file("bad", "{tank_answers}Eve,10,314,3,768,199\n")
    expect run_command("mark tank bad") == CommandResult {
      exit_code: 1,
      stderr: "bad:6: this row has 6 cells, but there are only 5 headings\n",
    }
  })
}

test "a row with too many cells is refused, unless they're all empty" with scenarios {
  with_tool(() => {
    write_file("a.csv", "{tank_headings}Ann,5.0,78.5,942,796\n,,,,,,,\nBen,4,50.3,603,1,244\n")
    expect run_command("results tank a.csv") == CommandResult {
      exit_code: 1,
      stderr: "a.csv:4: this row has 6 cells, but there are only 5 headings\n",
    }
  })
}

test "ditto marks that would move answers are refused before anyone is marked" with scenarios {
  line_break = "a cell in this row holds a line break"
  (rows, problem) = each(
    ("Ann,5.0,78.5,942,796\nBen,\",78.5,942,796\nCho,\",31.4,377,1990\n", "3: {line_break}"),
    ("\"Ann\nLee\",5.0,78.5,942,796\n", "2: {line_break}"),
    ("Eve,\"4/\n2\",\"4\nAnn: 2 of 2\"\nFay,\"4/\n2\",4", "2: {line_break}"),
    (
      "Ann,5.0,78.5,942,796\n\nBen,\",\",942,796\n",
      "4: this row has only 4 cells for 5 headings, and an answer holds a comma",
    ),
    (
      "Ann,5.0,78.5,942,796\nBen,\",\",942,796,\n",
      "3: a cell in this row starts and ends with a comma",
    ),
  )
  with_tool(() => {
    write_file("a.csv", "name,radius,area,volume,density\n{rows}")
    expect run_command("mark tank a.csv") == CommandResult {
      exit_code: 1,
      stderr: "a.csv:{problem}; a stray \" or a ditto mark can cause this\n",
    }
  })
}

test "a comma is allowed in a name, or in a full row" with scenarios {
  class = """
    name,radius,area,volume,density
    "Lee, Ann",5.0,"78.5"
    Ben,4,50.3,603,"1,244"
    """
  with_tool(() => {
    expect report_on(tank_scheme, class) == """
      Lee, Ann: 4 of 8, with 4 marks flagged for review
        radius   5.0   2/2  correct  matches 4.99747 (within 0.05)
        area     78.5  2/2  correct  matches 78.4602 (to 3 sf)
        volume         ?/1  FLAGGED  left blank; the true value is 941.522
        density        ?/3  FLAGGED  left blank; the true value is 796.582

      Ben: 3 of 8, with 3 marks flagged for review
        radius   4      0/2  wrong           expected 4.99747 (within 0.05)
        area     50.3   2/2  follow-through  matches 50.2655 from their radius = 4 (to 3 sf)
        volume   603    1/1  follow-through  matches 603.186 from their area = 50.3, before rounding (to 3 sf)
        density  1,244  ?/3  FLAGGED         can't be read as a number; the true value is 796.582

      2 candidates marked, 2 to review

      """
  })
}

test "empty rows above the headings are skipped, and count as lines" with scenarios {
  reason = "left blank; the true value is 5"
  with_tool(() => {
    write_file("q", "part r = 5\nexact\nmarks 2\npart d = 2 * r\nuses r\nexact\nmarks 1")
    write_file("a.csv", ",,\n  \n\"\",\"\"\nname,r,d\nCho,,10\nCho,,10\n")
    write_file("d.csv", ",,,,,\n{worksheet_headings}Cho,6,r,{reason},2,1\n")
    expect output_of("review q a.csv --decisions d.csv")
      == "{worksheet_headings}Cho,5,r,{reason},2,\nCho,6,r,{reason},2,1\n"
  })
}

test "an unreadable answer is flagged, and odd names can't forge a line" with scenarios {
  with_tool(() => {
    write_file("two", "part a = 1\nexact\nmarks 1\npart b = a / 3\nuses a\nexact\nmarks 2")
    write_file("odd", "name,a,b\n,2 cm,2/3\n\"Eve{each(other_breaks)}Ann\",2,2/3\n")
    expect run_command("mark two odd") == CommandResult {
      stdout: """
        Line 2: 0 of 3, with 3 marks flagged for review
          a  2 cm  ?/1  FLAGGED  can't be read as a number; the true value is 1
          b  2/3   ?/2  FLAGGED  needs a, which can't be read; the true value is 1/3

        Eve\u{fffd}Ann: 2 of 3
          a  2    0/1  wrong           expected 1 (exact)
          b  2/3  2/2  follow-through  matches 2/3 from their a = 2 (exact)

        2 candidates marked, 1 to review

        """,
    }
  })
}

test "an answer can't forge a line, in its own row or in a later reason" with scenarios {
  question = "part a = 1; exact; marks 1; part b = 2 * a; uses a; exact; marks 1"
  class = "name,a,b\nEve,4/\u{c}2,4{each(other_breaks)}Ann: 2 of 2\nFay,4/\u{c}2,4"
  with_tool(() => {
    expect report_on(question, class) == """
      Eve: 0 of 2, with 1 mark flagged for review
        a  4/\u{fffd}2           0/1  wrong    expected 1 (exact)
        b  4\u{fffd}Ann: 2 of 2  ?/1  FLAGGED  can't be read as a number; the true value is 2

      Fay: 1 of 2
        a  4/\u{fffd}2  0/1  wrong           expected 1 (exact)
        b  4     1/1  follow-through  matches 4 from their a = 4/\u{fffd}2 (exact)

      2 candidates marked, 1 to review

      """
  })
}
