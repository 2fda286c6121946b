// `review` lists the flagged parts, an examiner decides them, and `results` gives the totals.
import server/scenarios { CommandResult, run_command, write_file }
import ../helpers { tank_headings, worksheet_headings }
import ../main { output_of, with_tool }

const four_scripts: Str = """
  name,radius,area,volume,density
  Ann,5.0,78.5,942,796
  Ben,4,50.3,603,1244
  Cho,,80,960,78.1
  Eve,4.52,64.3,772,972

  """

const odd_scripts: Str = """
  "Lee, Kim",5.0,78.5,942,"1,244"
  =2+2,5",78.5,942,796

  ,5.0,78.5,942

  """

const sorted_scripts: Str = """
  name,radius,area,volume,density
  Eve,4.52,64.3,772,972
  Fay,5.0,78.5,942,79.6
  Cho,,80,960,78.1
  Ben,4,50.3,603,1244
  Ann,5.0,78.5,942,796

  """

const three_decisions: Str = """
  name,line,part,reason,out of,marks
  Ben,3,radius,wrote 4: expected 4.99747 (within 0.05),2,1
  Cho,4,radius,left blank; the true value is 4.99747,2,0
  Cho,4,area,"wrote 80: needs radius, which is blank; the true value is 78.4602",2,
  Eve,5,area,"wrote 64.3: close to 64.184 from their radius = 4.52, so check their rounding; the true value is 78.4602",2,2

  """

test "review lists each flagged part" with scenarios {
  with_tool(() => {
    write_file("a.csv", "{four_scripts}{odd_scripts}")
    expect output_of("review tank a.csv") == """
      name,line,part,reason,out of,marks
      Cho,4,radius,left blank; the true value is 4.99747,2,
      Cho,4,area,"wrote 80: needs radius, which is blank; the true value is 78.4602",2,
      Eve,5,area,"wrote 64.3: close to 64.184 from their radius = 4.52, so check their rounding; the true value is 78.4602",2,
      "Lee, Kim",6,density,"wrote 1,244: can't be read as a number; the true value is 796.582",3,
      '=2+2,7,radius,"wrote 5"": can't be read as a number; the true value is 4.99747",2,
      Line 9,9,density,left blank; the true value is 796.582,3,

      """
  })
}

test "review always has its headings, and lists wrong parts on request" with scenarios {
  with_tool(() => {
    write_file("a.csv", "{tank_headings}Ben,4,50.3,603,1244")
    expect output_of("review tank a.csv") == worksheet_headings
    expect output_of("review tank a.csv --wrong")
      == "{worksheet_headings}Ben,2,radius,wrote 4: expected 4.99747 (within 0.05),2,\n"
  })
}

test "review shows names and answers as the report does, and never as a formula" with scenarios {
  (name, shown) = each(("+A", "'+A"), (" -A", "'-A"), ("@A", "'@A"), ("A=\u{200e}", "A=\u{fffd}"))
  with_tool(() => {
    write_file("a.csv", "{tank_headings}{name},5.0,78.5,942,7\t9\u{200e}6")
    reason = "wrote 7\u{fffd}96: can't be read as a number; the true value is 796.582"
    expect output_of("review tank a.csv") == "{worksheet_headings}{shown},2,density,{reason},3,\n"
  })
}

test "results gives a total to each candidate who has no flag" with scenarios {
  with_tool(() => {
    write_file("a.csv", "{four_scripts}{odd_scripts}")
    expect output_of("results tank a.csv") == """
      name,radius,area,volume,density,total marks
      Ann,2,2,1,3,8
      Ben,0,2,1,3,6
      Cho,?,?,1,0,?
      Eve,0,?,1,3,?
      "Lee, Kim",2,2,1,?,?
      '=2+2,?,2,1,3,?
      Line 9,2,2,1,?,?

      """
  })
}

test "results keeps the scheme's order, and a flag that's worth 0 holds up a total" with scenarios {
  with_tool(() => {
    write_file("two", "part b = 1\nexact\nmarks 0\npart a = 2\nexact\nmarks 1500")
    write_file("a.csv", "name,a,b\n")
    expect output_of("results two a.csv") == "name,b,a,total marks\n"
    write_file("a.csv", "name,a,b\nAnn,2,\nBen,2,1")
    expect output_of("results two a.csv") == "name,b,a,total marks\nAnn,?,1500,?\nBen,0,1500,1500\n"
  })
}

test "mark counts decided parts in a score, and not as flags" with scenarios {
  with_tool(() => {
    write_file("a.csv", four_scripts)
    write_file("d.csv", three_decisions)
    expect output_of("mark tank a.csv --decisions d.csv") == """
      Ann: 8 of 8
        radius   5.0   2/2  correct  matches 4.99747 (within 0.05)
        area     78.5  2/2  correct  matches 78.4602 (to 3 sf)
        volume   942   1/1  correct  matches 941.522 (to 3 sf)
        density  796   3/3  correct  matches 796.582 (within 1%)

      Ben: 7 of 8
        radius   4     1/2  decided         expected 4.99747 (within 0.05)
        area     50.3  2/2  follow-through  matches 50.2655 from their radius = 4 (to 3 sf)
        volume   603   1/1  follow-through  matches 603.186 from their area = 50.3, before rounding (to 3 sf)
        density  1244  3/3  follow-through  matches 1243.78 from their volume = 603 (within 1%)

      Cho: 1 of 8, with 2 marks flagged for review
        radius         0/2  decided         left blank; the true value is 4.99747
        area     80    ?/2  FLAGGED         needs radius, which is blank; the true value is 78.4602
        volume   960   1/1  follow-through  matches 960 from their area = 80 (to 3 sf)
        density  78.1  0/3  wrong           expected 796.582, or 781.25 from their volume = 960 (within 1%)

      Eve: 6 of 8
        radius   4.52  0/2  wrong           expected 4.99747 (within 0.05)
        area     64.3  2/2  decided         close to 64.184 from their radius = 4.52, so check their rounding; the true value is 78.4602
        volume   772   1/1  follow-through  matches 771.6 from their area = 64.3 (to 3 sf)
        density  972   3/3  follow-through  matches 971.503 from their volume = 772 (within 1%)

      4 candidates marked, 1 to review

      """
  })
}

test "decisions survive a spreadsheet, and answers that are sorted or added to" with scenarios {
  with_tool(() => {
    write_file("a.csv", sorted_scripts)
    write_file("d.csv", "\u{feff}{three_decisions.replace("\n", "\r\n")}")
    expect output_of("results tank a.csv --decisions d.csv") == """
      name,radius,area,volume,density,total marks
      Eve,0,2,1,3,6
      Fay,2,2,1,0,5
      Cho,0,?,1,0,?
      Ben,1,2,1,3,7
      Ann,2,2,1,3,8

      """
  })
}

test "review lists each decided part with its marks, even a wrong one" with scenarios {
  expected = """
    name,line,part,reason,out of,marks
    Eve,2,radius,wrote 4.52: expected 4.99747 (within 0.05),2,
    Eve,2,area,"wrote 64.3: close to 64.184 from their radius = 4.52, so check their rounding; the true value is 78.4602",2,2
    Fay,3,density,"wrote 79.6: expected 796.582, or 796.178 from their volume = 942 (within 1%)",3,
    Cho,4,radius,left blank; the true value is 4.99747,2,0
    Cho,4,area,"wrote 80: needs radius, which is blank; the true value is 78.4602",2,
    Cho,4,density,"wrote 78.1: expected 796.582, or 781.25 from their volume = 960 (within 1%)",3,
    Ben,5,radius,wrote 4: expected 4.99747 (within 0.05),2,1

    """
  with_tool(() => {
    write_file("a.csv", sorted_scripts)
    write_file("d.csv", three_decisions)
    expect output_of("review tank a.csv --wrong --decisions d.csv") == expected
    expect output_of("review tank a.csv --decisions d.csv").lines()
      == [0, 2, 4, 5, 7].map(at => expected.lines()[at])
  })
}

test "odd, missing and shared names can all be decided" with scenarios {
  filled = """
    name,line,part,reason,out of,marks
    Sam,7,density,left blank; the true value is 796.582,3,1
    '=2+2,3,radius,"wrote 5"": can't be read as a number; the true value is 4.99747",2,2
    Sam,6,density,left blank; the true value is 796.582,3,0
    Line 5,5,density,left blank; the true value is 796.582,3,3
    "Lee, Kim",2,density,"wrote 1,244: can't be read as a number; the true value is 796.582",3,0

    """
  with_tool(() => {
    write_file("a.csv", "{tank_headings}{odd_scripts}Sam,5.0,78.5,942,\nSam,4,50.3,603,\n")
    write_file("d.csv", filled)
    expect output_of("results tank a.csv --decisions d.csv") == """
      name,radius,area,volume,density,total marks
      "Lee, Kim",2,2,1,0,5
      '=2+2,2,2,1,3,8
      Line 5,2,2,1,3,8
      Sam,2,2,1,0,5
      Sam,0,2,1,1,4

      """
  })
}

test "a decision on an answer that has changed is refused, with nothing printed" with scenarios {
  reason = "wrote 4.1: expected 4.99747 (within 0.05)"
  (before, after, message) = each(
    ("Ben,4,", "Ben,4.1,", "2: this decision is out of date, as the reason is now \"{reason}\""),
    ("64.3", "64.2", "5: Eve's area already earns its marks, so it can't be decided"),
  )
  with_tool(() => {
    write_file("a.csv", four_scripts.replace(before, after))
    write_file("d.csv", three_decisions)
    expect run_command("{each("mark", "review", "results")} tank a.csv --decisions d.csv")
      == CommandResult { exit_code: 1, stderr: "d.csv:{message}\n" }
  })
}

test "a worksheet is refused for its first bad row, even an empty one that's too long"
    with scenarios {
  blank_radius = "2,radius,left blank; the true value is 4.99747,2,1"
  (rows, message) = each(
    ("Cho,{blank_radius}\n,,,,,,,\n", "this row has 8 cells, but there are only 6 headings"),
    (
      "\",\",\"1,2\"\nChu,{blank_radius}\nCho,2,area,\"not closed,2,1\n",
      "no candidate is called \"Chu\"",
    ),
  )
  with_tool(() => {
    write_file("a.csv", "{tank_headings}Cho,,78.5,942,796\n")
    write_file("d.csv", "{worksheet_headings}{rows}")
    expect run_command("results tank a.csv --decisions d.csv")
      == CommandResult { exit_code: 1, stderr: "d.csv:3: {message}\n" }
  })
}
