const top: Str = "name,line,part,reason,out of,marks"

fn fault_in(text: Str) -> Text {
  fault = read(text).fault else return "accepted"
  "{fault.line}: {fault.message}"
}

test "cells are trimmed, and rows with no marks are left out" {
  lines: List<Text> = [
    "\u{feff}name, line ,part,reason,\"out of\",marks",
    `Ann,2,a,"short, with a comma"`,
    "",
    ",,,,,",
    "Ann,2,b,why,1, ",
    ` "Lee, Kim" , 3 ,a,wrote 5",2, 01 `,
  ]
  row = Row {
    name: "Lee, Kim",
    line: "3",
    part: "a",
    reason: "wrote 5\"",
    out_of: "2",
    marks: "01",
  }

  expect read(lines.join(each("\n", "\r\n", "\r"))) == Filled { entries: [Entry { line: 6, row }] }
}

test "any other headings are refused" {
  text = each(
    "",
    "{top},",
    "{top},notes",
    "name,line,part,reason,out of",
    "Name,line,part,reason,out of,marks",
    "name,line,part,reason,marks,out of",
  )
  expect fault_in(text) == "1: expected the headings {top}"
}

test "a broken row is refused, even if it has no marks" {
  (row, message) = each(
    (`Ann,2,a,"why,2,`, "a quote isn't closed"),
    ("Ann,2,a,why,2,,", "this row has 7 cells, but there are only 6 headings"),
    (",,,,,,", "this row has 7 cells, but there are only 6 headings"),
    ("Ann,2,a,\"why\n\",2,", "a cell in this row holds a line break"),
    ("Ann,2,a\rBen,3,a", "a cell in this row holds a line break"),
  )
  expect fault_in("{top}\n\n{row}\n") == "3: {message}"
}

test "a line break is refused in a heading too" {
  expect fault_in(top.replace("part", "\"part\n\"")) == "1: a cell in this row holds a line break"
}
