// An NR is marked wrong with no review, though work that builds on one may be flagged.
import server/scenarios { CommandResult, run_command, write_file }
import ../helpers { tank_headings, tank_scheme, worksheet_headings }
import ../main { output_of, report_on, with_tool }

const skipped_scripts: Str = """
  name,radius,area,volume,density
  Ann,5.0,78.5,942,NR
  Ben,4,50.3,NR,NR
  Cho,NR,NR,NR,NR
  Dee,5,78.5,942,

  """

const no_density: Str = "wrote NR: no response; the true value is 796.582"

test "an NR is marked wrong, and a blank is flagged" with scenarios {
  with_tool(() => {
    expect report_on(tank_scheme, skipped_scripts) == """
      Ann: 5 of 8
        radius   5.0   2/2  correct  matches 4.99747 (within 0.05)
        area     78.5  2/2  correct  matches 78.4602 (to 3 sf)
        volume   942   1/1  correct  matches 941.522 (to 3 sf)
        density  NR    0/3  wrong    no response; the true value is 796.582

      Ben: 2 of 8
        radius   4     0/2  wrong           expected 4.99747 (within 0.05)
        area     50.3  2/2  follow-through  matches 50.2655 from their radius = 4 (to 3 sf)
        volume   NR    0/1  wrong           no response; the true value is 941.522
        density  NR    0/3  wrong           no response; the true value is 796.582

      Cho: 0 of 8
        radius   NR  0/2  wrong  no response; the true value is 4.99747
        area     NR  0/2  wrong  no response; the true value is 78.4602
        volume   NR  0/1  wrong  no response; the true value is 941.522
        density  NR  0/3  wrong  no response; the true value is 796.582

      Dee: 5 of 8, with 3 marks flagged for review
        radius   5     2/2  correct  matches 4.99747 (within 0.05)
        area     78.5  2/2  correct  matches 78.4602 (to 3 sf)
        volume   942   1/1  correct  matches 941.522 (to 3 sf)
        density        ?/3  FLAGGED  left blank; the true value is 796.582

      4 candidates marked, 1 to review

      """
  })
}

test "an NR is shown as it was typed, and nothing else is one" with scenarios {
  question = """
    given u = 12; given g = 10
    part top = u - g * 1.2; exact; marks 1
    part time = 2 * u / g; to 1 dp; marks 2
    part check = u / u; exact; marks 0
    """
  class = """
    name,top,time,check
    NR,0,2.4,1
    Fay, nr ,2.5,"Nr"
    Gus,N/R,-,NR 5
    """
  with_tool(() => {
    expect report_on(question, class) == """
      NR: 3 of 3
        top    0    1/1  correct  matches 0 (exact)
        time   2.4  2/2  correct  matches 2.4 (to 1 dp)
        check  1    0/0  correct  matches 1 (exact)

      Fay: 0 of 3
        top    nr   0/1  wrong  no response; the true value is 0
        time   2.5  0/2  wrong  expected 2.4 (to 1 dp)
        check  Nr   0/0  wrong  no response; the true value is 1

      Gus: 0 of 3, with 3 marks flagged for review
        top    N/R   ?/1  FLAGGED  can't be read as a number; the true value is 0
        time   -     ?/2  FLAGGED  can't be read as a number; the true value is 2.4
        check  NR 5  ?/0  FLAGGED  can't be read as a number; the true value is 1

      3 candidates marked, 1 to review

      """
  })
}

test "a row of zeros earns follow-through marks, unlike a row of NRs" with scenarios {
  with_tool(() => {
    expect report_on(tank_scheme, "{tank_headings}Zed,0,0,0,0\nFay,NR,50.3,604,NR\n") == """
      Zed: 3 of 8, with 3 marks flagged for review
        radius   0  0/2  wrong           expected 4.99747 (within 0.05)
        area     0  2/2  follow-through  matches 0 from their radius = 0 (to 3 sf)
        volume   0  1/1  follow-through  matches 0 from their area = 0 (to 3 sf)
        density  0  ?/3  FLAGGED         can't be worked out from their volume = 0, as it divides by zero; the true value is 796.582

      Fay: 1 of 8, with 2 marks flagged for review
        radius   NR    0/2  wrong           no response; the true value is 4.99747
        area     50.3  ?/2  FLAGGED         needs radius, which wasn't attempted; the true value is 78.4602
        volume   604   1/1  follow-through  matches 603.6 from their area = 50.3 (to 3 sf)
        density  NR    0/3  wrong           no response; the true value is 796.582

      2 candidates marked, 2 to review

      """
  })
}

test "work that builds on an NR goes to a human, unless it's correct" with scenarios {
  with_tool(() => {
    expect report_on(tank_scheme, "{tank_headings}Fay,NR,50.3,604,NR") == """
      Fay: 1 of 8, with 2 marks flagged for review
        radius   NR    0/2  wrong           no response; the true value is 4.99747
        area     50.3  ?/2  FLAGGED         needs radius, which wasn't attempted; the true value is 78.4602
        volume   604   1/1  follow-through  matches 603.6 from their area = 50.3 (to 3 sf)
        density  NR    0/3  wrong           no response; the true value is 796.582

      1 candidate marked, 1 to review

      """
  })
}

test "someone who skipped parts gets a total with no review" with scenarios {
  with_tool(() => {
    write_file("a.csv", "{skipped_scripts}Eve,NR,78.5,942,796\n")
    expect output_of("results tank a.csv") == """
      name,radius,area,volume,density,total marks
      Ann,2,2,1,0,5
      Ben,0,2,0,0,2
      Cho,0,0,0,0,0
      Dee,2,2,1,?,?
      Eve,0,2,1,3,6

      """
  })
}

test "review lists an NR only with the wrong parts" with scenarios {
  with_tool(() => {
    write_file("a.csv", skipped_scripts)
    expect output_of("review tank a.csv")
      == "{worksheet_headings}Dee,5,density,left blank; the true value is 796.582,3,\n"
    write_file("a.csv", "{tank_headings}Ben,4,50.3,nr,NR\nDee,,78.5,942,NR\n")
    expect output_of("review tank a.csv --wrong") == """
      name,line,part,reason,out of,marks
      Ben,2,radius,wrote 4: expected 4.99747 (within 0.05),2,
      Ben,2,volume,wrote nr: no response; the true value is 941.522,1,
      Ben,2,density,wrote NR: no response; the true value is 796.582,3,
      Dee,3,radius,left blank; the true value is 4.99747,2,
      Dee,3,density,wrote NR: no response; the true value is 796.582,3,

      """
  })
}

test "an NR can be decided" with scenarios {
  with_tool(() => {
    write_file("a.csv", "{tank_headings}Ben,4,50.3,NR,NR\n")
    write_file("d.csv", "{worksheet_headings}Ben,2,density,{no_density},3,1\n")
    expect output_of("mark tank a.csv --decisions d.csv") == """
      Ben: 3 of 8
        radius   4     0/2  wrong           expected 4.99747 (within 0.05)
        area     50.3  2/2  follow-through  matches 50.2655 from their radius = 4 (to 3 sf)
        volume   NR    0/1  wrong           no response; the true value is 941.522
        density  NR    1/3  decided         no response; the true value is 796.582

      1 candidate marked, 0 to review

      """
  })
}

test "a decision on a blank is out of date once that's an NR" with scenarios {
  with_tool(() => {
    write_file("a.csv", "{tank_headings}Dee,5,78.5,942,NR\n")
    write_file(
      "d.csv",
      "{worksheet_headings}Dee,2,density,left blank; the true value is 796.582,3,2\n",
    )
    expect run_command("results tank a.csv --decisions d.csv") == CommandResult {
      exit_code: 1,
      stderr: "d.csv:2: this decision is out of date, as the reason is now \"{no_density}\"\n",
    }
  })
}
