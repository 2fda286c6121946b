// These tests run the real main on a simulated machine.
import server/scenarios { CommandResult, run_command, write_file }

const tank_scheme: Str = embed "../examples/tank.scheme"
const tank_answers: Str = embed "../examples/tank.csv"
const tank_report: Str = embed "../examples/tank.out"

fn with_tool(scene: fn()) {
  scenarios.run(
    main,
    autostart: false,
    files: [("tank", tank_scheme), ("class", tank_answers)],
    scene,
  )
}

test "the example is marked, with reasons" with scenarios {
  with_tool(() => {
    expect run_command("mark tank class") == CommandResult { stdout: tank_report }
  })
}

test "check lists the true values" with scenarios {
  with_tool(() => {
    expect run_command("check tank") == CommandResult {
      stdout: """
        radius   4.99747  within 0.05  2 marks
        area     78.4602  to 3 sf      2 marks  uses radius
        volume   941.522  to 3 sf      1 mark   uses area
        density  796.582  within 1%    3 marks  uses volume
        8 marks in all

        """,
    }
  })
}

test "an unreadable answer is flagged, and odd names can't forge a line" with scenarios {
  with_tool(() => {
    write_file("two", "part a = 1\nexact\nmarks 1\npart b = a / 3\nuses a\nexact\nmarks 2")
    write_file("odd", "name,a,b\n,2 cm,2/3\n\"Eve\nAnn\",2,2/3\n")
    expect run_command("mark two odd") == CommandResult {
      stdout: """
        Line 2: 0 of 3, with 3 marks flagged for review
          a  2 cm  ?/1  FLAGGED  can't be read as a number; the true value is 1
          b  2/3   ?/2  FLAGGED  needs a, which can't be read; the true value is 1/3

        Eve\u{fffd}Ann: 2 of 3
          a  2    0/1  wrong           expected 1 (exact)
          b  2/3  2/2  follow-through  matches 2/3 from their a = 2 (exact)

        2 candidates marked, 1 to review

        """,
    }
  })
}

test "a bad scheme is refused before anyone is marked" with scenarios {
  (text, message) = each(
    ("part a = b\npart b = a", "bad:1: circular dependency: a -> b -> a\n"),
    (
      tank_scheme.replace("mass /", "weight /"),
      "bad:20: density mentions weight, which isn't defined\n",
    ),
    ("given x = (1", "bad:1:13: expected `)`\n"),
  )
  with_tool(() => {
    write_file("bad", text)
    expect run_command(each("check bad", "mark bad class"))
      == CommandResult { exit_code: 1, stderr: message }
  })
}

test "a bad last row is refused before anyone is marked" with scenarios {
  with_tool(() => {
    write_file("bad", "{tank_answers}Eve,10,314,3,768,199\n")
    expect run_command("mark tank bad") == CommandResult {
      exit_code: 1,
      stderr: "bad:6: this row has 6 cells, but there are only 5 headings\n",
    }
  })
}

test "a missing file or a wrong command line exits with 2" with scenarios {
  with_tool(() => {
    expect run_command("mark tank x")
      == CommandResult { exit_code: 2, stderr: "followthrough: \"x\": no such file or folder\n" }
    expect run_command("mark tank").exit_code == 2
  })
}
