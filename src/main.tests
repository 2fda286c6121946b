// Runs the real main on a simulated machine. The tests here are of the command line, and those in
// end_to_end/ use the same helpers, with a file for each rule.
import server/scenarios { CommandResult, run_command, write_file }
import ./helpers { scheme_text, tank_scheme, worksheet_headings }

pub const tank_answers: Str = embed "../examples/tank.csv"
const tank_report: Str = embed "../examples/tank.out"

// Runs `scene` where the example's scheme is in the file `tank`, and its answers are in `class`.
pub fn with_tool(scene: fn()) {
  scenarios.run(
    main,
    autostart: false,
    files: [("tank", tank_scheme), ("class", tank_answers)],
    scene,
  )
}

// Runs a command that has to succeed, and returns what it prints.
pub fn output_of(command: Str) -> Text {
  run = run_command(command)
  expect run.stderr == "" and run.exit_code == 0
  run.stdout
}

// Marks `class` against `question`, in which a ; starts a new line, and returns the report.
pub fn report_on(question: Str, class: Str) -> Text {
  write_file("question", scheme_text(question))
  write_file("answers", class)
  output_of("mark question answers")
}

test "the example is marked, with reasons" with scenarios {
  with_tool(() => {
    expect run_command("mark tank class") == CommandResult { stdout: tank_report }
  })
}

test "check lists the true values" with scenarios {
  with_tool(() => {
    expect run_command("check tank") == CommandResult {
      stdout: """
        radius   4.99747  within 0.05  2 marks
        area     78.4602  to 3 sf      2 marks  uses radius
        volume   941.522  to 3 sf      1 mark   uses area
        density  796.582  within 1%    3 marks  uses volume
        8 marks in all

        """,
    }
  })
}

test "check takes a scheme's own pi, and lists each part that a formula uses" with scenarios {
  question = """
    given pi = 3.14; given r = 5
    part area = pi * r^2; exact; marks 2
    part tins = ceil(area / 12); uses area; exact; marks 1
    part spare = tins * 12 - area; uses tins, area; within 0.5; marks 2
    """
  with_tool(() => {
    write_file("q", scheme_text(question))
    expect output_of("check q") == """
      area   78.5  exact       2 marks
      tins   7     exact       1 mark   uses area
      spare  5.5   within 0.5  2 marks  uses tins, area
      5 marks in all

      """
  })
}

test "a bad scheme is refused before anyone is marked" with scenarios {
  (text, message) = each(
    ("part a = b\npart b = a", "bad:1: circular dependency: a -> b -> a\n"),
    (
      scheme_text(
        "part a = c + 1; uses c; exact; marks 1; part b = 2 * a; uses a; exact; marks 1;"
          + "part c = b - 3; uses b; exact; marks 1"
      ),
      "bad:1: circular dependency: a -> c -> b -> a\n",
    ),
    (
      tank_scheme.replace("mass /", "weight /"),
      "bad:20: density mentions weight, which isn't defined\n",
    ),
    ("given x = (1", "bad:1:13: expected `)`\n"),
  )
  with_tool(() => {
    write_file("bad", text)
    expect run_command(each("check bad", "mark bad class", "review bad class", "results bad class"))
      == CommandResult { exit_code: 1, stderr: message }
  })
}

test "a missing file or a wrong command line exits with 2" with scenarios {
  with_tool(() => {
    expect run_command("mark tank x")
      == CommandResult { exit_code: 2, stderr: "followthrough: \"x\": no such file or folder\n" }
    expect run_command("mark tank").exit_code == 2
  })
}

test "decisions that can't be read, or a second file of them, exit with 2" with scenarios {
  with_tool(() => {
    command = "{each("mark", "review", "results")} tank class --decisions x"
    expect run_command(command)
      == CommandResult { exit_code: 2, stderr: "followthrough: \"x\": no such file or folder\n" }
    write_file("x", worksheet_headings)
    expect run_command(command).exit_code == 0
    expect run_command("{command} --decisions x").exit_code == 2
  })
}
