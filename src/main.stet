// The command. It reads both files before it marks anyone, so a refusal never leaves half a report.
import cli
import io
import system
import ./answers
import ./marking
import ./refusal { Refusal }
import ./report
import ./scheme

// Marks multipart numeric answers, with credit for work that follows from an earlier mistake.
type Command =
  | check(scheme: cli.File)                    // check a scheme, and list its true values
  | mark(scheme: cli.File, answers: cli.File)  // mark a CSV file of candidates' answers

Command is cli.Cli

data RefusedFile { message: Text }

fn refused(file: cli.File, refusal: Refusal) -> RefusedFile {
  column = if refusal.column is some(n) { ":{n}" } else { "" }
  RefusedFile { message: "{file}:{refusal.line}{column}: {refusal.message}" }
}

fn read_scheme(file: cli.File) -> scheme.Scheme {
  text = io.read_text(file.path())
  scheme.read(text) catch e { fail refused(file, e) }
}

fn mark_file(scheme_file: cli.File, answers_file: cli.File) {
  question = read_scheme(scheme_file)
  text = io.read_text(answers_file.path())
  candidates = answers.read(text, question) catch e { fail refused(answers_file, e) }

  io.with_stdout(add => {
    var needing_review = 0
    for candidate in candidates {
      verdicts = marking.mark(question, candidate.answers())
      if verdicts.any(verdict => verdict is :flagged(_)) { needing_review += 1 }
      add("{report.marked_paper(question, candidate, verdicts)}\n")
    }

    add(
      "{candidates.size.with_noun("candidate", "candidates")} marked, {needing_review} to review\n"
    )
  })
}

fn run(command: Command) {
  match command {
    :check(file) => io.write_stdout(report.true_values(read_scheme(file)))
    :mark(scheme_file, answers_file) => mark_file(scheme_file, answers_file)
  }
}

fn main() -> u8 {
  command = cli.read<Command>("followthrough") catch e { return cli.report(e) }
  run(command) catch e {
    return match e {
      RefusedFile(file) => io.report(1, "{system.unquoted_line(file.message)}")
      io.Error(error) => io.report(2, "followthrough: {error}")
    }
  }

  0
}
