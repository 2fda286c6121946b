// The command. It reads every file before it prints marks, so a refusal never leaves half a report.
import cli
import io
import system
import ./answers { Candidate }
import ./csv_file
import ./decisions
import ./refusal { Refusal }
import ./report
import ./results
import ./scheme { Scheme }
import ./worksheet

// Marks multipart numeric answers, with credit for work that follows from an earlier mistake.
type Command =
  | check(scheme: cli.File)  // check a scheme, and list its true values
  | mark(Files)              // mark a CSV file of candidates' answers
  | review(Files, Review)    // print a CSV worksheet of the flagged parts
  | results(Files)           // print everyone's marks and total as CSV

data Files {
  scheme: cli.File,
  answers: cli.File,
  decisions: cli.File?,  // a worksheet from review, with marks filled in
}

data Review {
  wrong: Bool,  // list the wrong parts too
}

Command is cli.Cli

Files is cli.Cli {
  scheme as "SCHEME", answers as "ANSWERS", decisions as "--decisions FILE"
}

Review is cli.Cli

// What's printed about a class.
type Output = report | worksheet(with_wrong: Bool) | results

data RefusedFile { message: Text }

fn refused(file: cli.File, refusal: Refusal) -> RefusedFile {
  column = if refusal.column is some(n) { ":{n}" } else { "" }
  RefusedFile { message: "{file}:{refusal.line}{column}: {refusal.message}" }
}

fn read_scheme(file: cli.File) -> Scheme {
  text = io.read_text(file.path())
  scheme.read(text) catch e { fail refused(file, e) }
}

fn mark_files(given: Files, output: Output) {
  // No marks are printed until every file has been accepted, and then it's from what they hold.
  claim before print_output(_, marked_by, class) {
    (last scheme.read returned accepted and accepted == marked_by)
      and (last answers.read(_, read_for) returned listed
        and read_for == marked_by
        and if given.decisions is none {
          listed == class
        } else {
          last decisions.read(_, checked_by, undecided) returned decided
            and checked_by == marked_by
            and undecided == listed
            and decided == class
        })
  }

  claim never uses Stdout except [print_output]
  claim if succeeds {
    print_output.calls.size == 1 and print_output(output) returned _
  }

  question = read_scheme(given.scheme)
  text = io.read_text(given.answers.path())
  var candidates = answers.read(text, question) catch e { fail refused(given.answers, e) }
  if given.decisions is some(file) {
    filled = io.read_text(file.path())
    candidates = decisions.read(filled, question, candidates) catch e { fail refused(file, e) }
  }

  print_output(output, question, candidates)
}

fn print_output(output: Output, question: Scheme, candidates: [Candidate]) {
  claim before print_marks(marked_by, class) { marked_by == question and class == candidates }
  claim before print_results(marked_by, class) { marked_by == question and class == candidates }
  claim before print_worksheet(marked_by, class, with_wrong) {
    output == :worksheet(with_wrong) and marked_by == question and class == candidates
  }

  claim never uses Stdout except [print_marks, print_worksheet, print_results]
  claim if succeeds and output is :report { print_marks.calls.size == 1 and print_marks returned _ }

  claim if succeeds and output is :results {
    print_results.calls.size == 1 and print_results returned _
  }

  claim print_marks.calls.size + print_worksheet.calls.size + print_results.calls.size == 1

  match output {
    :report => print_marks(question, candidates)
    :worksheet(with_wrong) => print_worksheet(question, candidates, with_wrong)
    :results => print_results(question, candidates)
  }
}

data Paper { text: Text, needs_review: Bool }

fn paper_of(question: Scheme, candidate: Candidate) -> Paper {
  claim if decisions.final_verdicts(question, candidate) returns verdicts {
    result.text == report.marked_paper(question, candidate, verdicts) + "\n"
      and result.needs_review == any verdict in verdicts { verdict is :flagged(_) }
  }

  verdicts = decisions.final_verdicts(question, candidate)
  Paper {
    text: "{report.marked_paper(question, candidate, verdicts)}\n",
    needs_review: verdicts.any(verdict => verdict is :flagged(_)),
  }
}

fn print_marks(question: Scheme, candidates: [Candidate]) {
  // Each candidate's paper is printed once, in order, and then only the summary.
  claim if succeeds {
    io.printed()
      == candidates.flat_map(candidate => paper_of(question, candidate).text.bytes)
        + candidates.size.with_noun("candidate", "candidates")
        + " marked, "
        + signed_decimal(candidates.count(candidate => paper_of(question, candidate).needs_review))
        + " to review\n"
  }

  needing_review = print_papers(question, candidates)
  io.with_stdout(
    add => add(
      "{candidates.size.with_noun("candidate", "candidates")} marked, {needing_review} to review\n"
    )
  )
}

// Returns how many of them need a review.
fn print_papers(question: Scheme, candidates: [Candidate]) -> Int {
  claim if succeeds {
    io.printed() == candidates.flat_map(candidate => paper_of(question, candidate).text.bytes)
  }

  claim if succeeds {
    result == candidates.count(candidate => paper_of(question, candidate).needs_review)
  }

  var needing_review = 0
  io.with_stdout(
    add => for candidate in candidates {
      paper = paper_of(question, candidate)
      if paper.needs_review { needing_review += 1 }
      add(paper.text)
    }
  )

  needing_review
}

fn print_worksheet(question: Scheme, candidates: [Candidate], with_wrong: Bool) {
  io.with_stdout(add => {
    add(csv_file.row_text(worksheet.headings))
    for candidate in candidates { add(worksheet_lines(question, candidate, with_wrong)) }
  })
}

fn worksheet_lines(question: Scheme, candidate: Candidate, with_wrong: Bool) -> Text {
  verdicts = decisions.final_verdicts(question, candidate)
  worksheet.rows(question, candidate, verdicts, with_wrong).map(row => row.text()).join("")
}

fn print_results(question: Scheme, candidates: [Candidate]) {
  claim if succeeds {
    io.printed()
      == csv_file.row_text(results.headings(question)).bytes
        + candidates.flat_map(candidate => results_line(question, candidate).bytes)
  }

  io.with_stdout(add => {
    add(csv_file.row_text(results.headings(question)))
    for candidate in candidates { add(results_line(question, candidate)) }
  })
}

fn results_line(question: Scheme, candidate: Candidate) -> Text {
  claim if decisions.final_verdicts(question, candidate) returns verdicts {
    result == csv_file.row_text(results.row(question, candidate, verdicts))
  }

  csv_file.row_text(results.row(question, candidate, decisions.final_verdicts(question, candidate)))
}

fn run(command: Command) {
  match command {
    :check(file) => io.write_stdout(report.true_values(read_scheme(file)))
    :mark(given) => mark_files(given, :report)
    :review(given, options) => mark_files(given, :worksheet(options.wrong))
    :results(given) => mark_files(given, :results)
  }
}

fn main() -> u8 {
  command = cli.read<Command>("followthrough", reject_repeats: true) catch e {
    return cli.report(e)
  }

  run(command) catch e {
    return match e {
      RefusedFile(file) => io.report(1, "{system.unquoted_line(file.message)}")
      io.Error(error) => io.report(2, "followthrough: {error}")
    }
  }

  0
}
