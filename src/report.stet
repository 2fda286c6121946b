// Writes marks, and the reasons for them, for a person to read.
import printf
import unicode
import ./answers { Candidate }
import ./display
import ./marking { Answer, Flag, Verdict }
import ./number { Number }
import ./scheme { Part, Scheme }
import ./score

// Lists the true values, so that an examiner can check a scheme before using it.
pub fn true_values(scheme: Scheme) -> Text {
  var rows = List<List<Text>>()
  for part in scheme.parts {
    used = part.method.used_parts().map(at => scheme.parts[at].name)
    var row: List<Text> = [
      part.name,
      display.alone(part.tolerance, part.true_value),
      part.tolerance.description(),
      marks(part.marks),
    ]
    if not used.is_empty() { row.push("uses {used.join(", ")}") }
    rows.push(row)
  }

  "{unicode.format_table(rows, [])}{marks(scheme.total_marks())} in all\n"
}

// Writes a candidate's score, and then a line for each part.
pub fn marked_paper(scheme: Scheme, candidate: Candidate, verdicts: [Verdict]) -> Text {
  require verdicts.size == scheme.parts.size

  claim result
    == score_text(shown_name(candidate), scheme.parts, verdicts)
      + "\n"
      + unicode.format_table(part_rows(scheme, candidate, verdicts), [:left, :left, :right])

  total = score.total(scheme, verdicts)
  var text = "{shown_name(candidate)}: {total.earned} of {scheme.total_marks()}"
  if verdicts.any(verdict => verdict is :flagged(_)) {
    text += ", with {marks(total.flagged)} flagged for review"
  }

  rows = part_rows(scheme, candidate, verdicts)
  "{text}\n{unicode.format_table(rows, [:left, :left, :right])}"
}

// The line that gives a candidate's score.
spec fn score_text(name: [u8], parts: [Part], verdicts: [Verdict]) -> [u8] {
  earned = score.earned_in_first(parts.size, parts, verdicts)
  out_of = parts.sum(part => Int(part.marks))
  text = name + ": " + signed_decimal(earned) + " of " + signed_decimal(out_of)
  if not any verdict in verdicts { verdict is :flagged(_) } { return text }

  flagged = score.flagged_in(parts, verdicts)
  noun = if flagged == 1 { "mark" } else { "marks" }
  text + ", with " + decimal_with_commas(flagged) + " " + noun + " flagged for review"
}

pub fn shown_name(candidate: Candidate) -> Text {
  // A name can't start a line of its own, to forge a score.
  claim not result.has('\n')

  name = if candidate.name.is_empty() { "Line {candidate.line}" } else { candidate.name }
  printf.replace_control_chars(name)
}

// Text as a paper's table shows it. That leaves out some invisible marks that a name keeps as
// U+FFFD.
pub fn shown_cell(text: Str) -> Text { unicode.format_table([[text]], []).trim_suffix("\n") }

fn part_rows(scheme: Scheme, candidate: Candidate, verdicts: [Verdict]) -> List<List<Text>> {
  claim result.size == scheme.parts.size
  claim every at, part in scheme.parts {
    is_row_for(result[at], part, candidate.cells[at], verdicts[at])
  }

  var rows = List<List<Text>>()
  for at, part in scheme.parts {
    verdict = verdicts[at]
    earned = shown_marks(part, verdict)
    why = reason(scheme, candidate, at, verdict)
    rows.push(["  {part.name}", candidate.cells[at], "{earned}/{part.marks}", label(verdict), why])
  }

  rows
}

// Whether a row has the part's name, what was written, the marks and the verdict, and then a
// reason.
spec fn is_row_for(row: [Text], part: Part, cell: Str, verdict: Verdict) -> Bool {
  worth = signed_decimal(part.marks)
  row.size == 5 and row[0] == "  " + part.name and row[1] == cell and match verdict {
    :correct => row[2] == worth + "/" + worth and row[3] == "correct"
    :follows_through(_) | :follows_kept(_) =>
      row[2] == worth + "/" + worth and row[3] == "follow-through"
    :wrong(_) | :no_response => row[2] == "0/" + worth and row[3] == "wrong"
    :flagged(_) => row[2] == "?/" + worth and row[3] == "FLAGGED"
    :decided(given, _) => row[2] == signed_decimal(given) + "/" + worth and row[3] == "decided"
  }
}

pub fn shown_marks(part: Part, verdict: Verdict) -> Text {
  if verdict is :flagged(_) { "?" } else { "{score.earned_by(part, verdict)}" }
}

fn marks(count: Int) -> Text { count.with_noun("mark", "marks") }

fn label(verdict: Verdict) -> Str {
  match verdict {
    :correct => "correct"
    :follows_through(_) | :follows_kept(_) => "follow-through"
    :wrong(_) | :no_response => "wrong"
    :flagged(_) => "FLAGGED"
    :decided(_, _) => "decided"
  }
}

pub fn reason(scheme: Scheme, candidate: Candidate, position: Size, verdict: Verdict) -> Text {
  part = scheme.parts[position]
  tolerance = part.tolerance.description()
  used = part.method.used_parts()
  their_values = used.map(at => "{scheme.parts[at].name} = {candidate.cells[at]}").join(", ")
  match verdict {
    :correct => "matches {display.true_value(part, candidate.answer(position))} ({tolerance})"
    :follows_through(own) | :follows_kept(own) => {
      answer = candidate.answer(position)
      (theirs, rule) = (display.own_value(part, answer, own), matched_by(part, answer, own))
      how = if verdict is :follows_kept(_) { ", before rounding" } else { "" }
      "matches {theirs} from their {their_values}{how} ({rule})"
    }
    :wrong(own) => {
      answer = candidate.answer(position)
      truth = display.true_value(part, answer)

      // Work that arrives at the true value is judged as that is, so it's shown the same way.
      theirs = if own == part.true_value { truth } else { display.own_value(part, answer, own) }
      if theirs == truth { return "expected {truth} ({tolerance})" }
      "expected {truth}, or {theirs} from their {their_values} ({tolerance})"
    }
    :no_response => "no response; {true_value_note(part)}"
    :flagged(flag) => "{flag_reason(scheme, part, flag, their_values)}; {true_value_note(part)}"
    :decided(_, undecided) => reason(scheme, candidate, position, undecided)
  }
}

fn true_value_note(part: Part) -> Text {
  "the true value is {display.alone(part.tolerance, part.true_value)}"
}

// Names the rule by which a follow-through answer matches `own`.
fn matched_by(part: Part, answer: Answer, own: Number) -> Text {
  is_rounded =
    part.tolerance is :exact and answer is :number(given) and not part.tolerance.accepts(given, own)
  if is_rounded { "correctly rounded" } else { part.tolerance.description() }
}

fn flag_reason(scheme: Scheme, part: Part, flag: Flag, their_values: Str) -> Text {
  match flag {
    :blank => "left blank"
    :unreadable => "can't be read as a number"
    :missing(at, lack) => "needs {scheme.parts[at].name}, which {lack.reason}"
    :impossible(fault) => "can't be worked out from their {their_values}, as {fault.reason}"
    :close(own) => {
      theirs = display.alone(part.tolerance, own)
      "close to {theirs} from their {their_values}, so check their rounding"
    }
  }
}
