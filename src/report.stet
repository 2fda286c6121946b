// Writes marks, and the reasons for them, for a person to read.
import printf
import unicode
import ./answers { Candidate }
import ./marking { Flag, Verdict }
import ./number { Number }
import ./scheme { Part, Scheme }
import ./score

// Lists the true values, so that an examiner can check a scheme before using it.
pub fn true_values(scheme: Scheme) -> Text {
  var rows = List<List<Text>>()
  for part in scheme.parts {
    used = part.method.used_parts().map(at => scheme.parts[at].name)
    var row: List<Text> = [
      part.name,
      show(part, part.true_value),
      part.tolerance.description(),
      marks(part.marks),
    ]
    if not used.is_empty() { row.push("uses {used.join(", ")}") }
    rows.push(row)
  }

  "{unicode.format_table(rows, [])}{marks(scheme.total_marks())} in all\n"
}

// Writes a candidate's score, and then a line for each part.
pub fn marked_paper(scheme: Scheme, candidate: Candidate, verdicts: [Verdict]) -> Text {
  total = score.total(scheme, verdicts)
  name = if candidate.name.is_empty() { "Line {candidate.line}" } else { candidate.name }
  var text = "{printf.replace_control_chars(name)}: {total.earned} of {scheme.total_marks()}"
  if verdicts.any(verdict => verdict is :flagged(_)) {
    text += ", with {marks(total.flagged)} flagged for review"
  }

  var rows = List<List<Text>>()
  for at, part in scheme.parts {
    verdict = verdicts[at]
    earned = if verdict is :flagged(_) { "?" } else { "{score.earned_by(part, verdict)}" }
    why = reason(scheme, candidate, part, verdict)
    rows.push(["  {part.name}", candidate.cells[at], "{earned}/{part.marks}", label(verdict), why])
  }

  "{text}\n{unicode.format_table(rows, [:left, :left, :right])}"
}

fn marks(count: Int) -> Text { count.with_noun("mark", "marks") }

fn show(part: Part, value: Number) -> Text { part.tolerance.show(value) }

fn label(verdict: Verdict) -> Str {
  match verdict {
    :correct => "correct"
    :follows_through(_) | :follows_unrounded(_) => "follow-through"
    :wrong(_) => "wrong"
    :flagged(_) => "FLAGGED"
  }
}

fn reason(scheme: Scheme, candidate: Candidate, part: Part, verdict: Verdict) -> Text {
  truth = show(part, part.true_value)
  tolerance = part.tolerance.description()
  used = part.method.used_parts()
  their_values = used.map(at => "{scheme.parts[at].name} = {candidate.cells[at]}").join(", ")
  match verdict {
    :correct => "matches {truth} ({tolerance})"
    :follows_through(own) => "matches {show(part, own)} from their {their_values} ({tolerance})"
    :follows_unrounded(own) =>
      "matches {show(part, own)} from their {their_values}, before rounding ({tolerance})"
    :wrong(own) if show(part, own) == truth => "expected {truth} ({tolerance})"
    :wrong(own) => "expected {truth}, or {show(part, own)} from their {their_values} ({tolerance})"
    :flagged(flag) => {
      "{flag_reason(scheme, candidate, part, flag, their_values)}; the true value is {truth}"
    }
  }
}

fn flag_reason(
  scheme: Scheme,
  candidate: Candidate,
  part: Part,
  flag: Flag,
  their_values: Str,
) -> Text {
  match flag {
    :blank => "left blank"
    :unreadable => "can't be read as a number"
    :missing(at) if candidate.cells[at].is_empty() =>
      "needs {scheme.parts[at].name}, which is blank"
    :missing(at) => "needs {scheme.parts[at].name}, which can't be read"
    :impossible(fault) => "can't be worked out from their {their_values}, as {fault.reason}"
    :close(own) => "close to {show(part, own)} from their {their_values}, so check their rounding"
  }
}
