// The examiner's decisions on flagged and wrong parts.
import ./answers { Candidate }
import ./marking { Verdict }
import ./refusal { Refusal }
import ./register { Label, Register }
import ./scheme { Scheme }
import ./syntax { Marks }
import ./worksheet { Entry }

// Decisions are put in after all the marking, so they can't change follow-through or doubt.
pub fn final_verdicts(scheme: Scheme, candidate: Candidate) -> List<Verdict> {
  var verdicts = marking.mark(scheme, candidate.answers())
  for at, marks in candidate.decided { verdicts[at] = :decided(marks, copy verdicts[at]) }

  verdicts
}

// Returns the candidates with the decisions that a filled worksheet has for them.
pub fn read(text: Str, scheme: Scheme, candidates: [Candidate]) -> List<Candidate> {
  filled = worksheet.read(text)
  decided = decide(filled.entries, scheme, candidates)
  if filled.fault is some(fault) { fail fault }

  decided
}

fn decide(entries: [Entry], scheme: Scheme, candidates: [Candidate]) -> List<Candidate> {
  class = Register(candidates.map(label_of))
  positions = part_positions(scheme)

  // A candidate is only marked once here, however many decisions they have.
  var marked = Map<Size, List<Verdict>>(), decided = copy candidates
  for entry in entries {
    who = find_candidate(entry, class)
    part = entry.row.part
    at = positions.get(part) else fail refuse(entry, "\"{part}\" isn't a part of the scheme")
    if not marked.has(who) {
      marked[who] = marking.mark(scheme, candidates[who].answers())
    }

    marks = marks_given(entry, scheme, candidates[who], at, marked[who][at])
    if decided[who].decided.has(at) {
      fail refuse(entry, "this is a second decision on {entry.row.name}'s {part}")
    }

    decided[who].decided[at] = marks
  }

  decided
}

fn label_of(candidate: Candidate) -> Label {
  Label { name: worksheet.name_of(candidate), line: candidate.line }
}

fn part_positions(scheme: Scheme) -> Map<Text, Size> {
  var positions = Map<Text, Size>()
  for at, part in scheme.parts { positions[part.name] = at }

  positions
}

fn find_candidate(entry: Entry, class: Register) -> Size {
  row = entry.row
  class.find(row.name, row.line.parse_digits(10)) catch miss {
    fail refuse(entry, match miss {
      :unknown_name => "no candidate is called \"{row.name}\""
      :other_line =>
        "several candidates are called \"{row.name}\", but none is on line \"{row.line}\""
    })
  }
}

// The marks that an entry gives to this candidate's part, whose verdict is now `verdict`.
fn marks_given(
  entry: Entry,
  scheme: Scheme,
  candidate: Candidate,
  at: Size,
  verdict: Verdict,
) -> Marks {
  row = entry.row
  if verdict.earns_marks() {
    fail refuse(entry, "{row.name}'s {row.part} already earns its marks, so it can't be decided")
  }

  now = worksheet.row_for(scheme, candidate, at, verdict)
  if row.reason != now.reason {
    fail refuse(entry, "this decision is out of date, as the reason is now \"{now.reason}\"")
  }

  if row.out_of != now.out_of {
    fail refuse(entry, "this decision is out of date, as {row.part} is now out of {now.out_of}")
  }

  worth = scheme.parts[at].marks
  if row.marks.parse_digits(10) is some(marks) and marks <= worth { return Marks(marks) }

  fail refuse(entry, "expected a whole number of marks from 0 to {worth}, not \"{row.marks}\"")
}

fn refuse(entry: Entry, take message: Text) -> Refusal { Refusal { line: entry.line, message } }
