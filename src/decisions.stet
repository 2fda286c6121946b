// The examiner's decisions on flagged and wrong parts.
import ./answers { Candidate }
import ./marking { Verdict }
import ./refusal { Refusal }
import ./register { Label, Register }
import ./scheme { Scheme }
import ./score
import ./syntax { Marks }
import ./worksheet { Entry, Row }

// Decisions are put in after all the marking, so they can't change follow-through or doubt.
pub fn final_verdicts(scheme: Scheme, candidate: Candidate) -> List<Verdict> {
  claim if marking.mark(scheme, candidate.answers()) returns marked {
    result.size == marked.size and every at, verdict in marked {
      if candidate.decided.get(at) is some(marks) {
        result[at] == :decided(marks, verdict)
      } else {
        result[at] == verdict
      }
    }
  }

  var verdicts = marking.mark(scheme, candidate.answers())
  for at in 0..verdicts.size {
    if candidate.decided.get(at) is some(marks) {
      verdicts[at] = :decided(marks, copy verdicts[at])
    }
  }

  verdicts
}

// Whether a row gives these marks, and shows its part as `now` does.
spec fn is_filled_from(row: Row, now: Row, marks: Int) -> Bool {
  row.reason == now.reason and row.out_of == now.out_of and row.marks.parse_digits(10) == marks
}

// Only claims use this. It's optional so that they needn't show that marking never panics.
fn scheme_verdicts(scheme: Scheme, candidate: Candidate) -> List<Verdict>? {
  marking.mark(scheme, candidate.answers())
}

// Whether a row is an up-to-date decision to give these marks to this candidate's part.
spec fn gives(
  row: Row,
  scheme: Scheme,
  candidates: [Candidate],
  who: Size,
  at: Size,
  marks: Marks,
) -> Bool {
  opaque

  who < candidates.size
    and at < scheme.parts.size
    and register.is_meant(candidates.map(label_of), who, row.name, row.line.parse_digits(10))
    and row.part == scheme.parts[at].name
    and scheme_verdicts(scheme, candidates[who]) is some(verdicts)
    and verdicts.get(at) is some(verdict)
    and open_row(scheme, candidates[who], at, verdict) is some(now)
    and is_filled_from(row, now, marks)
    and verdict is :wrong(_) | :no_response | :flagged(_)
    and marks <= scheme.parts[at].marks
}

// Whether `after` is the same candidates, with the decisions in these entries and no others.
spec fn are_decided_by(
  entries: [Entry],
  scheme: Scheme,
  before: [Candidate],
  after: [Candidate],
) -> Bool {
  after.size == before.size
    and (every who, candidate in after {
      candidate.name == before[who].name
        and candidate.line == before[who].line
        and candidate.cells == before[who].cells
    })
    and (every who, candidate in after {
      every at, marks in candidate.decided {
        any entry in entries { gives(entry.row, scheme, before, who, at, marks) }
      }
    })
    and every entry in entries {
      any who, candidate in after {
        any at, marks in candidate.decided { gives(entry.row, scheme, before, who, at, marks) }
      }
    }
}

// Returns the candidates with the decisions that a filled worksheet has for them.
pub fn read(text: Str, scheme: Scheme, candidates: [Candidate]) -> List<Candidate> {
  require every candidate in candidates { candidate.decided.is_empty() }

  claim if succeeds and worksheet.read(text) returns listed {
    listed.fault is none and are_decided_by(listed.entries, scheme, candidates, result)
  }

  filled = worksheet.read(text)
  decided = decide(filled.entries, scheme, candidates)
  if filled.fault is some(fault) { fail fault }

  decided
}

fn decide(entries: [Entry], scheme: Scheme, candidates: [Candidate]) -> List<Candidate> {
  proved require every candidate in candidates { candidate.decided.is_empty() }

  claim if succeeds { are_decided_by(entries, scheme, candidates, result) }

  class = Register(candidates.map(label_of))
  positions = part_positions(scheme)

  // A candidate is only marked once here, however many decisions they have.
  var marked = Map<Size, List<Verdict>>(), decided = copy candidates
  for done, entry in entries {
    invariant every each, verdicts in marked {
      each < candidates.size
        and scheme_verdicts(scheme, candidates[each]) == verdicts
        and every verdict in verdicts { verdict is not :decided(_, _) }
    }

    invariant are_decided_by(entries[..done], scheme, candidates, decided)

    who = find_candidate(entry, class)
    part = entry.row.part
    at = positions.get(part) else fail refuse(entry, "\"{part}\" isn't a part of the scheme")
    if not marked.has(who) {
      marked[who] = marking.mark(scheme, candidates[who].answers())
    }

    now = open_row(scheme, candidates[who], at, marked[who][at]) else fail refuse(
      entry,
      "{entry.row.name}'s {part} already earns its marks, so it can't be decided",
    )

    marks = marks_given(entry, now, scheme.parts[at].marks)
    if decided[who].decided.has(at) {
      fail refuse(entry, "this is a second decision on {entry.row.name}'s {part}")
    }

    prove gives(entry.row, scheme, candidates, who, at, marks)
    decided[who].decided[at] = marks
  }

  decided
}

fn label_of(candidate: Candidate) -> Label {
  Label { name: worksheet.name_of(candidate), line: candidate.line }
}

fn part_positions(scheme: Scheme) -> Map<Text, Size> {
  claim every name, at in result { at < scheme.parts.size and scheme.parts[at].name == name }

  var positions = Map<Text, Size>()
  for at, part in scheme.parts { positions[part.name] = at }

  positions
}

fn find_candidate(entry: Entry, class: Register) -> Size {
  claim if succeeds {
    register.is_meant(class.labels, result, entry.row.name, entry.row.line.parse_digits(10))
  }

  row = entry.row
  class.find(row.name, row.line.parse_digits(10)) catch miss {
    fail refuse(entry, match miss {
      :unknown_name => "no candidate is called \"{row.name}\""
      :other_line =>
        "several candidates are called \"{row.name}\", but none is on line \"{row.line}\""
    })
  }
}

// The row that `review --wrong` would write for this part, if any.
fn open_row(scheme: Scheme, candidate: Candidate, at: Size, verdict: Verdict) -> Row? {
  if verdict.earns_marks() { none } else { worksheet.row_for(scheme, candidate, at, verdict) }
}

fn marks_given(entry: Entry, now: Row, worth: Marks) -> Marks {
  claim if succeeds { is_filled_from(entry.row, now, result) and result <= worth }

  row = entry.row
  if row.reason != now.reason {
    fail refuse(entry, "this decision is out of date, as the reason is now \"{now.reason}\"")
  }

  if row.out_of != now.out_of {
    fail refuse(entry, "this decision is out of date, as {row.part} is now out of {now.out_of}")
  }

  if row.marks.parse_digits(10) is some(marks) and marks <= worth { return Marks(marks) }

  fail refuse(entry, "expected a whole number of marks from 0 to {worth}, not \"{row.marks}\"")
}

fn refuse(entry: Entry, take message: Text) -> Refusal { Refusal { line: entry.line, message } }

// Whatever an accepted file says, nobody loses a mark or gets more than a part is worth.
pub proof fn no_mark_is_lost(text: Str, scheme: Scheme, candidates: [Candidate], who: Size) {
  require who < candidates.size, candidates[who].cells.size == scheme.parts.size
  require every candidate in candidates { candidate.decided.is_empty() }

  claim if read(text, scheme, candidates) returns decided {
    if marking.mark(scheme, candidates[who].answers()) returns before {
      if final_verdicts(scheme, decided[who]) returns after {
        score.are_within_worth(scheme.parts, after) and every at, part in scheme.parts {
          score.earned_by(part, before[at]) <= score.earned_by(part, after[at])
        }
      }
    }
  }
}

// A cell that says NR is never flagged, and earns only what an examiner gives it.
pub proof fn an_nr_earns_only_what_is_decided(scheme: Scheme, candidate: Candidate, at: Size) {
  require candidate.cells.size == scheme.parts.size, at < scheme.parts.size
  require answers.is_nr(candidate.cells[at])

  claim if marking.mark(scheme, candidate.answers()) returns _ {
    if final_verdicts(scheme, candidate) returns verdicts {
      verdicts[at] is not :flagged(_)
        and score.earned_by(scheme.parts[at], verdicts[at]) == (candidate.decided.get(at) else 0)
    }
  }
}
