// Finds the candidate that a row of a worksheet is about.

// What a worksheet calls a candidate, and their line in the answers.
pub data Label { name: Text, line: Int }

type Holder = one(Size) | several

pub type Register {
  pub readonly labels: List<Label>,
  by_name: Map<Text, Holder>,
  by_label: Map<Label, Size>,
}
  claim index_first(@labels.size, @labels, @by_name, @by_label)

// Whether the maps have just the first `count` labels.
spec fn index_first(
  count: Int,
  labels: [Label],
  by_name: Map<Text, Holder>,
  by_label: Map<Label, Size>,
) -> Bool {
  count <= labels.size
    and (every at in 0..count {
      by_label.has(labels[at])
        and by_name.get(labels[at].name) is some(holder)
        and if holder is :one(only) { only == at }
    })
    and (every label, at in by_label { at < count and labels[at] == label })
    and every name, holder in by_name {
      if holder is :one(at) { at < count and labels[at].name == name }
    }
}

// Whether the candidate at `at` has this name, and either has this line or is the only one who
// does.
pub spec fn is_meant(labels: [Label], at: Int, name: Str, line: Int?) -> Bool {
  0 <= at < labels.size
    and labels[at].name == name
    and (line == labels[at].line
      or every other, label in labels { other == at or label.name != name })
}

pub type Miss = unknown_name | other_line

pub fn Register.new(take labels: List<Label>) -> Register {
  claim result.labels == old labels

  var by_name = Map<Text, Holder>(), by_label = Map<Label, Size>()
  for at, label in labels {
    invariant index_first(at, labels, by_name, by_label)

    by_name[label.name] = if by_name.has(label.name) { :several } else { :one(at) }
    by_label[label] = at
  }

  Register { labels, by_name, by_label }
}

// Returns the candidate's position. The line only counts where several share the name.
pub fn Register.find(self, name: Str, line: Int?) -> Size {
  claim if succeeds { is_meant(@labels, result, name, line) }
  claim if any label in @labels { label.name == name and line == label.line } { succeeds }

  holder = @by_name.get(name) else fail Miss.unknown_name
  if holder is :one(at) { return at }

  @by_label.get(Label { name, line: line else fail Miss.other_line }) else fail Miss.other_line
}
