// Finds the candidate that a row of a worksheet is about.

// What a worksheet calls a candidate, and their line in the answers.
pub data Label { name: Text, line: Int }

type Holder = one(Size) | several

pub type Register {
  pub readonly labels: List<Label>,
  by_name: Map<Text, Holder>,
  by_label: Map<Label, Size>,
}

pub type Miss = unknown_name | other_line

pub fn Register.new(take labels: List<Label>) -> Register {
  var by_name = Map<Text, Holder>(), by_label = Map<Label, Size>()
  for at, label in labels {
    by_name[label.name] = if by_name.has(label.name) { :several } else { :one(at) }
    by_label[label] = at
  }

  Register { labels, by_name, by_label }
}

// Returns the candidate's position. The line only counts where several share the name.
pub fn Register.find(self, name: Str, line: Int?) -> Size {
  holder = @by_name.get(name) else fail Miss.unknown_name
  if holder is :one(at) { return at }

  @by_label.get(Label { name, line: line else fail Miss.other_line }) else fail Miss.other_line
}
