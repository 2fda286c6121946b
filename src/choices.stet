// The ways to choose a value for each of a formula's names.
import ./number { Number }
import ./ratio { Ratio }

// Choices multiply from part to part, so there has to be a limit. README.md gives it.
const max_choices = 200

pub spec fn is_choice(options: [List<Number>], choice: [Number]) -> Bool {
  choice.size == options.size and every at, values in options { values.has(choice[at]) }
}

// How many choices the first `end` lists make.
pub spec fn count(options: [List<Number>], end: Int) -> Int {
  claim result >= 0

  if end <= 0 or end > options.size { 1 } else { count(options, end - 1) * options[end - 1].size }
}

// Returns each way to take one value from every list. If there are too many, it returns just the
// one that takes the first from each.
pub fn within_limit(options: [List<Number>]) -> List<List<Number>> {
  claim every choice in result { is_choice(options, choice) }
  claim if count(options, options.size) <= 200 {
    every choice: List<Number> {
      if is_choice(options, choice) { result.has(choice) }
    }
  }

  // The limit is README.md's: lookalikes count as one, and past it only the first choice is left.
  claim if merge(options) returns merged {
    if count(merged, merged.size) <= 200 {
      every choice: List<Number> {
        if is_choice(merged, choice) { result.has(choice) }
      }
    } else {
      result.size == 1 and every at, values in options { values.first() == result[0].get(at) }
    }
  }

  proof merging_adds_no_choices(options)
  if options.any(values => values.is_empty()) { return [] }
  if are_few(options) { return combinations(options) }

  // An exact 4 and an approximate sqrt(16) are both worth trying, but count as one for the limit.
  merged = merge(options)
  if are_few(merged) { combinations(merged) } else { [options.map(values => values[0])] }
}

// Whether `within_limit` has to give up on them.
pub fn are_too_many(options: [List<Number>]) -> Bool {
  claim if merge(options) returns merged { result == (count(merged, merged.size) > 200) }

  claim if count(options, options.size) <= 200 { not result }

  proof merging_adds_no_choices(options)
  not options.any(values => values.is_empty())
    and not are_few(options)
    and not are_few(merge(options))
}

fn are_few(options: [List<Number>]) -> Bool {
  claim if every values in options { values.size > 0 } {
    result == (count(options, options.size) <= max_choices)
  }

  var so_far = 1
  for at, values in options {
    so_far *= values.size
    if so_far > max_choices {
      proof count_never_falls(options, at + 1, options.size)
      return false
    }
  }

  true
}

proof fn count_never_falls(options: [List<Number>], start: Int, end: Int) {
  require 0 <= start <= end <= options.size

  claim if every values in options { values.size > 0 } {
    count(options, start) <= count(options, end)
  }

  if start < end { count_never_falls(options, start, end - 1) }
}

fn combinations(options: [List<Number>]) -> List<List<Number>> {
  claim every choice in result { is_choice(options, choice) }
  claim every choice: List<Number> {
    if is_choice(options, choice) { result.has(choice) }
  }

  var choices: List<List<Number>> = [[]]
  for at, values in options {
    invariant every choice in choices { is_choice(options[..at], choice) }
    invariant every choice: List<Number> {
      if is_choice(options, choice) { choices.has(choice[..at]) }
    }

    if values is [only] {
      // A formula can have thousands of these, so they mustn't copy what's been chosen so far.
      for edit choice in choices { choice.push(only) }
    } else {
      choices = choices.flat_map(choice => values.map(value => choice + [value]))
    }
  }

  choices
}

fn merge(options: [List<Number>]) -> List<List<Number>> {
  claim result.size == options.size
    and every at, values in options { is_merged(result[at], values) }
  claim every at, values in options { result[at] == without_lookalikes(values) }

  options.map(values => without_lookalikes(values))
}

spec fn is_merged(distinct: [Number], values: [Number]) -> Bool {
  distinct.size <= values.size
    and distinct.is_empty() == values.is_empty()
    and every value in distinct { values.has(value) }
}

proof fn merging_adds_no_choices(options: [List<Number>]) {
  claim if merge(options) returns merged {
    count(merged, merged.size) <= count(options, options.size)
      and if any values in options { values.is_empty() } { count(merged, merged.size) == 0 }
  }

  if merge(options) returns merged { shorter_lists_make_fewer(merged, options, options.size) }
}

proof fn shorter_lists_make_fewer(shorter: [List<Number>], options: [List<Number>], end: Int) {
  require 0 <= end <= options.size, shorter.size == options.size
  require every at, values in options { shorter[at].size <= values.size }

  claim count(shorter, end) <= count(options, end)
  claim if any at in 0..end { options[at].is_empty() } { count(shorter, end) == 0 }

  if end > 0 { shorter_lists_make_fewer(shorter, options, end - 1) }
}

// Keeps the first of any values that are the same once any that's approximate has 13 figures.
fn without_lookalikes(values: [Number]) -> List<Number> {
  claim is_merged(result, values)
  claim result
    == first_of_each(values, values.map(value => value.exact_or_13_figures()), values.size)

  keys = values.map(value => value.exact_or_13_figures())
  var seen = Set<Ratio>(), distinct = List<Number>()
  for at, value in values {
    invariant is_merged(distinct, values[..at]) and distinct == first_of_each(values, keys, at)
    invariant every key: Ratio { seen.has(key) == keys[..at].has(key) }

    if seen.add(keys[at]) { distinct.push(value) }
  }

  distinct
}

// Those of the first `end` values whose key no earlier one has.
spec fn first_of_each(values: [Number], keys: [Ratio], end: Int) -> [Number] {
  if end <= 0 or end > values.size or end > keys.size { return [] }
  last = end - 1
  first_of_each(values, keys, last) + if keys[..last].has(keys[last]) { [] } else { [values[last]] }
}
