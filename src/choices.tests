// Lists of these sizes, each counting up from 0.
fn options_of(sizes: [Int]) -> List<List<Number>> {
  sizes.map(size => List.filled_by(size, n => number.exact(ratio.whole(n))))
}

test "up to 200 choices are all tried, and of any more just the first" {
  expect Set.of(within_limit(options_of([2, 1, 4, 25, 1]))).size == 200
  expect within_limit(options_of([3, 67])) == within_limit(options_of([1, 1]))
  expect within_limit(options_of(List.filled(100, 2))).size == 1
}

test "a name with no value leaves no choice, and a formula with no names has one" {
  expect within_limit(options_of([300, 0])).is_empty()
  expect within_limit([]).size == 1
}

test "there are too many from 201 choices on" {
  expect not are_too_many(options_of([2, 1, 4, 25, 1]))
  expect are_too_many(options_of([3, 67]))
  expect not are_too_many(options_of([300, 0]))
}
