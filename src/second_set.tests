type Second = Int where 0 <= it < 300

fn set_of(ranges: [(Second, Second)]) -> SecondSet {
  var set = SecondSet()
  for (from, until) in ranges { set.add_range(from, until) }
  set
}

fn covers(ranges: [(Second, Second)], second: Int) -> Bool {
  ranges.any(((from, until)) => from <= second < until)
}

test "a set agrees with a list of ranges" (
  first: List<(Second, Second)>,
  added: List<(Second, Second)>,
  removed: List<(Second, Second)>,
  offset: Second,
) {
  var set = set_of(first)
  set.add_all(set_of(added))
  set.remove_all(set_of(removed), offset)

  var count = 0
  for second in 0..400 {
    is_kept =
      (covers(first, second) or covers(added, second)) and not covers(removed, second + offset)
    expect set.has(second) == is_kept
    if is_kept { count += 1 }
  }

  expect set.is_empty() == (count == 0)
}

test "a slice has just its part of the set" (
  ranges: List<(Second, Second)>,
  from: Second,
  count: Second,
) {
  part = set_of(ranges).slice(from, count)
  for second in 0..400 {
    expect part.has(second) == (second < count and covers(ranges, from + second))
  }
}
