const hour = 3_600

fn trips(from: SecondOfDay, until: SecondOfDay, headway: Headway, shift: SecondOfDay) -> Int {
  Schedule { hours: Hours { from, until }, headway, shift }.trips()
}

test "no bus leaves as the hours end" {
  expect trips(5 * hour, 6 * hour, 600, 0) == 6
  expect trips(5 * hour, 6 * hour + 1, 600, 0) == 7
}

test "a shift drops a last trip that no longer fits in the hours" {
  expect trips(0, 600, 420, 179) == 2
  expect trips(0, 600, 420, 180) == 1
}

test "hours may run past midnight, or all day" {
  expect trips(23 * hour, 1 * hour, 600, 0) == 12
  expect trips(4 * hour, 4 * hour, 600, 0) == 144
}
