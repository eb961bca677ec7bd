import ./schedule { Hours }

// Buses that leave from midnight, and stop for 30 seconds once they have.
fn pattern(headway: Headway, trips: Int) -> Pattern {
  hours = Hours { from: 0, until: ((trips - 1) * headway + 1) % day }
  Schedule { hours, headway, shift: 0 }.pattern(Timing { arrives_after: 0, dwell: 30 })
}

test "a pattern collides with itself if its buses are too close, even across midnight" {
  expect pattern(30, 2_880).first_collision_with_itself() is none
  expect pattern(29, 1).first_collision_with_itself() is none
  expect pattern(29, 2).first_collision_with_itself()?.second == 29

  // The last of these arrives at 23:59:40.
  expect pattern(70, 1_235).first_collision_with_itself()?.other_day == -1
}
