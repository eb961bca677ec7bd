fn pattern(first_arrival: ServiceSecond, headway: Headway, trips: TripCount) -> Pattern {
  Pattern { first_arrival, headway, trips, dwell: 30 }
}

test "a bus may pull in as another pulls out, and not a second sooner" {
  booked = pattern(0, 300, 100)
  expect pattern(30, 300, 100).first_collision(booked) is none
  expect pattern(270, 300, 100).first_collision(booked) is none
  expect pattern(29, 300, 100).first_collision(booked)?.second == 29
  expect pattern(271, 300, 100).first_collision(booked)?.second == 300
}

test "patterns that drift together are caught at their one meeting" {
  booked = pattern(0, 300, 288)
  expect pattern(30, 301, 241).first_collision(booked) is none
  expect pattern(30, 301, 242).first_collision(booked)
    == Collision { second: 72_600, trip: 241, other_day: 0, other_trip: 242 }
}

test "a trip past midnight meets the next day's service" {
  (late, early) = (pattern(day - 600, 600, 3), pattern(610, 900, 4))
  expect late.first_collision(early)
    == Collision { second: day + 610, trip: 2, other_day: 1, other_trip: 0 }
  expect early.first_collision(late)
    == Collision { second: 610, trip: 0, other_day: -1, other_trip: 2 }
}

test "a pattern collides with itself if its buses are too close, even across midnight" {
  expect pattern(0, 30, 2_880).first_collision_with_itself() is none
  expect pattern(0, 29, 1).first_collision_with_itself() is none
  expect pattern(0, 29, 2).first_collision_with_itself()?.second == 29

  // The last of these arrives at 23:59:40.
  expect pattern(0, 70, 1_235).first_collision_with_itself()?.other_day == -1
}
