import ./samples { schedule_of }
import ./seconds { Headway }

const timing = Timing { arrives_after: 0, dwell: 30 }

fn pattern(headway: Headway, trips: Int) -> Pattern {
  Pattern(schedule_of([(0, (trips - 1) * headway + 1, headway)]), timing)
}

test "a pattern collides with itself if its buses are too close, even across midnight" {
  expect pattern(30, 2_880).first_collision_with_itself() is none
  expect pattern(29, 1).first_collision_with_itself() is none
  expect pattern(29, 2).first_collision_with_itself()?.second == 29

  // The last of these arrives at 23:59:40.
  expect pattern(70, 1_235).first_collision_with_itself()?.other_day == -1
}

test "a pattern collides with itself where its periods meet, unless a shift drops that trip" {
  periods = [(0, 610, 300), (610, 3_600, 600)]
  expect Pattern(schedule_of(periods, 10), timing).first_collision_with_itself() is none
  expect Pattern(schedule_of(periods, 9), timing).first_collision_with_itself() == Collision {
    second: 619,
    trip: TripId { period: 1, index: 0 },
    other_day: 0,
    other_trip: TripId { period: 0, index: 2 },
  }
}

test "a pattern's last period may collide with the next day's first" {
  found = Pattern(schedule_of([(100, 200, 300), (day + 71, day + 100, 300)]), timing)
  expect found.first_collision_with_itself() == Collision {
    second: 100,
    trip: TripId { period: 0, index: 0 },
    other_day: -1,
    other_trip: TripId { period: 1, index: 0 },
  }
}

test "two patterns' first collision may be in any of their periods, and never in a break" {
  peaks = Pattern(schedule_of([(1_000, 2_000, 100), (5_000, 6_000, 100)]), timing)
  expect Pattern(schedule_of([(1_930, 4_971, 40)]), timing).first_collision(peaks) is none

  night = Pattern(schedule_of([(5_110, 5_111, 100), (day + 1_210, day + 1_211, 100)]), timing)
  expect night.first_collision(peaks)?.other_trip == TripId { period: 1, index: 1 }
  expect peaks.first_collision(night) == Collision {
    second: 1_210,
    trip: TripId { period: 0, index: 2 },
    other_day: -1,
    other_trip: TripId { period: 1, index: 0 },
  }
}
