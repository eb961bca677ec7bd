fn series(first_arrival: ServiceSecond, headway: Headway, trips: TripCount) -> Series {
  Series { first_arrival, headway, trips, dwell: 30 }
}

test "a bus may pull in as another pulls out, and not a second sooner" {
  booked = series(0, 300, 100)
  expect series(30, 300, 100).first_overlap(booked) is none
  expect series(270, 300, 100).first_overlap(booked) is none
  expect series(29, 300, 100).first_overlap(booked)?.second == 29
  expect series(271, 300, 100).first_overlap(booked)?.second == 300
}

test "series that drift together are caught at their one meeting" {
  booked = series(0, 300, 288)
  expect series(30, 301, 241).first_overlap(booked) is none
  expect series(30, 301, 242).first_overlap(booked)
    == Overlap { second: 72_600, trip: 241, other_day: 0, other_trip: 242 }
}

test "a trip past midnight meets the next day's service" {
  (late, early) = (series(day - 600, 600, 3), series(610, 900, 4))
  expect late.first_overlap(early)
    == Overlap { second: day + 610, trip: 2, other_day: 1, other_trip: 0 }
  expect early.first_overlap(late) == Overlap { second: 610, trip: 0, other_day: -1, other_trip: 2 }
}
