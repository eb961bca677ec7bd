import ./samples { all_day_route, schedule_of }

test "a time says which side of midnight it's on" {
  expect clock_time(0) == "00:00:00"
  expect clock_time(day - 1) == "23:59:59"
  expect clock_time(day) == "00:00:00+1"
  expect clock_time(2 * day + 3_723) == "01:02:03+2"
  expect clock_time(-30) == "23:59:30-1"
}

test "a timetable lists its periods with no day on their times, and covers the whole day" {
  schedule = schedule_of([(day - 600, day + 600, 400), (day + 3_600, day + 7_200, 1_800)], 5)
  route = Route { ..all_day_route(300, 0, ["1", "1"]), schedule }
  shown = Timetable("night", route)
  expect json.encode(shown).contains(
    `"from":"23:50:00","until":"02:00:00","headway_seconds":null,"shift_seconds":5,"trip_count":5,`
      + `"periods":[{"from":"23:50:00","until":"00:10:00","headway_seconds":400,"trip_count":3},`
      + `{"from":"01:00:00","until":"02:00:00","headway_seconds":1800,"trip_count":2}]`
  )

  expect (shown.stops[0].first.departs, shown.stops[0].last.departs) == ("23:50:05", "01:30:05+1")
  expect Trip.of(route, 3)?.stops[0].departs == "01:00:05+1" and Trip.of(route, 5) is none
}
