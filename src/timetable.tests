test "a time says which side of midnight it's on" {
  expect clock_time(0) == "00:00:00"
  expect clock_time(day - 1) == "23:59:59"
  expect clock_time(day) == "00:00:00+1"
  expect clock_time(2 * day + 3_723) == "01:02:03+2"
  expect clock_time(-30) == "23:59:30-1"
}
