import ./samples { schedule_of }

const hour = 3_600

fn trips(from: SecondOfDay, until: SecondOfDay, headway: Headway, shift: SecondOfDay) -> Int {
  schedule_of([(from, from + Hours { from, until }.length(), headway)], shift).trips()
}

test "no bus leaves as the hours end" {
  expect trips(5 * hour, 6 * hour, 600, 0) == 6
  expect trips(5 * hour, 6 * hour + 1, 600, 0) == 7
}

test "a shift drops a last trip that no longer fits in the hours" {
  expect trips(0, 600, 420, 179) == 2
  expect trips(0, 600, 420, 180) == 1
}

test "hours may run past midnight, or all day" {
  expect trips(23 * hour, 1 * hour, 600, 0) == 12
  expect trips(4 * hour, 4 * hour, 600, 0) == 144
}

test "each period starts afresh with the same shift, and trips are numbered through them all" {
  schedule = schedule_of([(100, 700, 300), (day, day + 100, 45)], 10)
  departures = List.filled_by(5, number => schedule.trip(number).map(it => schedule.departure(it)))
  expect departures == [110, 410, day + 10, day + 55, none] and schedule.trips() == 4
}

test "a schedule that was saved before there were periods has one, with the same trips" (
  saved: ScheduleV1,
) {
  schedule = Schedule.upgrade(saved)
  [period] = schedule.periods[..] else panic("it has one period")
  expect (period.start, period.end % day) == (saved.hours.from, saved.hours.until)
  expect (period.headway, schedule.shift) == (saved.headway, saved.shift)
}
