// When a route's buses leave its first stop.
import server/store
import ./period { Period, Periods }
import ./seconds { day, Headway, Hours, SecondOfDay }

// Every period is put back by the same `shift`, and each starts afresh.
pub data Schedule { periods: Periods, shift: SecondOfDay }
  where every period in periods { shift < period.shift_limit() }

// One of a day's trips. Both the periods and each period's trips count from 0.
pub data TripId { period: Int, index: Int }

pub spec fn Schedule.runs(self, trip: TripId) -> Bool {
  0 <= trip.period < @periods.size and @periods[trip.period].runs(@shift, trip.index)
}

pub fn Schedule.departure(self, trip: TripId) -> Int {
  require 0 <= trip.period < @periods.size

  period = @periods[trip.period]
  period.start + @shift + trip.index * period.headway
}

pub fn Schedule.last_trip_of(self, period: Int) -> TripId {
  require 0 <= period < @periods.size

  TripId { period, index: @periods[period].trips(@shift) - 1 }
}

// How many trips there are in the periods before this one.
pub spec fn Schedule.trips_before(self, period: Int) -> Int {
  require 0 <= period <= @periods.size
  claim 0 <= result <= period * day

  if period == 0 {
    0
  } else {
    @trips_before(period - 1) + @periods[period - 1].trips(@shift)
  }
}

pub fn Schedule.trips(self) -> Int {
  claim result == @trips_before(@periods.size)

  @periods.sum(period => period.trips(@shift))
}

// Trips are numbered from 0 through all of the periods. Returns none after the last.
pub fn Schedule.trip(self, number: Size) -> TripId? {
  claim if result is some(trip) {
    @runs(trip) and number == @trips_before(trip.period) + trip.index
  }

  claim if result is none { number >= @trips_before(@periods.size) }

  var index: Int = number
  for at, period in @periods {
    if index < period.trips(@shift) { return TripId { period: at, index } }
    index -= period.trips(@shift)
  }

  none
}

pub Schedule is store.Row {
  version = 2
  fn upgrade(take old: ScheduleV1) -> Schedule {
    start = old.hours.from
    period = Period { start, end: start + old.hours.length(), headway: old.headway }
    Schedule { periods: [period], shift: old.shift }
  }
}

// A schedule as it was saved before routes had periods.
data ScheduleV1 { hours: Hours, headway: Headway, shift: SecondOfDay }
  where shift < headway and shift < hours.length()

pub ScheduleV1 is store.Row
