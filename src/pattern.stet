// How one route uses one bay, and when two such patterns collide. Times are in seconds from the
// midnight that begins a service day, so those of a trip that runs past midnight are over `day`.
import ./corridor { DwellSeconds, Timing }
import ./period { Periods }
import ./schedule { Schedule, TripId }
import ./series { Series }

pub const day = 86_400

pub type Headway = Int where 1 <= it <= day

// Every day, each of the schedule's buses holds the bay at this point in its trip.
pub data Pattern { schedule: Schedule, timing: Timing }

// The buses of one of its periods.
pub fn Pattern.series(self, at: Int) -> Series {
  require 0 <= at < @schedule.periods.size

  period = @schedule.periods[at]
  Series {
    first_arrival: period.start + @schedule.shift + @timing.arrives_after,
    headway: period.headway,
    trips: period.trips(@schedule.shift),
    dwell: @timing.dwell,
  }
}

// Whether the bus on this trip is in the bay during this second. `service_day` is 0 for today's
// service, -1 for yesterday's, and so on.
pub spec fn Pattern.occupies(self, service_day: Int, trip: TripId, second: Int) -> Bool {
  0 <= trip.period < @schedule.periods.size
    and @series(trip.period).occupies(service_day, trip.index, second)
}

// A second in which the bus on one of today's trips shares its bay with another.
pub data Collision { second: Int, trip: TripId, other_day: Int, other_trip: TripId }

pub spec fn Collision.is_between(self, mine: Pattern, other: Pattern) -> Bool {
  mine.occupies(0, @trip, @second) and other.occupies(@other_day, @other_trip, @second)
}

pub spec fn Pattern.avoids(self, other: Pattern) -> Bool {
  every possible: Collision { not possible.is_between(self, other) }
}

pub spec fn Pattern.avoids_itself(self) -> Bool {
  every possible: Collision {
    not (possible.is_between(self, self) and possible.has_two_buses())
  }
}

// Returns the first collision of today's buses with the other pattern's, whichever day's those are.
pub fn Pattern.first_collision(self, other: Pattern) -> Collision? {
  claim if result is some(found) { found.is_between(self, other) }
  claim every possible: Collision {
    if possible.is_between(self, other) {
      result is some(found) and found.second <= possible.second
    }
  }

  var first: Collision? = none
  for period in 0..@schedule.periods.size {
    mine = @series(period)
    for other_period in 0..other.schedule.periods.size {
      found = mine.first_overlap(other.series(other_period)) else continue
      if first is some(best) and best.second <= found.second { continue }
      first = Collision {
        second: found.second,
        trip: TripId { period, index: found.trip },
        other_day: found.other_day,
        other_trip: TripId { period: other_period, index: found.other_trip },
      }
    }
  }

  first
}

// Returns the first collision of one of today's buses with another of the same pattern.
pub fn Pattern.first_collision_with_itself(self) -> Collision? {
  claim if result is some(found) { found.is_between(self, self) and found.has_two_buses() }
  claim every possible: Collision {
    if possible.is_between(self, self) and possible.has_two_buses() {
      result is some(found) and found.second <= possible.second
    }
  }

  // If any two buses meet, then so do two in a row.
  count = @schedule.periods.size
  for period in 0..count {
    (buses, trip) = (@series(period), TripId { period, index: 0 })
    (other_day, previous) = if period == 0 { (-1, count - 1) } else { (0, period - 1) }
    if other_day * day + @series(previous).end() > buses.first_arrival {
      other_trip = @schedule.last_trip_of(previous)
      return Collision { second: buses.first_arrival, trip, other_day, other_trip }
    }

    if buses.trips > 1 and buses.dwell > buses.headway {
      return Collision {
        second: buses.first_arrival + buses.headway,
        trip: TripId { period, index: 1 },
        other_day: 0,
        other_trip: trip,
      }
    }
  }

  none
}

// Returns the smallest shift that keeps these periods' own buses apart, at a stop of this length.
// A shift moves them all alike, so it only helps by costing a period its last trip.
pub fn least_shift(periods: Periods, dwell: DwellSeconds) -> Int {
  claim result >= 0
  claim every pattern: Pattern {
    if pattern.schedule.periods == periods and pattern.timing.dwell == dwell {
      pattern.avoids_itself() == (pattern.schedule.shift >= result)
    }
  }

  var least = 0
  for at, period in periods {
    next_start = if at + 1 < periods.size { periods[at + 1].start } else { periods[0].start + day }
    least = max(
      least,
      period.length()
        - most_trips(period.headway, dwell, next_start - period.start) * period.headway,
    )
  }

  least
}

// How many buses can use a bay one after another, and all have left it within `room` seconds.
fn most_trips(headway: Headway, dwell: DwellSeconds, room: Int) -> Int {
  if room < dwell { 0 } else if headway < dwell { 1 } else { (room - dwell) / headway + 1 }
}

pub spec fn Collision.has_two_buses(self) -> Bool { @other_day != 0 or @other_trip != @trip }
