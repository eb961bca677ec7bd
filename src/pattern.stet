// How one route uses one bay, and when two such patterns collide. Times are in seconds from the
// midnight that begins a service day, so those of a trip that runs past midnight are over `day`.
part proofs/pattern

import ./corridor { DwellSeconds, Timing }
import ./period { Periods }
import ./schedule { Schedule, TripId }
import ./seconds { day }
import ./series { Overlap, Series }

// Every day, each of the schedule's buses holds the bay at this point in its trip.
pub data Pattern { schedule: Schedule, timing: Timing }

pub fn Pattern.new(schedule: Schedule, timing: Timing) -> Pattern { Pattern { schedule, timing } }

// The buses of one of its periods.
pub fn Pattern.series(self, at: Int) -> Series {
  require 0 <= at < @schedule.periods.size

  period = @schedule.periods[at]
  Series {
    first_arrival: period.start + @schedule.shift + @timing.arrives_after,
    headway: period.headway,
    trips: period.trips(@schedule.shift),
    dwell: @timing.dwell,
  }
}

// Whether the bus on this trip is in the bay during this second. `service_day` is 0 for today's
// service, -1 for yesterday's, and so on.
pub spec fn Pattern.occupies(self, service_day: Int, trip: TripId, second: Int) -> Bool {
  0 <= trip.period < @schedule.periods.size
    and @series(trip.period).occupies(service_day, trip.index, second)
}

// A second in which the bus on one of today's trips shares its bay with another.
pub data Collision { second: Int, trip: TripId, other_day: Int, other_trip: TripId }

pub spec fn Collision.is_between(self, mine: Pattern, other: Pattern) -> Bool {
  mine.occupies(0, @trip, @second) and other.occupies(@other_day, @other_trip, @second)
}

pub spec fn Pattern.avoids(self, other: Pattern) -> Bool {
  every possible: Collision { not possible.is_between(self, other) }
}

pub spec fn Pattern.avoids_itself(self) -> Bool {
  every possible: Collision {
    not (possible.is_between(self, self) and possible.has_two_buses())
  }
}

// Returns the first collision of today's buses with the other pattern's, whichever day's those are.
pub fn Pattern.first_collision(self, other: Pattern) -> Collision? {
  claim if result is some(found) { found.is_between(self, other) }
  claim every possible: Collision {
    if possible.is_between(self, other) {
      result is some(found) and found.second <= possible.second
    }
  }

  var first: Collision? = none
  for period in 0..@schedule.periods.size {
    mine = @series(period)
    for other_period in 0..other.schedule.periods.size {
      invariant every possible: Collision {
        if (possible.trip.period < period
              or possible.trip.period == period and possible.other_trip.period < other_period)
            and possible.is_between(self, other) {
          first is some(found) and found.second <= possible.second
        }
      }

      prove every possible: Collision {
        if possible.trip.period == period
            and possible.other_trip.period == other_period
            and possible.is_between(self, other) {
          possible.overlap().is_between(mine, other.series(other_period))
        }
      }

      found = mine.first_overlap(other.series(other_period)) else continue
      if first is some(best) and best.second <= found.second { continue }
      first = Collision {
        second: found.second,
        trip: TripId { period, index: found.trip },
        other_day: found.other_day,
        other_trip: TripId { period: other_period, index: found.other_trip },
      }
    }
  }

  first
}

// Returns the first collision of one of today's buses with another of the same pattern.
pub fn Pattern.first_collision_with_itself(self) -> Collision? {
  claim if result is some(found) { found.is_between(self, self) and found.has_two_buses() }
  claim every possible: Collision {
    if possible.is_between(self, self) and possible.has_two_buses() {
      result is some(found) and found.second <= possible.second
    }
  }

  claim never panics
  claim (result is none) == @is_spaced()

  // If any two buses meet, then so do two in a row.
  proof collisions_are_crowding(self)
  count = @schedule.periods.size
  for period in 0..count {
    invariant every done in 0..period { @starts_clear(done) and @keeps_apart(done) }

    (buses, trip) = (@series(period), TripId { period, index: 0 })
    (other_day, previous) = if period == 0 { (-1, count - 1) } else { (0, period - 1) }
    if other_day * day + @series(previous).end() > buses.first_arrival {
      other_trip = @schedule.last_trip_of(previous)
      return Collision { second: buses.first_arrival, trip, other_day, other_trip }
    }

    if buses.trips > 1 and buses.dwell > buses.headway {
      return Collision {
        second: buses.first_arrival + buses.headway,
        trip: TripId { period, index: 1 },
        other_day: 0,
        other_trip: trip,
      }
    }
  }

  none
}

// Returns the smallest shift that keeps these periods' own buses apart, at a stop of this length.
// A shift moves them all alike, so it only helps by costing a period its last trip.
pub fn least_shift(periods: Periods, dwell: DwellSeconds) -> Int {
  claim never panics
  claim result >= 0
  claim every pattern: Pattern {
    if pattern.schedule.periods == periods and pattern.timing.dwell == dwell {
      pattern.avoids_itself() == (pattern.schedule.shift >= result)
    }
  }

  var least = 0
  for at, period in periods {
    invariant every shift: Int {
      shift < 0
        or (shift >= least) == every done in 0..at {
          not periods[done].runs(shift, most_trips(periods, done, dwell))
        }
    }

    least = max(least, period.length() - most_trips(periods, at, dwell) * period.headway)
  }

  prove every pattern: Pattern {
    if pattern.schedule.periods == periods and pattern.timing.dwell == dwell {
      pattern.avoids_itself() == (pattern.schedule.shift >= least)
    }
  } by {
    few_trips_avoid_each_other(pattern)
  }

  least
}

// How many of this period's buses can use a bay in turn, and be gone before the next period's
// first.
fn most_trips(periods: Periods, at: Int, dwell: DwellSeconds) -> Int {
  require 0 <= at < periods.size

  next_start = if at + 1 < periods.size { periods[at + 1].start } else { periods[0].start + day }
  (room, headway) = (next_start - periods[at].start, periods[at].headway)
  if room < dwell { 0 } else if headway < dwell { 1 } else { (room - dwell) / headway + 1 }
}

pub spec fn Collision.has_two_buses(self) -> Bool { @other_day != 0 or @other_trip != @trip }
