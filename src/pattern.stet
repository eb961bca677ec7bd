// How one route uses one bay, and when two such patterns collide. Times are in seconds from the
// midnight that begins a service day, so those of a trip that runs past midnight are over `day`.
import ./corridor { Timing }
import ./schedule { Schedule }
import ./series { Series }

pub const day = 86_400

pub type Headway = Int where 1 <= it <= day

// Every day, each of the schedule's buses holds the bay at this point in its trip.
pub data Pattern { schedule: Schedule, timing: Timing }

pub fn Pattern.series(self) -> Series {
  Series {
    first_arrival: @schedule.departure(0) + @timing.arrives_after,
    headway: @schedule.headway,
    trips: @schedule.trips(),
    dwell: @timing.dwell,
  }
}

// Whether the bus on this trip is in the bay during this second. `service_day` is 0 for today's
// service, -1 for yesterday's, and so on.
pub spec fn Pattern.occupies(self, service_day: Int, trip: Int, second: Int) -> Bool {
  @series().occupies(service_day, trip, second)
}

// A second in which the bus on one of today's trips shares its bay with another.
pub data Collision { second: Int, trip: Int, other_day: Int, other_trip: Int }

pub spec fn Collision.is_between(self, mine: Pattern, other: Pattern) -> Bool {
  mine.occupies(0, @trip, @second) and other.occupies(@other_day, @other_trip, @second)
}

pub spec fn Pattern.avoids(self, other: Pattern) -> Bool {
  every possible: Collision { not possible.is_between(self, other) }
}

pub spec fn Pattern.avoids_itself(self) -> Bool {
  every possible: Collision {
    not (possible.is_between(self, self) and possible.has_two_buses())
  }
}

// Returns the first collision of today's buses with the other pattern's, whichever day's those are.
pub fn Pattern.first_collision(self, other: Pattern) -> Collision? {
  claim if result is some(found) { found.is_between(self, other) }
  claim every possible: Collision {
    if possible.is_between(self, other) {
      result is some(found) and found.second <= possible.second
    }
  }

  series.Overlap { second, trip, other_day, other_trip } =
    try @series().first_overlap(other.series())
  Collision { second, trip, other_day, other_trip }
}

// Returns the first collision of one of today's buses with another of the same pattern.
pub fn Pattern.first_collision_with_itself(self) -> Collision? {
  claim if result is some(found) { found.is_between(self, self) and found.has_two_buses() }
  claim every possible: Collision {
    if possible.is_between(self, self) and possible.has_two_buses() {
      result is some(found) and found.second <= possible.second
    }
  }

  buses = @series()
  if buses.end() - day > buses.first_arrival {
    Collision { second: buses.first_arrival, trip: 0, other_day: -1, other_trip: buses.trips - 1 }
  } else if buses.trips > 1 and buses.dwell > buses.headway {
    Collision { second: buses.first_arrival + buses.headway, trip: 1, other_day: 0, other_trip: 0 }
  } else {
    none
  }
}

pub spec fn Collision.has_two_buses(self) -> Bool { @other_day != 0 or @other_trip != @trip }
