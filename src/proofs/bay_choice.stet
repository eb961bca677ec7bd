// What a bay's sets of seconds mean, and the lemmas that tie them to collisions.
part of bay_choice

// Whether a bus that arrives then would meet the one on this trip, of any day's service.
spec fn meets(arrival: Int, dwell: Int, other: Series, trip: Int) -> Bool {
  other_arrival = other.first_arrival + trip * other.headway
  (arrival + dwell - 1 - other_arrival).floor_mod(day) < dwell + other.dwell - 1
}

spec fn misses(blocked: SecondSet, headway: Headway, shift: Int) -> Bool {
  every trip in 0..day { not blocked.holds(shift + trip * headway) }
}

spec fn meets_any(arrival: Int, dwell: Int, other: Series) -> Bool {
  any trip in 0..other.trips { meets(arrival, dwell, other, trip) }
}

spec fn meets_booked(arrival: Int, dwell: Int, bookings: [Booking]) -> Bool {
  any booking in bookings {
    any period in 0..booking.pattern.schedule.periods.size {
      meets_any(arrival, dwell, booking.pattern.series(period))
    }
  }
}

// Whether the set has just those of the `length` departures from `start` that would meet a bus.
spec fn is_blocked_in(
  set: SecondSet,
  start: Int,
  length: Int,
  timing: Timing,
  bookings: [Booking],
) -> Bool {
  every departure: Int {
    set.holds(departure)
      == (0 <= departure < length
        and meets_booked(start + departure + timing.arrives_after, timing.dwell, bookings))
  }
}

spec fn is_within(set: SecondSet, length: Int) -> Bool {
  every departure: Int { departure < length or not set.holds(departure) }
}

spec fn bars(period: Period, blocked: SecondSet, shift: Int) -> Bool {
  shift < period.headway and not misses(blocked, period.headway, shift)
}

proof fn meets_is_exact(mine: Series, other: Series) {
  claim mine.avoids(other) == every trip in 0..mine.trips {
    not meets_any(mine.first_arrival + trip * mine.headway, mine.dwell, other)
  }

  prove every it: Overlap {
    if it.is_between(mine, other) {
      meets(mine.first_arrival + it.trip * mine.headway, mine.dwell, other, it.other_trip)
    }
  }

  prove every trip in 0..mine.trips {
    every other_trip in 0..other.trips {
      if meets(mine.first_arrival + trip * mine.headway, mine.dwell, other, other_trip) {
        not mine.avoids(other)
      }
    }
  } by {
    a_meeting_overlaps(mine, trip, other, other_trip)
  }
}

proof fn a_meeting_overlaps(mine: Series, trip: Int, other: Series, other_trip: Int) {
  require 0 <= trip < mine.trips, 0 <= other_trip < other.trips
  require meets(mine.first_arrival + trip * mine.headway, mine.dwell, other, other_trip)
  claim not mine.avoids(other)

  arrival = mine.first_arrival + trip * mine.headway
  other_arrival = other.first_arrival + other_trip * other.headway
  other_day = (arrival + mine.dwell - 1 - other_arrival).floor_div(day)
  second = max(arrival, other_arrival + other_day * day)
  prove Overlap { second, trip, other_day, other_trip }.is_between(mine, other)
}

spec fn avoids_booked(mine: Series, bookings: [Booking]) -> Bool {
  every booking in bookings {
    every period in 0..booking.pattern.schedule.periods.size {
      mine.avoids(booking.pattern.series(period))
    }
  }
}

proof fn meets_booked_is_exact(mine: Series, bookings: [Booking]) {
  claim avoids_booked(mine, bookings) == every trip in 0..mine.trips {
    not meets_booked(mine.first_arrival + trip * mine.headway, mine.dwell, bookings)
  }

  prove every booking in bookings {
    every period in 0..booking.pattern.schedule.periods.size {
      mine.avoids(booking.pattern.series(period)) == every trip in 0..mine.trips {
        not meets_any(
          mine.first_arrival + trip * mine.headway,
          mine.dwell,
          booking.pattern.series(period),
        )
      }
    }
  } by {
    meets_is_exact(mine, booking.pattern.series(period))
  }
}

proof fn misses_is_exact(blocked: SecondSet, pattern: Pattern, at: Int, bookings: [Booking]) {
  require 0 <= at < pattern.schedule.periods.size
  require is_blocked_in(
    blocked,
    pattern.schedule.periods[at].start,
    pattern.schedule.periods[at].length(),
    pattern.timing,
    bookings,
  )
  claim misses(blocked, pattern.schedule.periods[at].headway, pattern.schedule.shift)
    == avoids_booked(pattern.series(at), bookings)

  mine = pattern.series(at)
  meets_booked_is_exact(mine, bookings)
}

proof fn misses_all_is_exact(blocked: [SecondSet], mine: Pattern, bookings: [Booking]) {
  require blocked.size == mine.schedule.periods.size
  require every i, period in mine.schedule.periods {
    is_blocked_in(blocked[i], period.start, period.length(), mine.timing, bookings)
  }

  claim (every booking in bookings { mine.avoids(booking.pattern) })
    == every i, period in mine.schedule.periods {
      misses(blocked[i], period.headway, mine.schedule.shift)
    }

  prove every i, period in mine.schedule.periods {
    misses(blocked[i], period.headway, mine.schedule.shift)
      == avoids_booked(mine.series(i), bookings)
  } by {
    misses_is_exact(blocked[i], mine, i, bookings)
  }

  prove every booking in bookings {
    mine.avoids(booking.pattern) == every i in 0..mine.schedule.periods.size {
      every j in 0..booking.pattern.schedule.periods.size {
        mine.series(i).avoids(booking.pattern.series(j))
      }
    }
  } by {
    pattern.patterns_meet_where_series_do(mine, booking.pattern)
  }
}
