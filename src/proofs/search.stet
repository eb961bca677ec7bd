// Lemmas that tie the search's sets of seconds to collisions between patterns.
part of search

proof fn meets_is_exact(mine: Pattern, other: Pattern) {
  claim mine.avoids(other) == every trip in 0..mine.trips {
    every other_trip in 0..other.trips {
      not meets(mine.first_arrival + trip * mine.headway, mine.dwell, other, other_trip)
    }
  }

  prove every it: Collision {
    if it.is_between(mine, other) {
      meets(mine.first_arrival + it.trip * mine.headway, mine.dwell, other, it.other_trip)
    }
  }

  prove every trip in 0..mine.trips {
    every other_trip in 0..other.trips {
      if meets(mine.first_arrival + trip * mine.headway, mine.dwell, other, other_trip) {
        not mine.avoids(other)
      }
    }
  } by {
    a_meeting_collides(mine, trip, other, other_trip)
  }
}

proof fn a_meeting_collides(mine: Pattern, trip: Int, other: Pattern, other_trip: Int) {
  require 0 <= trip < mine.trips, 0 <= other_trip < other.trips
  require meets(mine.first_arrival + trip * mine.headway, mine.dwell, other, other_trip)
  claim not mine.avoids(other)

  arrival = mine.first_arrival + trip * mine.headway
  other_arrival = other.first_arrival + other_trip * other.headway
  other_day = (arrival + mine.dwell - 1 - other_arrival).floor_div(day)
  second = max(arrival, other_arrival + other_day * day)
  prove Collision { second, trip, other_day, other_trip }.is_between(mine, other)
}

proof fn admits_is_exact(bay: BayChoice, schedule: Schedule, timing: Timing, bookings: [Booking]) {
  require every departure: Int {
    bay.blocked.holds(departure) == is_blocked(departure, schedule.hours, timing, bookings)
  }

  claim bay.admits(schedule.headway, schedule.shift)
    == every booking in bookings { schedule.pattern(timing).avoids(booking.pattern) }

  mine = schedule.pattern(timing)
  prove every booking in bookings {
    mine.avoids(booking.pattern) == every trip in 0..mine.trips {
      every other_trip in 0..booking.pattern.trips {
        not meets(mine.first_arrival + trip * mine.headway, mine.dwell, booking.pattern, other_trip)
      }
    }
  } by {
    meets_is_exact(mine, booking.pattern)
  }

  prove every trip in 0..day {
    bay.blocked.holds(schedule.shift + trip * schedule.headway)
      == (trip < mine.trips and any booking in bookings {
        any other_trip in 0..booking.pattern.trips {
          meets(mine.first_arrival + trip * mine.headway, mine.dwell, booking.pattern, other_trip)
        }
      })
  }
}
