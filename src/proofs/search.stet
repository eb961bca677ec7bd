// What the search's sets of seconds mean, and the lemmas that tie them to collisions.
part of search

// Whether a bus that arrives then would meet the one on this trip, of any day's service.
spec fn meets(arrival: Int, dwell: Int, other: Series, trip: Int) -> Bool {
  other_arrival = other.first_arrival + trip * other.headway
  (arrival + dwell - 1 - other_arrival).floor_mod(day) < dwell + other.dwell - 1
}

spec fn is_blocked(departure: Int, hours: Hours, timing: Timing, bookings: [Booking]) -> Bool {
  arrival = hours.from + departure + timing.arrives_after
  0 <= departure < hours.length() and any booking in bookings {
    any trip in 0..booking.pattern.series(0).trips {
      meets(arrival, timing.dwell, booking.pattern.series(0), trip)
    }
  }
}

spec fn BayChoice.is_within(self, hours: Hours) -> Bool {
  every departure: Int { departure < hours.length() or not @blocked.holds(departure) }
}

spec fn BayChoice.admits(self, headway: Headway, shift: Int) -> Bool {
  every trip in 0..day { not @blocked.holds(shift + trip * headway) }
}

// The bay admits just the schedules whose buses meet no booked one there.
spec fn BayChoice.stands_for(self, stop: Stop, hours: Hours, traffic: Traffic) -> Bool {
  @is_within(hours) and every schedule: Schedule {
    if has_hours(schedule, hours) {
      @admits(schedule.periods[0].headway, schedule.shift)
        == traffic.is_free(stop.station, @name, schedule.pattern(stop.timing))
    }
  }
}

spec fn StopChoices.admits(self, headway: Headway, shift: Int) -> Bool {
  any bay in @bays { bay.admits(headway, shift) }
}

spec fn StopChoices.stands_for(self, stop: Stop, hours: Hours, traffic: Traffic) -> Bool {
  @station == stop.station
    and @timing == stop.timing
    and @bays.size == stop.bays.size
    and every i, bay in @bays {
      bay.name == stop.bays[i] and bay.stands_for(stop, hours, traffic)
    }
}

spec fn StopChoices.is_first_choice(self, call: Call, schedule: Schedule) -> Bool {
  call.station == @station
    and call.timing == @timing
    and @bays.find_where(bay => bay.admits(schedule.periods[0].headway, schedule.shift))
      is some(first)
    and call.bay == @bays[first].name
}

spec fn Search.admits(self, schedule: Schedule) -> Bool {
  every stop in @stops {
    stop.admits(schedule.periods[0].headway, schedule.shift)
      and schedule.pattern(stop.timing).avoids_itself()
  }
}

proof fn meets_is_exact(mine: Pattern, other: Pattern) {
  claim mine.avoids(other) == every trip in 0..mine.series(0).trips {
    every other_trip in 0..other.series(0).trips {
      not meets(
        mine.series(0).first_arrival + trip * mine.series(0).headway,
        mine.series(0).dwell,
        other.series(0),
        other_trip,
      )
    }
  }

  prove every it: Collision {
    if it.is_between(mine, other) {
      meets(
        mine.series(0).first_arrival + it.trip.index * mine.series(0).headway,
        mine.series(0).dwell,
        other.series(0),
        it.other_trip.index,
      )
    }
  }

  prove every trip in 0..mine.series(0).trips {
    every other_trip in 0..other.series(0).trips {
      if meets(
        mine.series(0).first_arrival + trip * mine.series(0).headway,
        mine.series(0).dwell,
        other.series(0),
        other_trip,
      ) {
        not mine.avoids(other)
      }
    }
  } by {
    a_meeting_collides(mine, trip, other, other_trip)
  }
}

proof fn a_meeting_collides(mine: Pattern, trip: Int, other: Pattern, other_trip: Int) {
  require 0 <= trip < mine.series(0).trips, 0 <= other_trip < other.series(0).trips
  require meets(
    mine.series(0).first_arrival + trip * mine.series(0).headway,
    mine.series(0).dwell,
    other.series(0),
    other_trip,
  )
  claim not mine.avoids(other)

  arrival = mine.series(0).first_arrival + trip * mine.series(0).headway
  other_arrival = other.series(0).first_arrival + other_trip * other.series(0).headway
  other_day = (arrival + mine.series(0).dwell - 1 - other_arrival).floor_div(day)
  second = max(arrival, other_arrival + other_day * day)
  prove series.Overlap { second, trip, other_day, other_trip }.is_between(
    mine.series(0),
    other.series(0),
  )
}

proof fn admits_is_exact(bay: BayChoice, schedule: Schedule, timing: Timing, bookings: [Booking]) {
  require every departure: Int {
    bay.blocked.holds(departure) == is_blocked(departure, hours_of(schedule), timing, bookings)
  }

  claim bay.admits(schedule.periods[0].headway, schedule.shift)
    == every booking in bookings { schedule.pattern(timing).avoids(booking.pattern) }

  mine = schedule.pattern(timing)
  prove every booking in bookings {
    mine.avoids(booking.pattern) == every trip in 0..mine.series(0).trips {
      every other_trip in 0..booking.pattern.series(0).trips {
        not meets(
          mine.series(0).first_arrival + trip * mine.series(0).headway,
          mine.series(0).dwell,
          booking.pattern.series(0),
          other_trip,
        )
      }
    }
  } by {
    meets_is_exact(mine, booking.pattern)
  }

  prove every trip in 0..day {
    bay.blocked.holds(schedule.shift + trip * schedule.periods[0].headway)
      == (trip < mine.series(0).trips and any booking in bookings {
        any other_trip in 0..booking.pattern.series(0).trips {
          meets(
            mine.series(0).first_arrival + trip * mine.series(0).headway,
            mine.series(0).dwell,
            booking.pattern.series(0),
            other_trip,
          )
        }
      })
  }
}

proof fn first_choice_is_exact(
  choices: StopChoices,
  stop: Stop,
  traffic: Traffic,
  call: Call,
  schedule: Schedule,
) {
  require choices.stands_for(stop, hours_of(schedule), traffic),
    choices.is_first_choice(call, schedule)
  require schedule.pattern(stop.timing).avoids_itself()
  claim traffic.is_first_choice(call, stop, schedule)
}
