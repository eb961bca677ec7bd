// A route as it's booked, and the check that it shares no bay with another bus.
import ./corridor { Corridor, Name, Timing }
import ./pattern { Collision, Pattern }
import ./schedule { Schedule, TripId }
import ./seconds { day }

// Every trip of a route makes the same calls, so it uses one bay at a station all day.
pub data Call { station: Name, bay: Name, timing: Timing }

pub data Route { planner: Text, corridor: Name, schedule: Schedule, calls: List<Call> }
  where every i in 0..calls.size {
    every j in 0..i { calls[i].station != calls[j].station }
  }

pub spec fn Route.stations(self) -> [Name] { @calls.map(call => call.station) }

pub fn Route.uses_bay(self, station: Name, bay: Name) -> Bool {
  @calls.any(call => call.station == station and call.bay == bay)
}

// Whether the route uses the corridor's bays, running times and stopping times.
pub spec fn Route.keeps_to(self, corridor: Corridor) -> Bool {
  corridor.has_in_order(@stations()) and every i, call in @calls {
    corridor.bays_at(call.station).has(call.bay)
      and corridor.has_timing(@stations(), i, call.timing)
  }
}

pub fn Route.follows(self, corridor: Corridor) -> Bool {
  claim result == @keeps_to(corridor)

  stops = corridor.stops(@calls.map(call => call.station)) catch _ { return false }
  every i, call in @calls {
    stops[i].bays.has(call.bay) and stops[i].timing == call.timing
  }
}

// One trip of one day's service. Day 0 is any day that you like, and the others count from it.
pub spec data Bus { service_day: Int, trip: TripId }

// Whether this bus of the route is making the call during that second, counted from day 0.
pub spec fn Route.is_at(self, call: Call, bus: Bus, second: Int) -> Bool {
  if not @schedule.runs(bus.trip) { return false }
  period = @schedule.periods[bus.trip.period]
  start = bus.service_day * day + period.start + @schedule.shift
  arrival = start + bus.trip.index * period.headway + call.timing.arrives_after
  arrival <= second < arrival + call.timing.dwell
}

// What must never happen: two buses in one bay in the same second.
pub spec data Meeting { call: Call, bus: Bus, other_call: Call, other_bus: Bus, second: Int }

pub spec fn Meeting.happens(self, route: Route, other: Route) -> Bool {
  route.calls.has(@call)
    and other.calls.has(@other_call)
    and @call.station == @other_call.station
    and @call.bay == @other_call.bay
    and route.is_at(@call, @bus, @second)
    and other.is_at(@other_call, @other_bus, @second)
}

pub spec fn Route.avoids(self, other: Route) -> Bool {
  every meeting: Meeting { not meeting.happens(self, other) }
}

pub spec fn Route.avoids_itself(self) -> Bool {
  every meeting: Meeting {
    meeting.bus == meeting.other_bus or not meeting.happens(self, self)
  }
}

pub fn Route.is_clear_of(self, other: Route) -> Bool {
  claim result == @avoids(other)
  claim if result {
    every meeting: Meeting { not meeting.happens(other, self) }
  }

  for call in @calls {
    if not @is_clear_at(call, other) { return false }
  }

  prove every meeting: Meeting { not meeting.happens(other, self) } by {
    prove not meeting.swapped().happens(self, other)
  }

  true
}

fn Route.is_clear_at(self, call: Call, other: Route) -> Bool {
  proved require @calls.has(call)
  claim result
    == every meeting: Meeting { not (meeting.happens(self, other) and meeting.call == call) }

  other_call = other.calls.first_where(it => it.station == call.station) else return true
  if other_call.bay != call.bay { return true }

  (mine, theirs) = (Pattern(@schedule, call.timing), Pattern(other.schedule, other_call.timing))
  if mine.first_collision(theirs) is some(found) {
    prove meeting_of(found, call, other_call).happens(self, other)
    return false
  }

  prove every meeting: Meeting {
    if meeting.happens(self, other) and meeting.call == call { false }
  } by {
    prove collision_of(meeting).is_between(mine, theirs)
  }

  true
}

pub fn Route.is_clear_of_itself(self) -> Bool {
  claim result == @avoids_itself()

  for call in @calls {
    mine = Pattern(@schedule, call.timing)
    if mine.first_collision_with_itself() is some(found) {
      prove meeting_of(found, call, call).happens(self, self)
      return false
    }
  }

  true
}

// The search reasons about patterns in single bays, and these two lemmas show that's enough.
pub proof fn routes_meet_where_patterns_do(route: Route, other: Route) {
  claim route.avoids(other) == every call in route.calls {
    every other_call in other.calls {
      if call.station == other_call.station and call.bay == other_call.bay {
        Pattern(route.schedule, call.timing).avoids(Pattern(other.schedule, other_call.timing))
      }
    }
  }

  prove every it: Meeting {
    if it.happens(route, other) {
      collision_of(it).is_between(
        Pattern(route.schedule, it.call.timing),
        Pattern(other.schedule, it.other_call.timing),
      )
    }
  }

  prove every call in route.calls {
    every other_call in other.calls {
      every it: Collision {
        if call.station == other_call.station
            and call.bay == other_call.bay
            and it.is_between(
              Pattern(route.schedule, call.timing),
              Pattern(other.schedule, other_call.timing),
            ) {
          meeting_of(it, call, other_call).happens(route, other)
        }
      }
    }
  }
}

pub proof fn a_route_meets_itself_where_a_pattern_does(route: Route) {
  claim route.avoids_itself()
    == every call in route.calls { Pattern(route.schedule, call.timing).avoids_itself() }

  prove every it: Meeting {
    if it.happens(route, route) and it.bus != it.other_bus {
      not Pattern(route.schedule, it.call.timing).avoids_itself()
    }
  } by {
    prove collision_of(it)
      .is_between(Pattern(route.schedule, it.call.timing), Pattern(route.schedule, it.call.timing))
  }

  prove every call in route.calls {
    every it: Collision {
      if it.has_two_buses()
          and it.is_between(
            Pattern(route.schedule, call.timing),
            Pattern(route.schedule, call.timing),
          ) {
        not route.avoids_itself()
      }
    }
  } by {
    prove meeting_of(it, call, call).happens(route, route)
  }
}

spec fn Meeting.swapped(self) -> Meeting {
  Meeting {
    call: @other_call,
    bus: @other_bus,
    other_call: @call,
    other_bus: @bus,
    second: @second,
  }
}

spec fn meeting_of(collision: Collision, call: Call, other_call: Call) -> Meeting {
  Meeting {
    call,
    bus: Bus { service_day: 0, trip: collision.trip },
    other_call,
    other_bus: Bus { service_day: collision.other_day, trip: collision.other_trip },
    second: collision.second,
  }
}

// Every day is alike, so a meeting on any day has its twin in today's service.
spec fn collision_of(meeting: Meeting) -> Collision {
  require -1_000 <= meeting.other_bus.service_day - meeting.bus.service_day <= 1_000,
    -day <= meeting.second - meeting.bus.service_day * day <= 1_000 * day

  Collision {
    second: meeting.second - meeting.bus.service_day * day,
    trip: meeting.bus.trip,
    other_day: meeting.other_bus.service_day - meeting.bus.service_day,
    other_trip: meeting.other_bus.trip,
  }
}
