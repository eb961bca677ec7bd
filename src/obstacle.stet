// Explains why a route can't run as it was asked for.
import ./corridor { Name, Stop }
import ./pattern { Collision, Pattern }
import ./schedule { Schedule }
import ./traffic { Booking, Traffic }

// `other` is the route that's in the way, which may be the new route itself.
pub data Obstacle { station: Name, bay: Name, collision: Collision, other: Booking }

// Whether it's a collision at this stop, with a bus that's booked or another of the new route's.
pub spec fn Obstacle.is_real(
  self,
  name: Str,
  stop: Stop,
  schedule: Schedule,
  traffic: Traffic,
) -> Bool {
  pattern = Pattern(schedule, stop.timing)
  is_own = @other.route == name and @other.pattern == pattern
  @station == stop.station
    and @collision.is_between(pattern, @other.pattern)
    and (traffic.at(@station, @bay).has(@other) or is_own and @collision.has_two_buses())
}

spec fn happens(collision: Collision, pattern: Pattern, bookings: [Booking]) -> Bool {
  collision.is_between(pattern, pattern) and collision.has_two_buses()
    or any other in bookings { collision.is_between(pattern, other.pattern) }
}

// Whether buses on this schedule would have met another in this bay by the end of that second.
pub spec fn collides_by(
  second: Int,
  stop: Stop,
  bay: Name,
  schedule: Schedule,
  traffic: Traffic,
) -> Bool {
  any collision: Collision {
    collision.second <= second
      and happens(collision, Pattern(schedule, stop.timing), traffic.at(stop.station, bay))
  }
}

pub spec fn is_unavoidable_by(
  second: Int,
  stop: Stop,
  schedule: Schedule,
  traffic: Traffic,
) -> Bool {
  every bay in stop.bays { collides_by(second, stop, bay, schedule, traffic) }
}

// Whether it's real, every choice of bays has had a collision by then, and some choice has had none
// before.
pub spec fn Obstacle.is_first(
  self,
  name: Str,
  stops: [Stop],
  schedule: Schedule,
  traffic: Traffic,
) -> Bool {
  second = @collision.second
  is_unavoidable = any stop in stops {
    @is_real(name, stop, schedule, traffic)
      and stop.bays.has(@bay)
      and is_unavoidable_by(second, stop, schedule, traffic)
  }

  is_unavoidable
    and every stop in stops { not is_unavoidable_by(second - 1, stop, schedule, traffic) }
}

// Returns the first collision that no choice of bays avoids, or none if this schedule fits.
pub fn first_obstacle(name: Str, stops: [Stop], schedule: Schedule, traffic: Traffic) -> Obstacle? {
  claim never panics
  claim (result is none) == traffic.has_room(stops, schedule)
  claim if result is some(found) { found.is_first(name, stops, schedule, traffic) }

  stops.filter_map(stop => at_stop(name, stop, schedule, traffic)).min_by(it => it.collision.second)
}

// A route keeps one bay all day, so it does best in the one whose first collision comes last.
fn at_stop(name: Str, stop: Stop, schedule: Schedule, traffic: Traffic) -> Obstacle? {
  claim never panics
  claim (result is none) == any bay in stop.bays { traffic.has_room_in(stop, bay, schedule) }
  claim if result is some(found) {
    found.is_real(name, stop, schedule, traffic)
      and stop.bays.has(found.bay)
      and is_unavoidable_by(found.collision.second, stop, schedule, traffic)
      and not is_unavoidable_by(found.collision.second - 1, stop, schedule, traffic)
  }

  var obstacles = List<Obstacle>()
  for bay in stop.bays {
    obstacles.push(try in_bay(name, stop, bay, schedule, traffic))
  }

  obstacles.max_by(it => it.collision.second)
}

fn in_bay(name: Str, stop: Stop, bay: Name, schedule: Schedule, traffic: Traffic) -> Obstacle? {
  claim never panics
  claim (result is none) == traffic.has_room_in(stop, bay, schedule)
  claim if result is some(found) {
    found.is_real(name, stop, schedule, traffic)
      and found.bay == bay
      and collides_by(found.collision.second, stop, bay, schedule, traffic)
      and not collides_by(found.collision.second - 1, stop, bay, schedule, traffic)
  }

  station = stop.station
  own = Booking { route: name, pattern: Pattern(schedule, stop.timing) }
  var obstacles = List<Obstacle>()
  if own.pattern.first_collision_with_itself() is some(collision) {
    obstacles.push(Obstacle { station, bay, collision, other: own })
  }

  bookings = traffic.at(station, bay)
  for at, other in bookings {
    invariant every found in obstacles {
      found.bay == bay and found.is_real(name, stop, schedule, traffic)
    }

    invariant every collision: Collision {
      if happens(collision, own.pattern, bookings[..at]) {
        any found in obstacles { found.collision.second <= collision.second }
      }
    }

    collision = own.pattern.first_collision(other.pattern) else continue
    obstacles.push(Obstacle { station, bay, collision, other })
  }

  obstacles.min_by(it => it.collision.second)
}
