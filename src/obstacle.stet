// Explains why a route can't run as it was asked for.
import ./corridor { Name, Stop }
import ./pattern { Collision }
import ./schedule { Schedule }
import ./traffic { Booking, Traffic }

// `other` is the route that's in the way, which may be the new route itself.
pub data Obstacle { station: Name, bay: Name, collision: Collision, other: Booking }

// Returns the first collision that no choice of bays avoids, or none if this schedule fits.
pub fn first_obstacle(name: Str, stops: [Stop], schedule: Schedule, traffic: Traffic) -> Obstacle? {
  stops.filter_map(stop => at_stop(name, stop, schedule, traffic)).min_by(it => it.collision.second)
}

// A route keeps one bay all day, so it does best in the one whose first collision comes last.
fn at_stop(name: Str, stop: Stop, schedule: Schedule, traffic: Traffic) -> Obstacle? {
  own = Booking { route: name, schedule, pattern: schedule.pattern(stop.timing) }
  var obstacles = List<Obstacle>()
  for bay in stop.bays { obstacles.push(try in_bay(own, stop.station, bay, traffic)) }
  obstacles.max_by(it => it.collision.second)
}

fn in_bay(own: Booking, station: Name, bay: Name, traffic: Traffic) -> Obstacle? {
  var obstacles = List<Obstacle>()
  if own.pattern.first_collision_with_itself() is some(collision) {
    obstacles.push(Obstacle { station, bay, collision, other: own })
  }

  for other in traffic.at(station, bay) {
    collision = own.pattern.first_collision(other.pattern) else continue
    obstacles.push(Obstacle { station, bay, collision, other })
  }

  obstacles.min_by(it => it.collision.second)
}
