// How routes and refusals are shown to clients.
import json { Json }
import ./pattern { day }
import ./planning { Refusal }
import ./route { Call, Route }

// Writes a second of a service day as an airline would, so "00:05:00+1" is just after the midnight
// that ends that day.
pub fn clock_time(second: Int) -> Text {
  (days, rest) = (second.floor_div(day), second.floor_mod(day))
  time = "{(rest / 3_600).zero_pad(2)}:{(rest / 60 % 60).zero_pad(2)}:{(rest % 60).zero_pad(2)}"
  if days == 0 { time } else if days > 0 { "{time}+{days}" } else { "{time}{days}" }
}

pub data Timetable is Json {
  name: Text,
  corridor: Text,
  from: Text,
  until: Text,
  headway_seconds: Int,
  shift_seconds: Int,
  trip_count: Int,
  stops: List<TimetableStop>,
}

// When the day's first and last buses are in the bay. The others come between, a headway apart.
pub data TimetableStop { station: Text, bay: Text, first: Stay, last: Stay }

pub data Stay { arrives: Text, departs: Text }

pub fn Timetable.new(name: Str, route: Route) -> Timetable {
  schedule = route.schedule
  Timetable {
    name,
    corridor: route.corridor,
    from: clock_time(schedule.hours.from),
    until: clock_time(schedule.hours.until),
    headway_seconds: schedule.headway,
    shift_seconds: schedule.shift,
    trip_count: schedule.trips(),
    stops: route.calls.map(call => TimetableStop {
      station: call.station,
      bay: call.bay,
      first: stay(route, call, 0),
      last: stay(route, call, schedule.trips() - 1),
    }),
  }
}

// The day's first trip is number 0.
pub data Trip is Json { number: Int, stops: List<TripStop> }
pub data TripStop { station: Text, bay: Text, arrives: Text, departs: Text }

pub fn Trip.new(route: Route, number: Int) -> Trip {
  stops = route.calls.map(call => {
    Stay { arrives, departs } = stay(route, call, number)
    TripStop { station: call.station, bay: call.bay, arrives, departs }
  })

  Trip { number, stops }
}

fn stay(route: Route, call: Call, trip: Int) -> Stay {
  arrival = route.schedule.departure(trip) + call.timing.arrives_after
  Stay { arrives: clock_time(arrival), departs: clock_time(arrival + call.timing.dwell) }
}

// It begins with the same two fields as every other error.
pub data NoRoom {
  error: Text = "no_room",
  message: Text = "No shift and choice of bays keeps this route clear of every other bus.",
  collision: FirstCollision,
  nearby: Timetable?,
}

pub NoRoom is Json { writes_null = true }

// Each trip is named by when it leaves its first stop. All of the times count from the new route's
// service day.
pub data FirstCollision {
  station: Text,
  bay: Text,
  at: Text,
  trip: Text,
  other_route: Text,
  other_trip: Text,
}

pub fn NoRoom.new(name: Str, refusal: Refusal) -> NoRoom {
  obstacle = refusal.obstacle
  (collision, other) = (obstacle.collision, obstacle.other)
  NoRoom {
    collision: FirstCollision {
      station: obstacle.station,
      bay: obstacle.bay,
      at: clock_time(collision.second),
      trip: clock_time(refusal.schedule.departure(collision.trip)),
      other_route: other.route,
      other_trip: clock_time(
        collision.other_day * day + other.schedule.departure(collision.other_trip)
      ),
    },
    nearby: refusal.nearby.map(route => Timetable(name, route)),
  }
}
