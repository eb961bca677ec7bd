// How routes and refusals are shown to clients.
import json { Json }
import ./period { Period }
import ./planning { Refusal }
import ./route { Bus, Call, Route }
import ./schedule { Schedule, TripId }
import ./seconds { day }

// The second that a client would take this time to mean.
pub spec fn second_of(time: [u8]) -> Int? {
  if time.size < 8 or time[2] != ':' or time[5] != ':' { return none }
  hours = parsed_int(time[0..2]) else return none
  minutes = parsed_int(time[3..5]) else return none
  seconds = parsed_int(time[6..8]) else return none
  days = (if time.size == 8 { some(0) } else { parsed_int(time[8..]) }) else return none
  if not (0 <= hours < 24 and 0 <= minutes < 60 and 0 <= seconds < 60) { return none }
  ((days * 24 + hours) * 60 + minutes) * 60 + seconds
}

// Writes a second of a service day as an airline would, so "00:05:00+1" is just after the midnight
// that ends that day.
pub fn clock_time(second: Int) -> Text {
  claim second_of(result) == second

  (days, rest) = (second.floor_div(day), second.floor_mod(day))
  time = "{(rest / 3_600).zero_pad(2)}:{(rest / 60 % 60).zero_pad(2)}:{(rest % 60).zero_pad(2)}"
  if days == 0 { time } else if days > 0 { "{time}+{days}" } else { "{time}{days}" }
}

// `headway_seconds` is null if there are several periods.
pub data Timetable {
  name: Text,
  corridor: Text,
  from: Text,
  until: Text,
  headway_seconds: Int?,
  shift_seconds: Int,
  trip_count: Int,
  periods: List<TimetablePeriod>,
  stops: List<TimetableStop>,
}

pub Timetable is Json { writes_null = true }

// Its times don't say which day they're on, so that they can be sent back in a request.
pub data TimetablePeriod { from: Text, until: Text, headway_seconds: Int, trip_count: Int }

// When the day's first and last buses are in the bay.
pub data TimetableStop { station: Text, bay: Text, first: Stay, last: Stay }

pub data Stay { arrives: Text, departs: Text }

// Whether these times span just the seconds in which the clash check has that trip in the bay.
pub spec fn spans(arrives: Text, departs: Text, route: Route, call: Call, trip: TripId) -> Bool {
  second_of(arrives) is some(from)
    and second_of(departs) is some(until)
    and from < until
    and every second: Int {
      route.is_at(call, Bus { service_day: 0, trip }, second) == (from <= second < until)
    }
}

pub spec fn Timetable.shows(self, name: Str, route: Route) -> Bool {
  Schedule { periods, shift } = route.schedule
  last = periods.size - 1
  @name == name
    and @corridor == route.corridor
    and @periods.size == periods.size
    and every i, period in @periods { period.shows(periods[i], shift) }
    and @from == @periods[0].from
    and @until == @periods[last].until
    and (if last == 0 { @headway_seconds == periods[0].headway } else { @headway_seconds is none })
    and @shift_seconds == shift
    and @trip_count == @periods.sum(period => period.trip_count)
    and @stops.size == route.calls.size
    and every i, stop in @stops {
      stop.shows(route, route.calls[i], TripId {
        period: last,
        index: @periods[last].trip_count - 1,
      })
    }
}

pub spec fn TimetablePeriod.shows(self, period: Period, shift: Int) -> Bool {
  second_of(@from) == period.start % day
    and second_of(@until) == period.end % day
    and @headway_seconds == period.headway
    and 1 <= @trip_count <= day
    and every index: Int { period.runs(shift, index) == (0 <= index < @trip_count) }
}

pub spec fn TimetableStop.shows(self, route: Route, call: Call, last_trip: TripId) -> Bool {
  @station == call.station
    and @bay == call.bay
    and spans(@first.arrives, @first.departs, route, call, TripId { period: 0, index: 0 })
    and spans(@last.arrives, @last.departs, route, call, last_trip)
}

pub fn Timetable.new(name: Str, route: Route) -> Timetable {
  claim result.shows(name, route)

  schedule = route.schedule
  periods = schedule.periods.map(period => TimetablePeriod(period, schedule.shift))
  last = periods.size - 1
  Timetable {
    name,
    corridor: route.corridor,
    from: periods[0].from,
    until: periods[last].until,
    headway_seconds: if last == 0 { periods[0].headway_seconds } else { none },
    shift_seconds: schedule.shift,
    trip_count: schedule.trips(),
    periods,
    stops: route.calls.map(call => TimetableStop {
      station: call.station,
      bay: call.bay,
      first: stay(route, call, TripId { period: 0, index: 0 }),
      last: stay(route, call, schedule.last_trip_of(last)),
    }),
  }
}

fn TimetablePeriod.new(period: Period, shift: Int) -> TimetablePeriod {
  require 0 <= shift < period.length()
  claim result.shows(period, shift)

  TimetablePeriod {
    from: clock_time(period.start % day),
    until: clock_time(period.end % day),
    headway_seconds: period.headway,
    trip_count: period.trips(shift),
  }
}

// The day's first trip is number 0.
pub data Trip is Json { number: Int, stops: List<TripStop> }
pub data TripStop { station: Text, bay: Text, arrives: Text, departs: Text }

// Returns none after the day's last trip.
pub fn Trip.of(route: Route, number: Size) -> Trip? {
  claim (result is none) == (route.schedule.trip(number) is none)
  claim if result is some(shown) and route.schedule.trip(number) is some(trip) {
    shown.number == number
      and shown.stops.size == route.calls.size
      and every i, stop in shown.stops {
        stop.station == route.calls[i].station
          and stop.bay == route.calls[i].bay
          and spans(stop.arrives, stop.departs, route, route.calls[i], trip)
      }
  }

  trip = try route.schedule.trip(number)
  stops = route.calls.map(call => {
    Stay { arrives, departs } = stay(route, call, trip)
    TripStop { station: call.station, bay: call.bay, arrives, departs }
  })

  Trip { number, stops }
}

fn stay(route: Route, call: Call, trip: TripId) -> Stay {
  proved require route.schedule.runs(trip)
  claim spans(result.arrives, result.departs, route, call, trip)

  arrival = route.schedule.departure(trip) + call.timing.arrives_after
  Stay { arrives: clock_time(arrival), departs: clock_time(arrival + call.timing.dwell) }
}

// It begins with the same two fields as every other error.
pub data NoRoom {
  error: Text = "no_room",
  message: Text = "No shift and choice of bays keeps this route clear of every other bus.",
  collision: FirstCollision,
  nearby: Timetable?,
}

pub NoRoom is Json { writes_null = true }

// Each trip is named by when it leaves its first stop. All of the times count from the new route's
// service day.
pub data FirstCollision {
  station: Text,
  bay: Text,
  at: Text,
  trip: Text,
  other_route: Text,
  other_trip: Text,
}

// Whether this is when that bus leaves its first stop.
pub spec fn is_departure(time: Text, schedule: Schedule, service_day: Int, trip: TripId) -> Bool {
  schedule.periods.get(trip.period) is some(period)
    and second_of(time)
      == service_day * day + period.start + schedule.shift + trip.index * period.headway
}

pub spec fn FirstCollision.shows(self, refusal: Refusal) -> Bool {
  (collision, other) = (refusal.obstacle.collision, refusal.obstacle.other)
  @station == refusal.obstacle.station
    and @bay == refusal.obstacle.bay
    and second_of(@at) == collision.second
    and is_departure(@trip, refusal.schedule, 0, collision.trip)
    and @other_route == other.route
    and is_departure(@other_trip, other.pattern.schedule, collision.other_day, collision.other_trip)
}

pub fn NoRoom.new(name: Str, refusal: Refusal) -> NoRoom {
  claim result.collision.shows(refusal)
  claim if refusal.nearby is some(offer) {
    result.nearby is some(shown) and shown.shows(name, offer.route)
  } else {
    result.nearby is none
  }

  obstacle = refusal.obstacle
  (collision, other) = (obstacle.collision, obstacle.other)
  NoRoom {
    collision: FirstCollision {
      station: obstacle.station,
      bay: obstacle.bay,
      at: clock_time(collision.second),
      trip: clock_time(refusal.schedule.departure(collision.trip)),
      other_route: other.route,
      other_trip: clock_time(
        collision.other_day * day + other.pattern.schedule.departure(collision.other_trip)
      ),
    },
    nearby: refusal.nearby.map(offer => Timetable(name, offer.route)),
  }
}
