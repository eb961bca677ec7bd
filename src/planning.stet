// Turns a planner's request into a route that fits, or else the reason that none does.
part proofs/planning

import error
import json { Json }
import time
import server/store
import ./corridor { Corridor, Name, Stop }
import ./obstacle { first_obstacle, Obstacle }
import ./pattern { day, Headway }
import ./route { Bus, Call, Route }
import ./schedule { Hours, Schedule, SecondOfDay }
import ./search { is_nearby, is_nearer, one_period, Fit, Search }
import ./state { State }
import ./traffic { fits_among, Traffic }

pub type ClockTime = time.TimeOfDay where it.ms == 0, "must be a whole second"
pub type EndTime = TimeOrMidnight where it.clock.ms == 0, "must be a whole second"
pub type StopNames = List<Name> where 2 <= it.size <= 100, "must list 2 to 100 stations"

// A time of day whose midnight may also be written as 24:00.
pub data TimeOrMidnight { clock: time.TimeOfDay }

pub TimeOrMidnight is Shown {
  fn text(self) -> Text { "{@clock}" }
}

pub TimeOrMidnight is FromText {
  misfit = "must be a time of day, such as 09:30"
  fn read(text: Str) -> TimeOrMidnight? {
    clock = try time.TimeOfDay.parse(if text is "24:00" | "24:00:00" { "00:00" } else { text })
    TimeOrMidnight { clock }
  }
}

pub data RouteRequest is Json {
  name: Name,
  corridor: Name,
  stops: StopNames,
  headway_seconds: Headway,
  from: ClockTime,
  until: EndTime,
  max_shift_seconds: SecondOfDay = day - 1,
}

fn RouteRequest.hours(self) -> Hours {
  Hours { from: @from.ms_since_midnight() / 1_000, until: @until.clock.ms_since_midnight() / 1_000 }
}

fn RouteRequest.route(self, planner: Str, fit: Fit) -> Route {
  proved require has_distinct_stations(fit.calls)
  claim never panics

  Route { planner, corridor: @corridor, schedule: fit.schedule, calls: fit.calls }
}

spec fn seconds_since_midnight(clock: ClockTime) -> Int {
  clock.hour * 3_600 + clock.minute * 60 + clock.second
}

spec fn RouteRequest.allows(self, schedule: Schedule) -> Bool {
  schedule.periods.size == 1
    and schedule.periods[0].start == seconds_since_midnight(@from)
    and schedule.periods[0].end % day == seconds_since_midnight(@until.clock)
    and schedule.shift <= @max_shift_seconds
}

// Whether the route has all that was asked for.
pub spec fn RouteRequest.is_met_by(self, route: Route) -> Bool {
  route.corridor == @corridor
    and route.stations() == @stops
    and @allows(route.schedule)
    and route.schedule.periods[0].headway == @headway_seconds
}

// Whether the route has the request's stops and hours, and the manager's bays and times. It may
// have any headway.
pub spec fn RouteRequest.describes(self, route: Route, state: State) -> Bool {
  route.corridor == @corridor
    and route.stations() == @stops
    and @allows(route.schedule)
    and state.corridors.row(@corridor) is some(corridor)
    and route.keeps_to(corridor)
}

// Whether it also meets no other bus.
pub spec fn RouteRequest.could_book(self, route: Route, state: State) -> Bool {
  @describes(route, state) and fits_among(route, state.routes)
}

pub type Outcome = fits(Route) | no_room(Refusal)

// `schedule` is what was asked for, with no shift, and `obstacle` is its first collision.
// `nearby` is the route at another headway, if one fits.
pub data Refusal { schedule: Schedule, obstacle: Obstacle, nearby: Route? }

// Whether the route has the schedule that was refused, and uses the collision's bay.
pub spec fn Refusal.is_about(self, route: Route) -> Bool {
  route.schedule == @schedule and any call in route.calls {
    call.station == @obstacle.station and call.bay == @obstacle.bay
  }
}

// Whether this route's bus would be in the collision's bay in that second.
pub spec fn Refusal.involves(self, route: Route, bus: Bus) -> Bool {
  any call in route.calls {
    call.station == @obstacle.station
      and call.bay == @obstacle.bay
      and route.is_at(call, bus, @obstacle.collision.second)
  }
}

// Whether the new route's bus, and a different one of the route that's named, would both be there.
pub spec fn Refusal.is_real_for(self, name: Str, route: Route, state: State) -> Bool {
  (collision, named) = (@obstacle.collision, @obstacle.other)
  bus = Bus { service_day: 0, trip: collision.trip }
  other_bus = Bus { service_day: collision.other_day, trip: collision.other_trip }
  meets_booked = state.routes.row(named.route) is some(other)
    and other.schedule == named.pattern.schedule
    and @involves(other, other_bus)
  meets_own = named.route == name
    and named.pattern.schedule == route.schedule
    and other_bus != bus
    and @involves(route, other_bus)
  @involves(route, bus) and (meets_booked or meets_own)
}

// Fails if the request doesn't suit its corridor.
pub fn plan(state: State, planner: Str, asked: RouteRequest) -> Outcome {
  // Only reading the booked routes can panic, if the store is damaged or has billions of them.
  claim never panics except [
    Traffic.add,
    store.panic_too_many_rows,
    store.panic_key_has_wrong_type,
    store.panic_missing_row,
  ]

  claim succeeds
    == (state.corridors.row(asked.corridor) is some(it) and it.has_in_order(asked.stops))

  // I get the route that I asked for, and it meets no other bus.
  claim if succeeds and result is :fits(route) {
    asked.could_book(route, state)
      and route.schedule.periods[0].headway == asked.headway_seconds
      and route.planner == planner
  }

  // If any shift and choice of bays fits, I'm not refused, and I'm shifted no further than that.
  claim every possible: Route {
    if succeeds
        and asked.could_book(possible, state)
        and possible.schedule.periods[0].headway == asked.headway_seconds {
      result is :fits(route) and route.schedule.shift <= possible.schedule.shift
    }
  }

  // The collision that I'm shown is the first one of my route with no shift.
  claim if succeeds and result is :no_room(refusal) {
    asked.allows(refusal.schedule)
      and refusal.schedule.periods[0].headway == asked.headway_seconds
      and refusal.schedule.shift == 0
      and state.corridors.row(asked.corridor) is some(it)
      and refusal.obstacle.is_first(
        asked.name,
        it.stops(asked.stops),
        refusal.schedule,
        Traffic.of(state.routes),
      )
  }

  // It would really happen if my route used that bay.
  claim every possible: Route {
    if succeeds
        and result is :no_room(refusal)
        and refusal.is_about(possible)
        and asked.describes(possible, state) {
      refusal.is_real_for(asked.name, possible, state)
    }
  }

  // The frequency that I'm offered fits.
  claim if succeeds and result is :no_room(refusal) and refusal.nearby is some(offer) {
    asked.could_book(offer, state)
      and is_nearby(offer.schedule.periods[0].headway, asked.headway_seconds)
  }

  // If any nearby frequency fits, I'm offered the nearest.
  claim every possible: Route {
    if succeeds
        and result is :no_room(refusal)
        and asked.could_book(possible, state)
        and is_nearby(possible.schedule.periods[0].headway, asked.headway_seconds) {
      refusal.nearby is some(offer)
        and not is_nearer(
          possible.schedule.periods[0].headway,
          offer.schedule.periods[0].headway,
          asked.headway_seconds,
        )
    }
  }

  corridor = error.check_field("corridor", state.corridors.get(asked.corridor), "isn't a corridor")
  stops = corridor.stops(asked.stops) catch e {
    refusal = error.bad_request("must be a station of the corridor, after the stop before it")
    fail error.with_field(refusal, "stops[{e.position}]")
  }

  traffic = Traffic.of(state.routes)
  search = Search(stops, asked.hours(), asked.max_shift_seconds, traffic)
  proof search_misses_nothing(asked, state, search)
  if search.fit(asked.headway_seconds) is some(fit) {
    proof a_fit_stops_once(asked, state, search, fit)
    route = asked.route(planner, fit)
    proof a_fit_could_be_booked(asked, state, search, fit, route)
    return :fits(route)
  }

  schedule = one_period(asked.hours(), asked.headway_seconds, 0)
  obstacle = first_obstacle(asked.name, stops, schedule, traffic)
    else panic("a route that doesn't fit has a collision")
  nearby = search.nearby_fit(asked.headway_seconds).map(fit => {
    proof a_fit_stops_once(asked, state, search, fit)
    route = asked.route(planner, fit)
    proof a_fit_could_be_booked(asked, state, search, fit, route)
    route
  })

  refusal = Refusal { schedule, obstacle, nearby }
  prove every route: Route {
    if refusal.is_about(route) and asked.describes(route, state) {
      refusal.is_real_for(asked.name, route, state)
    }
  } by {
    a_collision_is_real(asked, state, search, refusal, route)
  }

  :no_room(refusal)
}
