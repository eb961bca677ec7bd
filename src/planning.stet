// Turns a planner's request into a route that fits, or else the reason that none does.
part proofs/planning

import error
import server/store
import ./corridor { Corridor, Name, Stop }
import ./obstacle { first_obstacle, Obstacle }
import ./period { Change, Periods }
import ./route { Bus, Call, Route }
import ./schedule { Schedule }
import ./search { Fit, Search }
import ./seconds { SecondOfDay }
import ./state { State }
import ./traffic { fits_among, Traffic }

pub type StopNames = List<Name> where 2 <= it.size <= 100, "must list 2 to 100 stations"

pub data RouteRequest {
  name: Name,
  corridor: Name,
  stops: StopNames,
  periods: Periods,
  max_shift_seconds: SecondOfDay,
}

fn RouteRequest.route(self, planner: Str, fit: Fit) -> Route {
  proved require has_distinct_stations(fit.calls)
  claim never panics

  Route { planner, corridor: @corridor, schedule: fit.schedule, calls: fit.calls }
}

// Whether the route has all that was asked for.
pub spec fn RouteRequest.is_met_by(self, route: Route) -> Bool {
  route.corridor == @corridor
    and route.stations() == @stops
    and route.schedule.periods == @periods
    and route.schedule.shift <= @max_shift_seconds
}

// Whether the route has the request's stops, a shift that it allows, and the manager's bays and
// times. It may have any periods.
pub spec fn RouteRequest.describes(self, route: Route, state: State) -> Bool {
  route.corridor == @corridor
    and route.stations() == @stops
    and route.schedule.shift <= @max_shift_seconds
    and state.corridors.row(@corridor) is some(corridor)
    and route.keeps_to(corridor)
}

// Whether it also meets no other bus.
pub spec fn RouteRequest.could_book(self, route: Route, state: State) -> Bool {
  @describes(route, state) and fits_among(route, state.routes)
}

pub type Outcome = fits(Route) | no_room(Refusal)

// `schedule` is what was asked for, with no shift, and `obstacle` is its first collision.
pub data Refusal { schedule: Schedule, obstacle: Obstacle, nearby: Offer? }

// The route as it would fit with another headway in one of its periods.
pub data Offer { change: Change, route: Route }

// Whether the route has the schedule that was refused, and uses the collision's bay.
pub spec fn Refusal.is_about(self, route: Route) -> Bool {
  route.schedule == @schedule and any call in route.calls {
    call.station == @obstacle.station and call.bay == @obstacle.bay
  }
}

// Whether this route's bus would be in the collision's bay in that second.
pub spec fn Refusal.involves(self, route: Route, bus: Bus) -> Bool {
  any call in route.calls {
    call.station == @obstacle.station
      and call.bay == @obstacle.bay
      and route.is_at(call, bus, @obstacle.collision.second)
  }
}

// Whether the new route's bus, and a different one of the route that's named, would both be there.
pub spec fn Refusal.is_real_for(self, name: Str, route: Route, state: State) -> Bool {
  (collision, named) = (@obstacle.collision, @obstacle.other)
  bus = Bus { service_day: 0, trip: collision.trip }
  other_bus = Bus { service_day: collision.other_day, trip: collision.other_trip }
  meets_booked = state.routes.row(named.route) is some(other)
    and other.schedule == named.pattern.schedule
    and @involves(other, other_bus)
  meets_own = named.route == name
    and named.pattern.schedule == route.schedule
    and other_bus != bus
    and @involves(route, other_bus)
  @involves(route, bus) and (meets_booked or meets_own)
}

// Fails if the request doesn't suit its corridor.
pub fn plan(state: State, planner: Str, asked: RouteRequest) -> Outcome {
  // Only reading the booked routes can panic, if the store is damaged or has billions of them.
  claim never panics except [
    Traffic.add,
    store.panic_too_many_rows,
    store.panic_key_has_wrong_type,
    store.panic_missing_row,
  ]

  claim succeeds
    == (state.corridors.row(asked.corridor) is some(it) and it.has_in_order(asked.stops))

  // I get the route that I asked for, and it meets no other bus.
  claim if succeeds and result is :fits(route) {
    asked.could_book(route, state)
      and route.schedule.periods == asked.periods
      and route.planner == planner
  }

  // If any shift and choice of bays fits, I'm not refused, and I'm shifted no further than that.
  claim every possible: Route {
    if succeeds
        and asked.could_book(possible, state)
        and possible.schedule.periods == asked.periods {
      result is :fits(route) and route.schedule.shift <= possible.schedule.shift
    }
  }

  // The collision that I'm shown is the first one of my route with no shift.
  claim if succeeds and result is :no_room(refusal) {
    refusal.schedule.periods == asked.periods
      and refusal.schedule.shift == 0
      and state.corridors.row(asked.corridor) is some(it)
      and refusal.obstacle.is_first(
        asked.name,
        it.stops(asked.stops),
        refusal.schedule,
        Traffic.of(state.routes),
      )
  }

  // It would really happen if my route used that bay.
  claim every possible: Route {
    if succeeds
        and result is :no_room(refusal)
        and refusal.is_about(possible)
        and asked.describes(possible, state) {
      refusal.is_real_for(asked.name, possible, state)
    }
  }

  // The offer changes one period's headway to a nearby one, and it fits.
  claim if succeeds and result is :no_room(refusal) and refusal.nearby is some(offer) {
    asked.could_book(offer.route, state)
      and offer.change.gives(offer.route.schedule.periods, asked.periods)
      and offer.change.is_nearby(asked.periods)
  }

  // If any such change fits, I'm offered the nearest.
  claim every possible: Route {
    every change: Change {
      if succeeds
          and result is :no_room(refusal)
          and asked.could_book(possible, state)
          and change.gives(possible.schedule.periods, asked.periods)
          and change.is_nearby(asked.periods) {
        refusal.nearby is some(offer) and not change.is_nearer(offer.change, asked.periods)
      }
    }
  }

  corridor = error.check_field("corridor", state.corridors.get(asked.corridor), "isn't a corridor")
  stops = corridor.stops(asked.stops) catch e {
    refusal = error.bad_request("must be a station of the corridor, after the stop before it")
    fail error.with_field(refusal, "stops[{e.position}]")
  }

  traffic = Traffic.of(state.routes)
  search = Search(stops, asked.periods, asked.max_shift_seconds, traffic)
  proof search_misses_nothing(asked, state, search)
  if search.fit() is some(fit) {
    proof a_fit_stops_once(asked, state, search, fit)
    route = asked.route(planner, fit)
    proof a_fit_could_be_booked(asked, state, search, fit, route)
    return :fits(route)
  }

  schedule = Schedule { periods: asked.periods, shift: 0 }
  obstacle = first_obstacle(asked.name, stops, schedule, traffic)
    else panic("a route that doesn't fit has a collision")
  nearby = search.nearby_fit().map(((change, fit)) => {
    proof a_fit_stops_once(asked, state, search, fit)
    route = asked.route(planner, fit)
    proof a_fit_could_be_booked(asked, state, search, fit, route)
    Offer { change, route }
  })

  refusal = Refusal { schedule, obstacle, nearby }
  prove every route: Route {
    if refusal.is_about(route) and asked.describes(route, state) {
      refusal.is_real_for(asked.name, route, state)
    }
  } by {
    a_collision_is_real(asked, state, search, refusal, route)
  }

  :no_room(refusal)
}
