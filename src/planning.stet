// Turns a planner's request into a route that fits, or else the reason that none does.
import error
import json { Json }
import time
import ./corridor { Name }
import ./obstacle { first_obstacle, Obstacle }
import ./pattern { day, Headway }
import ./route { Route }
import ./schedule { Hours, Schedule, SecondOfDay }
import ./search { Fit, Search }
import ./state { State }
import ./traffic { Traffic }

pub type ClockTime = time.TimeOfDay where it.ms == 0, "must be a whole second"
pub type StopNames = List<Name> where 2 <= it.size <= 100, "must list 2 to 100 stations"

pub data RouteRequest is Json {
  name: Name,
  corridor: Name,
  stops: StopNames,
  headway_seconds: Headway,
  from: ClockTime,
  until: ClockTime,
  max_shift_seconds: SecondOfDay = day - 1,
}

fn RouteRequest.hours(self) -> Hours {
  Hours { from: @from.ms_since_midnight() / 1_000, until: @until.ms_since_midnight() / 1_000 }
}

fn RouteRequest.route(self, planner: Str, fit: Fit) -> Route {
  Route { planner, corridor: @corridor, schedule: fit.schedule, calls: fit.calls }
}

pub type Outcome = fits(Route) | no_room(Refusal)

// `schedule` is what was asked for, with no shift, and `obstacle` is its first collision.
// `nearby` is the route at another headway, if one fits.
pub data Refusal { schedule: Schedule, obstacle: Obstacle, nearby: Route? }

// Fails if the request doesn't suit its corridor.
pub fn plan(state: State, planner: Str, asked: RouteRequest) -> Outcome {
  corridor = error.check_field("corridor", state.corridors.get(asked.corridor), "isn't a corridor")
  stops = corridor.stops(asked.stops) catch e {
    refusal = error.bad_request("must be a station of the corridor, after the stop before it")
    fail error.with_field(refusal, "stops[{e.position}]")
  }

  traffic = Traffic.of(state.routes)
  search = Search(stops, asked.hours(), asked.max_shift_seconds, traffic)
  if search.fit(asked.headway_seconds) is some(fit) { return :fits(asked.route(planner, fit)) }

  schedule = Schedule { hours: asked.hours(), headway: asked.headway_seconds, shift: 0 }
  obstacle = first_obstacle(asked.name, stops, schedule, traffic)
    else panic("a route that doesn't fit has a collision")
  nearby = search.nearby_fit(asked.headway_seconds).map(fit => asked.route(planner, fit))
  :no_room(Refusal { schedule, obstacle, nearby })
}
