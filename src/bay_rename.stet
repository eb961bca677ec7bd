// A bay's change of name. Corridors that list the same station and bay share that bay, so it's
// renamed in all of them at once. If it had two names, the clash check would take it for two bays.
// So its old name is also retired, or an old copy of a corridor could bring that back.
//
// This file says what a rename is, in the spec functions named `describes`. The code that makes one
// and the code that recognizes one are each proved against them.
part bay_rename/apply, bay_rename/recognize, proofs/bay_rename

import error
import json { Json }
import server/store
import ./corridor { Corridor, Name }
import ./route { Bus, Call, Meeting, Route }
import ./state { State }

pub data BayRename is Json { station: Name, bay: Name, new_name: Name }

spec fn BayRename.name_after(self, station: Name, bay: Name) -> Name {
  if station == @station and bay == @bay { @new_name } else { bay }
}

spec fn BayRename.describes_corridor(self, was: Corridor, now: Corridor) -> Bool {
  now.stations.size == was.stations.size and every i, station in was.stations {
    now.stations[i].name == station.name
      and now.stations[i].run_seconds == station.run_seconds
      and now.stations[i].dwell_seconds == station.dwell_seconds
      and now.stations[i].bays.size == station.bays.size
      and every j, bay in station.bays { now.stations[i].bays[j] == @name_after(station.name, bay) }
  }
}

spec fn BayRename.describes_route(self, was: Route, now: Route) -> Bool {
  now.planner == was.planner
    and now.corridor == was.corridor
    and now.schedule == was.schedule
    and now.calls.size == was.calls.size
    and every i, call in was.calls {
      now.calls[i].station == call.station
        and now.calls[i].timing == call.timing
        and now.calls[i].bay == @name_after(call.station, call.bay)
    }
}

spec fn BayRename.describes_corridors(self, before: State, after: State) -> Bool {
  every name: Text {
    match before.corridors.row(name) {
      some(was) => after.corridors.row(name) is some(now) and @describes_corridor(was, now)
      none => after.corridors.row(name) is none
    }
  }
}

spec fn BayRename.describes_routes(self, before: State, after: State) -> Bool {
  every name: Text {
    match before.routes.row(name) {
      some(was) => after.routes.row(name) is some(now) and @describes_route(was, now)
      none => after.routes.row(name) is none
    }
  }
}

spec fn BayRename.describes_retired_names(self, before: State, after: State) -> Bool {
  every key: (Text, Text) {
    (after.retired_names.row(key) is not none)
      == (key != (@station, @new_name)
        and (key == (@station, @bay) or before.retired_names.row(key) is not none))
  }
}

spec fn BayRename.has_free_name(self, state: State) -> Bool {
  every name: Text {
    not (state.corridors.row(name) is some(it) and it.bays_at(@station).has(@new_name))
  }
    and every name: Text {
      not (state.routes.row(name) is some(route)
        and any call in route.calls { call.station == @station and call.bay == @new_name })
    }
}

// Whether the bay has been given a name that its station didn't have, wherever it appears, and
// every corridor and route is otherwise as it was. Its old name is now retired, its new one isn't,
// and every other is as it was.
pub spec fn BayRename.describes(self, before: State, after: State) -> Bool {
  @has_free_name(before)
    and @describes_corridors(before, after)
    and @describes_routes(before, after)
    and @describes_retired_names(before, after)
}

// My route is still booked, and each of its buses is at each stop in just the same seconds.
pub proof fn a_rename_moves_no_bus(rename: BayRename, before: State, after: State, name: Text) {
  require rename.describes(before, after)
  claim if before.routes.row(name) is some(was) {
    after.routes.row(name) is some(now) and now.stations() == was.stations() and every bus: Bus {
      every second: Int {
        every i, call in was.calls {
          now.is_at(now.calls[i], bus, second) == was.is_at(call, bus, second)
        }
      }
    }
  }
}

// No corridor is left offering my route's bay as if it were another one, or another one as mine.
pub proof fn a_rename_splits_and_joins_no_bays(
  rename: BayRename,
  before: State,
  after: State,
  route_name: Text,
  corridor_name: Text,
) {
  require rename.describes(before, after)
  claim if before.routes.row(route_name) is some(old_route)
      and after.routes.row(route_name) is some(route)
      and before.corridors.row(corridor_name) is some(old_corridor)
      and after.corridors.row(corridor_name) is some(corridor) {
    every i, call in old_route.calls {
      every j, station in old_corridor.stations {
        every k, bay in station.bays {
          if station.name == call.station {
            (corridor.stations[j].bays[k] == route.calls[i].bay) == (bay == call.bay)
          }
        }
      }
    }
  }
}
