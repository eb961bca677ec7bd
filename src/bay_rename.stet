// A bay's change of name. Corridors that list the same station and bay share that bay, so it's
// renamed in all of them at once. If it had two names, the clash check would take it for two bays.
// So its old name is also retired, or an old copy of a corridor could bring that back.
part proofs/bay_rename

import error
import json { Json }
import server/store
import ./corridor { Corridor, Name }
import ./route { Bus, Call, Meeting, Route }
import ./state { State }

pub data BayRename is Json { station: Name, bay: Name, new_name: Name }

spec fn BayRename.name_after(self, station: Name, bay: Name) -> Name {
  if station == @station and bay == @bay { @new_name } else { bay }
}

spec fn BayRename.turns_corridor(self, was: Corridor, now: Corridor) -> Bool {
  now.stations.size == was.stations.size and every i, station in was.stations {
    now.stations[i].name == station.name
      and now.stations[i].run_seconds == station.run_seconds
      and now.stations[i].dwell_seconds == station.dwell_seconds
      and now.stations[i].bays.size == station.bays.size
      and every j, bay in station.bays { now.stations[i].bays[j] == @name_after(station.name, bay) }
  }
}

spec fn BayRename.turns_route(self, was: Route, now: Route) -> Bool {
  now.planner == was.planner
    and now.corridor == was.corridor
    and now.schedule == was.schedule
    and now.calls.size == was.calls.size
    and every i, call in was.calls {
      now.calls[i].station == call.station
        and now.calls[i].timing == call.timing
        and now.calls[i].bay == @name_after(call.station, call.bay)
    }
}

spec fn BayRename.turns_corridors(self, before: State, after: State) -> Bool {
  every name: Text {
    match before.corridors.row(name) {
      some(was) => after.corridors.row(name) is some(now) and @turns_corridor(was, now)
      none => after.corridors.row(name) is none
    }
  }
}

spec fn BayRename.turns_routes(self, before: State, after: State) -> Bool {
  every name: Text {
    match before.routes.row(name) {
      some(was) => after.routes.row(name) is some(now) and @turns_route(was, now)
      none => after.routes.row(name) is none
    }
  }
}

spec fn BayRename.turns_retired_names(self, before: State, after: State) -> Bool {
  every key: (Text, Text) {
    (after.retired_names.row(key) is not none)
      == (key != (@station, @new_name)
        and (key == (@station, @bay) or before.retired_names.row(key) is not none))
  }
}

spec fn BayRename.has_free_name(self, state: State) -> Bool {
  every name: Text {
    not (state.corridors.row(name) is some(it) and it.bays_at(@station).has(@new_name))
  }
    and every name: Text {
      not (state.routes.row(name) is some(route)
        and any call in route.calls { call.station == @station and call.bay == @new_name })
    }
}

// Whether the bay has been given a name that its station didn't have, wherever it appears, and
// every corridor and route is otherwise as it was. Its old name is now retired, its new one isn't,
// and every other is as it was.
pub spec fn BayRename.turns(self, before: State, after: State) -> Bool {
  @has_free_name(before)
    and @turns_corridors(before, after)
    and @turns_routes(before, after)
    and @turns_retired_names(before, after)
}

// My route is still booked, and each of its buses is at each stop in just the same seconds.
pub proof fn a_rename_moves_no_bus(rename: BayRename, before: State, after: State, name: Text) {
  require rename.turns(before, after)
  claim if before.routes.row(name) is some(was) {
    after.routes.row(name) is some(now) and now.stations() == was.stations() and every bus: Bus {
      every second: Int {
        every i, call in was.calls {
          now.is_at(now.calls[i], bus, second) == was.is_at(call, bus, second)
        }
      }
    }
  }
}

// No corridor is left offering my route's bay as if it were another one, or another one as mine.
pub proof fn a_rename_splits_and_joins_no_bays(
  rename: BayRename,
  before: State,
  after: State,
  route_name: Text,
  corridor_name: Text,
) {
  require rename.turns(before, after)
  claim if before.routes.row(route_name) is some(old_route)
      and after.routes.row(route_name) is some(route)
      and before.corridors.row(corridor_name) is some(old_corridor)
      and after.corridors.row(corridor_name) is some(corridor) {
    every i, call in old_route.calls {
      every j, station in old_corridor.stations {
        every k, bay in station.bays {
          if station.name == call.station {
            (corridor.stations[j].bays[k] == route.calls[i].bay) == (bay == call.bay)
          }
        }
      }
    }
  }
}

// Fails unless this corridor lists the bay, and no bay of its station has the new name.
pub fn BayRename.apply(self, edit state: State, corridor_name: Name) {
  // It can only panic if the store is damaged or has billions of rows.
  claim never panics except [
    store.panic_too_many_rows,
    store.panic_key_has_wrong_type,
    store.panic_missing_row,
  ]

  claim succeeds
    == (old state.corridors.row(corridor_name) is some(it)
      and it.bays_at(@station).has(@bay)
      and @has_free_name(old state))
  claim if succeeds { @turns(old state, state) } else { identical(state, old state) }

  corridor = error.found(state.corridors.get(corridor_name))
  station = error.check_field(
    "station",
    corridor.stations.first_where(it => it.name == @station),
    "must be a station of the corridor",
  )

  if not station.bays.has(@bay) {
    fail error.with_field(error.bad_request("must be one of the corridor's bays there"), "bay")
  }

  if @is_name_taken(state) {
    refusal = error.bad_request("is already a bay of this station, on this corridor or another")
    fail error.with_field(refusal, "new_name")
  }

  @rename_in_corridors(edit state)
  @rename_in_routes(edit state)
  state.retired_names.put((@station, @bay), ())
  state.retired_names.remove((@station, @new_name))
}

fn BayRename.rename_in_corridors(self, edit state: State) {
  proved require @has_free_name(state)
  claim @turns_corridors(old state, state) and identical(state.routes, old state.routes)

  before = copy state
  for row in before.corridors.all() {
    invariant every name: Text {
      if before.corridors.row(name) is some(was) and not _rest.rows_left().has(name) {
        state.corridors.row(name) is some(now) and @turns_corridor(was, now)
      } else {
        state.corridors.row(name) == before.corridors.row(name)
      }
    }

    if row.value().has_bay(@station, @bay) {
      state.corridors.put(row.key(), @renamed_corridor(row.value()))
    }
  }
}

fn BayRename.rename_in_routes(self, edit state: State) {
  claim @turns_routes(old state, state) and identical(state.corridors, old state.corridors)

  before = copy state
  for row in before.routes.all() {
    invariant every name: Text {
      if before.routes.row(name) is some(was) and not _rest.rows_left().has(name) {
        state.routes.row(name) is some(now) and @turns_route(was, now)
      } else {
        state.routes.row(name) == before.routes.row(name)
      }
    }

    if row.value().uses_bay(@station, @bay) {
      state.routes.put(row.key(), @renamed_route(row.value()))
    }
  }
}

fn BayRename.is_name_taken(self, state: State) -> Bool {
  claim result == not @has_free_name(state)

  for row in state.corridors.all() {
    prove state.corridors.row(row.key()) == row.value()
    if row.value().has_bay(@station, @new_name) { return true }
  }

  // A route only uses bays that are listed, but this way, keeping buses apart doesn't rest on that.
  for row in state.routes.all() {
    if row.value().uses_bay(@station, @new_name) { return true }
  }

  false
}

fn BayRename.renamed_corridor(self, take corridor: Corridor) -> Corridor {
  require not corridor.has_bay(@station, @new_name)
  claim @turns_corridor(old corridor, result)
  claim every now: Corridor {
    if @turns_corridor(old corridor, now) { now == result }
  }

  at = corridor.stations.find_where(it => it.name == @station) else return corridor
  place = corridor.stations[at].bays.find(@bay) else return corridor
  corridor.stations[at].bays[place] = @new_name
  corridor
}

fn BayRename.renamed_route(self, take route: Route) -> Route {
  claim @turns_route(old route, result)
  claim every now: Route {
    if @turns_route(old route, now) { now == result }
  }

  at = route.calls.find_where(it => it.station == @station and it.bay == @bay) else return route
  route.calls[at].bay = @new_name
  route
}

// Whether a change renamed a bay everywhere, to a name that its station didn't have, retired the
// old one, and did nothing else.
pub fn is_whole_rename(before: State, after: State) -> Bool {
  claim result
    == (edits_a_corridor(before, after) and any it: BayRename { it.turns(before, after) })

  // No two buses are brought together.
  claim if result and before.keeps_buses_apart() { after.keeps_buses_apart() }

  rename = first_changed_bay(before, after) else return false
  is_whole = not rename.is_name_taken(before)
    and rename.explains_routes(before, after)
    and rename.explains_corridors(before, after)
    and rename.explains_retired_names(before, after)
  proof a_rename_keeps_buses_apart(rename, before, after)
  is_whole
}

spec fn edits_a_corridor(before: State, after: State) -> Bool {
  any name: Text {
    before.corridors.row(name) is some(was)
      and after.corridors.row(name) is some(now)
      and was != now
  }
}

fn first_changed_bay(before: State, after: State) -> BayRename? {
  claim if result is not none { edits_a_corridor(before, after) }
  claim every it: BayRename {
    if it.turns_corridors(before, after) and edits_a_corridor(before, after) { result == it }
  }

  for row in before.corridors.all() {
    corridor = after.corridors.get(row.key()) else continue
    if changed_bay(row.value(), corridor) is some(rename) { return rename }
  }

  none
}

fn changed_bay(was: Corridor, now: Corridor) -> BayRename? {
  claim if result is not none { was != now }
  claim every it: BayRename {
    if it.turns_corridor(was, now) and was != now { result == it }
  }

  for i, station in was.stations {
    for j, bay in station.bays {
      if now.stations.get(i) is some(it) and it.bays.get(j) is some(new_name) and new_name != bay {
        return BayRename { station: station.name, bay, new_name }
      }
    }
  }

  none
}

fn BayRename.explains_routes(self, before: State, after: State) -> Bool {
  claim result == @turns_routes(before, after)

  for row in before.routes.all() {
    if after.routes.get(row.key()) != some(@renamed_route(row.value())) { return false }
  }

  after.routes.all().keys().all(name => before.routes.has(name))
}

fn BayRename.explains_corridors(self, before: State, after: State) -> Bool {
  proved require @has_free_name(before)
  claim result == @turns_corridors(before, after)

  for row in before.corridors.all() {
    if after.corridors.get(row.key()) != some(@renamed_corridor(row.value())) { return false }
  }

  after.corridors.all().keys().all(name => before.corridors.has(name))
}

fn BayRename.explains_retired_names(self, before: State, after: State) -> Bool {
  claim result == @turns_retired_names(before, after)

  (was, now) = (before.retired_names, after.retired_names)
  taken: (Text, Text) = (@station, @bay)
  given: (Text, Text) = (@station, @new_name)
  keys = was.all().keys() + now.all().keys() + [taken]
  keys.all(key => now.has(key) == (key != given and (key == taken or was.has(key))))
}
