// A bay's change of name. Corridors that list the same station and bay share that bay, so it's
// renamed in all of them at once. If it had two names, the clash check would take it for two bays.
import error
import json { Json }
import ./corridor { Corridor, Name }
import ./route { Route }
import ./state { State }

pub data BayRename is Json { station: Name, bay: Name, new_name: Name }

// Fails unless this corridor lists the bay, and no bay of its station has the new name.
pub fn BayRename.apply(self, edit state: State, corridor_name: Name) {
  corridor = error.found(state.corridors.get(corridor_name))
  station = error.check_field(
    "station",
    corridor.stations.first_where(it => it.name == @station),
    "must be a station of the corridor",
  )

  if not station.bays.has(@bay) {
    fail error.with_field(error.bad_request("must be one of the corridor's bays there"), "bay")
  }

  if @is_name_taken(state) {
    refusal = error.bad_request("is already a bay of this station, on this corridor or another")
    fail error.with_field(refusal, "new_name")
  }

  before = copy state
  for row in before.corridors.all() {
    if row.value().has_bay(@station, @bay) {
      state.corridors.put(row.key(), @renamed_corridor(row.value()))
    }
  }

  for row in before.routes.all() {
    if row.value().uses_bay(@station, @bay) {
      state.routes.put(row.key(), @renamed_route(row.value()))
    }
  }
}

fn BayRename.is_name_taken(self, state: State) -> Bool {
  for row in state.corridors.all() {
    if row.value().has_bay(@station, @new_name) { return true }
  }

  // A route only uses bays that are listed, but this way, keeping buses apart doesn't rest on that.
  for row in state.routes.all() {
    if row.value().uses_bay(@station, @new_name) { return true }
  }

  false
}

fn BayRename.renamed_corridor(self, take corridor: Corridor) -> Corridor {
  require not corridor.has_bay(@station, @new_name)

  at = corridor.stations.find_where(it => it.name == @station) else return corridor
  place = corridor.stations[at].bays.find(@bay) else return corridor
  corridor.stations[at].bays[place] = @new_name
  corridor
}

fn BayRename.renamed_route(self, take route: Route) -> Route {
  at = route.calls.find_where(it => it.station == @station and it.bay == @bay) else return route
  route.calls[at].bay = @new_name
  route
}

// Whether a change renamed a bay that a route uses, everywhere, to a name that its station didn't
// have, and did nothing else.
pub fn is_whole_rename(before: State, after: State) -> Bool {
  rename = first_changed_bay(before, after) else return false
  not rename.is_name_taken(before)
    and rename.explains_routes(before, after)
    and rename.explains_corridors(before, after)
}

fn first_changed_bay(before: State, after: State) -> BayRename? {
  for row in before.routes.all() {
    route = after.routes.get(row.key()) else continue
    for i, call in row.value().calls {
      if route.calls.get(i) is some(new_call) and new_call.bay != call.bay {
        return BayRename { station: call.station, bay: call.bay, new_name: new_call.bay }
      }
    }
  }

  none
}

fn BayRename.explains_routes(self, before: State, after: State) -> Bool {
  for row in before.routes.all() {
    if after.routes.get(row.key()) != some(@renamed_route(row.value())) { return false }
  }

  after.routes.all().keys().all(name => before.routes.has(name))
}

fn BayRename.explains_corridors(self, before: State, after: State) -> Bool {
  for row in before.corridors.all() {
    if after.corridors.get(row.key()) != some(@renamed_corridor(row.value())) { return false }
  }

  after.corridors.all().keys().all(name => before.corridors.has(name))
}
