// Makes a rename.
part of bay_rename

// Fails unless this corridor lists the bay, and no bay of its station has the new name.
pub fn BayRename.apply(self, edit state: State, corridor_name: Name) {
  // It can only panic if the store is damaged or has billions of rows.
  claim never panics except [
    store.panic_too_many_rows,
    store.panic_key_has_wrong_type,
    store.panic_missing_row,
  ]

  claim succeeds
    == (old state.corridors.row(corridor_name) is some(it)
      and it.bays_at(@station).has(@bay)
      and @has_free_name(old state))
  claim if succeeds { @describes(old state, state) } else { identical(state, old state) }

  corridor = error.found(state.corridors.get(corridor_name))
  station = error.check_field(
    "station",
    corridor.stations.first_where(it => it.name == @station),
    "must be a station of the corridor",
  )

  if not station.bays.has(@bay) {
    fail error.with_field(error.bad_request("must be one of the corridor's bays there"), "bay")
  }

  if @is_name_taken(state) {
    refusal = error.bad_request("is already a bay of this station, on this corridor or another")
    fail error.with_field(refusal, "new_name")
  }

  @apply_to_corridors(edit state)
  @apply_to_routes(edit state)
  state.retired_names.put((@station, @bay), ())
  state.retired_names.remove((@station, @new_name))
}

fn BayRename.apply_to_corridors(self, edit state: State) {
  proved require @has_free_name(state)
  claim @describes_corridors(old state, state) and identical(state.routes, old state.routes)

  before = copy state
  for row in before.corridors.all() {
    invariant every name: Text {
      if before.corridors.row(name) is some(was) and not _rest.rows_left().has(name) {
        state.corridors.row(name) is some(now) and @describes_corridor(was, now)
      } else {
        state.corridors.row(name) == before.corridors.row(name)
      }
    }

    if row.value().has_bay(@station, @bay) {
      state.corridors.put(row.key(), @renamed_corridor(row.value()))
    }
  }
}

fn BayRename.apply_to_routes(self, edit state: State) {
  claim @describes_routes(old state, state) and identical(state.corridors, old state.corridors)

  before = copy state
  for row in before.routes.all() {
    invariant every name: Text {
      if before.routes.row(name) is some(was) and not _rest.rows_left().has(name) {
        state.routes.row(name) is some(now) and @describes_route(was, now)
      } else {
        state.routes.row(name) == before.routes.row(name)
      }
    }

    if row.value().uses_bay(@station, @bay) {
      state.routes.put(row.key(), @renamed_route(row.value()))
    }
  }
}

fn BayRename.is_name_taken(self, state: State) -> Bool {
  claim result == not @has_free_name(state)

  for row in state.corridors.all() {
    prove state.corridors.row(row.key()) == row.value()
    if row.value().has_bay(@station, @new_name) { return true }
  }

  // A route only uses bays that are listed, but this way, keeping buses apart doesn't rest on that.
  for row in state.routes.all() {
    if row.value().uses_bay(@station, @new_name) { return true }
  }

  false
}

fn BayRename.renamed_corridor(self, take corridor: Corridor) -> Corridor {
  require not corridor.has_bay(@station, @new_name)
  claim @describes_corridor(old corridor, result)
  claim every now: Corridor {
    if @describes_corridor(old corridor, now) { now == result }
  }

  at = corridor.stations.find_where(it => it.name == @station) else return corridor
  place = corridor.stations[at].bays.find(@bay) else return corridor
  corridor.stations[at].bays[place] = @new_name
  corridor
}

fn BayRename.renamed_route(self, take route: Route) -> Route {
  claim @describes_route(old route, result)
  claim every now: Route {
    if @describes_route(old route, now) { now == result }
  }

  at = route.calls.find_where(it => it.station == @station and it.bay == @bay) else return route
  route.calls[at].bay = @new_name
  route
}
