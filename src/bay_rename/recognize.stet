// Recognizes a rename for `State.rules`, which sees only the state before a change and after it.
// It guesses which rename the change would be, and then checks that guess against every table.
part of bay_rename

// Whether a change renamed a bay everywhere, to a name that its station didn't have, retired the
// old one, and did nothing else.
pub fn is_whole_rename(before: State, after: State) -> Bool {
  claim result
    == (edits_a_corridor(before, after) and any it: BayRename { it.describes(before, after) })

  // No two buses are brought together.
  claim if result and before.keeps_buses_apart() { after.keeps_buses_apart() }

  rename = guess_rename(before, after) else return false
  is_whole = not rename.is_name_taken(before)
    and rename.was_applied_to_routes(before, after)
    and rename.was_applied_to_corridors(before, after)
    and rename.was_applied_to_retired_names(before, after)
  proof a_rename_keeps_buses_apart(rename, before, after)
  is_whole
}

spec fn edits_a_corridor(before: State, after: State) -> Bool {
  any name: Text {
    before.corridors.row(name) is some(was)
      and after.corridors.row(name) is some(now)
      and was != now
  }
}

// If the change is a rename at all, it's this one.
fn guess_rename(before: State, after: State) -> BayRename? {
  claim if result is not none { edits_a_corridor(before, after) }
  claim every it: BayRename {
    if it.describes_corridors(before, after) and edits_a_corridor(before, after) { result == it }
  }

  for row in before.corridors.all() {
    corridor = after.corridors.get(row.key()) else continue
    if guess_from_corridor(row.value(), corridor) is some(rename) { return rename }
  }

  none
}

// The rename that would explain the first bay whose name differs.
fn guess_from_corridor(was: Corridor, now: Corridor) -> BayRename? {
  claim if result is not none { was != now }
  claim every it: BayRename {
    if it.describes_corridor(was, now) and was != now { result == it }
  }

  for i, station in was.stations {
    for j, bay in station.bays {
      if now.stations.get(i) is some(it) and it.bays.get(j) is some(new_name) and new_name != bay {
        return BayRename { station: station.name, bay, new_name }
      }
    }
  }

  none
}

fn BayRename.was_applied_to_routes(self, before: State, after: State) -> Bool {
  claim result == @describes_routes(before, after)

  for row in before.routes.all() {
    if after.routes.get(row.key()) != some(@renamed_route(row.value())) { return false }
  }

  after.routes.all().keys().all(name => before.routes.has(name))
}

fn BayRename.was_applied_to_corridors(self, before: State, after: State) -> Bool {
  proved require @has_free_name(before)
  claim result == @describes_corridors(before, after)

  for row in before.corridors.all() {
    if after.corridors.get(row.key()) != some(@renamed_corridor(row.value())) { return false }
  }

  after.corridors.all().keys().all(name => before.corridors.has(name))
}

fn BayRename.was_applied_to_retired_names(self, before: State, after: State) -> Bool {
  claim result == @describes_retired_names(before, after)

  (was, now) = (before.retired_names, after.retired_names)
  taken: (Text, Text) = (@station, @bay)
  given: (Text, Text) = (@station, @new_name)
  keys = was.all().keys() + now.all().keys() + [taken]
  keys.all(key => now.has(key) == (key != given and (key == taken or was.has(key))))
}
