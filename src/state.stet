// The stored data, and the rules that every change to it has to pass.
import server/saved_state { Tx }
import server/store
import ./access { manager_role }
import ./bay_rename { is_whole_rename }
import ./corridor { Corridor, Name }
import ./route { Meeting, Route }

const max_corridors = 1_000
const max_routes = 1_000

// Corridors and routes are keyed by name. `retired_names` is keyed by a station, and a name that a
// rename took from a bay there and that none has given back.
pub type State {
  pub corridors: store.Table<Text, Corridor> = store.Table(),
  pub routes: store.Table<Text, Route> = store.Table(),
  pub retired_names: store.Table<(Text, Text), ()> = store.Table(),
  pub readonly revision: Int = 0,  // goes up with every change
}

pub State is store.Tables

pub fn State.new() -> State { State {} }

pub const database = saved_state.Database<State>.new()

// No two buses, of one route or of two, are ever in one bay in the same second.
pub spec fn State.keeps_buses_apart(self) -> Bool {
  every name: Text {
    every other_name: Text {
      if @routes.row(name) is some(route) and @routes.row(other_name) is some(other) {
        every meeting: Meeting {
          if meeting.happens(route, other) {
            name == other_name and meeting.bus == meeting.other_bus
          }
        }
      }
    }
  }
}

pub proof fn a_new_store_keeps_buses_apart() { claim State {}.keeps_buses_apart() }

// Whether the route that's stored under this name is apart from every bus, including its own.
spec fn State.is_apart(self, name: Text, route: Route) -> Bool {
  every other_name: Text {
    if @routes.row(other_name) is some(other) {
      every meeting: Meeting {
        if name == other_name {
          not meeting.happens(route, route) or meeting.bus == meeting.other_bus
        } else {
          not meeting.happens(route, other) and not meeting.happens(other, route)
        }
      }
    }
  }
}

fn new_routes_are_clear(before: State, after: State) -> Bool {
  // This check is enough, whatever the change did.
  claim if result and before.keeps_buses_apart() { after.keeps_buses_apart() }

  // It refuses no change that keeps buses apart.
  claim if after.keeps_buses_apart() { result }

  for row in after.routes.all() {
    invariant every name: Text {
      if after.routes.row(name) is some(route) and not _rest.rows_left().has(name) {
        before.routes.row(name) == some(route) or after.is_apart(name, route)
      }
    }

    (name, route) = (row.key(), row.value())
    if before.routes.get(name) != some(route) and not after.has_room_for(name, route) {
      return false
    }
  }

  true
}

fn State.has_room_for(self, name: Text, route: Route) -> Bool {
  proved require @routes.row(name) == route
  claim result == @is_apart(name, route)

  for row in @routes.all() {
    if row.key() != name and not route.is_clear_of(row.value()) { return false }
  }

  route.is_clear_of_itself()
}

spec fn carries(corridor: Corridor?, route: Route) -> Bool {
  corridor is some(it) and route.keeps_to(it)
}

// The names of this corridor's routes that its replacement, if any, can't carry as they were
// booked.
pub fn State.stranded_routes(self, corridor_name: Text, replacement: Corridor?) -> List<Text> {
  claim every name: Text {
    result.has(name)
      == (@routes.row(name) is some(route)
        and route.corridor == corridor_name
        and not carries(replacement, route))
  }

  var names = List<Text>()

  // A rename may ask this of every corridor, so it doesn't copy the routes.
  booked = @routes.all().keys()
  for at, name in booked {
    invariant every done: Text {
      names.has(done)
        == (booked[..at].has(done)
          and @routes.row(done) is some(route)
          and route.corridor == corridor_name
          and not carries(replacement, route))
    }

    is_stranded = @routes.read(name, route => {
      route.corridor == corridor_name and not (replacement is some(it) and route.follows(it))
    })

    if is_stranded == true { names.push(name) }
  }

  names
}

// The station and bay of the first retired name that the corridor lists.
pub fn State.first_retired_name(self, corridor: Corridor) -> (Name, Name)? {
  claim (result is none) == every station in corridor.stations {
    every bay in station.bays { @retired_names.row((station.name, bay)) is none }
  }

  for station in corridor.stations {
    for bay in station.bays {
      if @retired_names.has((station.name, bay)) { return (station.name, bay) }
    }
  }

  none
}

pub State is saved_state.Stored {
  keeps_members = true

  fn add_to_change(_before: State, edit after: State, edit _tx: Tx) { after.revision += 1 }

  fn rules(before: State, after: State, edit tx: Tx) {
    claim if tx.broken_rule is none and before.keeps_buses_apart() { after.keeps_buses_apart() }

    // A new table won't compile until it's listed here.
    State { corridors, routes, retired_names, revision: _ } = after

    none_edited = routes.all_changes(
      before.routes,
      (_, old_route, new_route) => old_route is none or new_route is none,
    )
    same_retired = retired_names.all_changes(before.retired_names, (_, _, _) => false)
      and corridors.all_changes(before.corridors, (_, _, new_corridor) => {
        after.first_retired_name(new_corridor else return true) is none
      })

    is_rename = not (none_edited and same_retired) and is_whole_rename(before, after)

    // A rename brings no buses together, and may edit too many routes to check each one again.
    tx.guard_rule("two buses never share a bay", is_rename or new_routes_are_clear(before, after))

    new_routes_follow = routes.all_changes(before.routes, (_, _, new_route) => {
      route = new_route else return true
      corridors.get(route.corridor) is some(corridor) and route.follows(corridor)
    })

    none_stranded = corridors.all_changes(
      before.corridors,
      (name, _, new_corridor) => after.stranded_routes(name, new_corridor).is_empty(),
    )
    tx.guard_rule(
      "a route keeps to its corridor's bays and times",
      new_routes_follow and none_stranded,
    )

    kept_only_renamed =
      tx.keeps_rule("a booked route is only edited by renaming a bay", none_edited or is_rename)
    proved require kept_only_renamed

    kept_retired =
      tx.keeps_rule("only a rename retires a name or brings one back", same_retired or is_rename)
    proved require kept_retired

    is_permitted = routes.all_changes(before.routes, (_, old_route, new_route) => {
      match (old_route, new_route) {
        (none, some(route)) => access.may_book(tx, route)
        (some(route), none) => access.may_cancel(tx.user_id, tx.role, route)
        else => is_rename  // That changes a corridor, so only a manager does it.
      }
    })

    tx.guard_rule(
      "a route is only booked by its planner, or canceled by them or a manager",
      is_permitted,
    )

    by_manager = corridors.all_changes(before.corridors, (_, _, _) => tx.role >= manager_role)
    tx.guard_rule("only a manager changes a corridor", by_manager)

    tx.guard_rule(
      "there are at most 1,000 corridors",
      corridors.size() <= max_corridors,
      message: "There are too many corridors.",
    )

    tx.guard_rule(
      "there are at most 1,000 routes",
      routes.size() <= max_routes,
      message: "There are too many routes.",
    )
  }
}
