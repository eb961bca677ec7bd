// The stored data, and the rules that every change to it has to pass.
import server/saved_state { Tx }
import server/store
import ./access { manager_role }
import ./bay_rename { is_whole_rename }
import ./corridor { Corridor, Name }
import ./route { Meeting, Route }

const max_corridors = 1_000
const max_routes = 1_000

// Corridors and routes are keyed by name. `retired_names` is keyed by a station, and a name that a
// rename took from a bay there and that none has given back.
pub type State {
  pub corridors: store.Table<Text, Corridor> = store.Table(),
  pub routes: store.Table<Text, Route> = store.Table(),
  pub retired_names: store.Table<(Text, Text), ()> = store.Table(),
  pub readonly revision: Int = 0,  // goes up with every change
}

pub State is store.Tables

pub fn State.new() -> State { State {} }

pub const database = saved_state.Database<State>.new()

// No two buses, of one route or of two, are ever in one bay in the same second.
pub spec fn State.keeps_buses_apart(self) -> Bool {
  every name: Text {
    every other_name: Text {
      if @routes.row(name) is some(route) and @routes.row(other_name) is some(other) {
        every meeting: Meeting {
          if meeting.happens(route, other) {
            name == other_name and meeting.bus == meeting.other_bus
          }
        }
      }
    }
  }
}

pub proof fn a_new_store_keeps_buses_apart() { claim State {}.keeps_buses_apart() }

spec fn carries(corridor: Corridor?, route: Route) -> Bool {
  corridor is some(it) and route.keeps_to(it)
}

// The names of this corridor's routes that its replacement, if any, can't carry as they were
// booked.
pub fn State.stranded_routes(self, corridor_name: Text, replacement: Corridor?) -> List<Text> {
  claim every name: Text {
    result.has(name)
      == (@routes.row(name) is some(route)
        and route.corridor == corridor_name
        and not carries(replacement, route))
  }

  var names = List<Text>()

  // A rename may ask this of every corridor, so it doesn't copy the routes.
  booked = @routes.all().keys()
  for at, name in booked {
    invariant every done: Text {
      names.has(done)
        == (booked[..at].has(done)
          and @routes.row(done) is some(route)
          and route.corridor == corridor_name
          and not carries(replacement, route))
    }

    is_stranded = @routes.read(name, route => {
      route.corridor == corridor_name and not (replacement is some(it) and route.follows(it))
    })

    if is_stranded == true { names.push(name) }
  }

  names
}

// The station and bay of the first retired name that the corridor lists.
pub fn State.first_retired_name(self, corridor: Corridor) -> (Name, Name)? {
  claim (result is none) == every station in corridor.stations {
    every bay in station.bays { @retired_names.row((station.name, bay)) is none }
  }

  for station in corridor.stations {
    for bay in station.bays {
      if @retired_names.has((station.name, bay)) { return (station.name, bay) }
    }
  }

  none
}

pub State is saved_state.Stored {
  keeps_members = true

  fn add_to_change(_before: State, edit after: State, edit _tx: Tx) { after.revision += 1 }

  // Each rule is checked as the server runs. The two that use `keeps_rule` are also proved of every
  // handler, since they follow from just which rows it edits. The rest use `guard_rule`. An honest
  // request can break the two limits, and the others rest on facts that a proof of one change
  // doesn't have, such as the caller's role or what an earlier search found.
  fn rules(before: State, after: State, edit tx: Tx) {
    claim if tx.broken_rule is none and before.keeps_buses_apart() { after.keeps_buses_apart() }

    // A new table won't compile until it's listed here.
    State { corridors, routes, retired_names: _, revision: _ } = after

    tx.guard_rule(
      "a route keeps to its corridor's bays and times",
      saved_routes_follow_corridors(before, after) and strands_no_route(before, after),
    )

    // Recognizing a rename may read every corridor, so it's only tried if the change needs to be
    // one.
    leaves_routes = edits_no_route(before, after)
    leaves_names_retired =
      has_same_retired_names(before, after) and saves_no_retired_name(before, after)
    is_rename = not (leaves_routes and leaves_names_retired) and is_whole_rename(before, after)

    // A rename books and cancels nothing, and is proved to bring no buses together. It may also
    // edit too many routes to check each one again.
    if not is_rename {
      tx.guard_rule("two buses never share a bay", new_routes_are_clear(before, after))

      kept_routes = tx.keeps_rule("a booked route is only edited by renaming a bay", leaves_routes)
      proved require kept_routes

      kept_names =
        tx.keeps_rule("only a rename retires a name or brings one back", leaves_names_retired)
      proved require kept_names

      tx.guard_rule(
        "a route is only booked by its planner, or canceled by them or a manager",
        may_change_routes(before, after, tx),
      )
    }

    // This covers renames, since each changes a corridor.
    tx.guard_rule("only a manager changes a corridor", may_change_corridors(before, after, tx))

    tx.guard_rule(
      "there are at most 1,000 corridors",
      corridors.size() <= max_corridors,
      message: "There are too many corridors.",
    )

    tx.guard_rule(
      "there are at most 1,000 routes",
      routes.size() <= max_routes,
      message: "There are too many routes.",
    )
  }
}

fn saved_routes_follow_corridors(before: State, after: State) -> Bool {
  after.routes.all_changes(before.routes, (_, _, new_route) => {
    route = new_route else return true
    after.corridors.get(route.corridor) is some(corridor) and route.follows(corridor)
  })
}

fn strands_no_route(before: State, after: State) -> Bool {
  after.corridors.all_changes(
    before.corridors,
    (name, _, new_corridor) => after.stranded_routes(name, new_corridor).is_empty(),
  )
}

// Adding or removing a route doesn't count as editing it.
fn edits_no_route(before: State, after: State) -> Bool {
  after.routes.all_changes(
    before.routes,
    (_, old_route, new_route) => old_route is none or new_route is none,
  )
}

// `all_changes` only tests the rows that were added, edited or removed. So with a test that no row
// passes, it says whether there are none.
fn has_same_retired_names(before: State, after: State) -> Bool {
  after.retired_names.all_changes(before.retired_names, (_, _, _) => false)
}

fn saves_no_retired_name(before: State, after: State) -> Bool {
  after.corridors.all_changes(before.corridors, (_, _, new_corridor) => {
    after.first_retired_name(new_corridor else return true) is none
  })
}

fn may_change_routes(before: State, after: State, tx: Tx) -> Bool {
  after.routes.all_changes(before.routes, (_, old_route, new_route) => {
    match (old_route, new_route) {
      (none, some(route)) => access.may_book(tx, route)
      (some(route), none) => access.may_cancel(tx.user_id, tx.role, route)
      else => false
    }
  })
}

fn may_change_corridors(before: State, after: State, tx: Tx) -> Bool {
  after.corridors.all_changes(before.corridors, (_, _, _) => tx.role >= manager_role)
}

// Whether the route that's stored under this name is apart from every bus, including its own.
spec fn State.is_apart(self, name: Text, route: Route) -> Bool {
  every other_name: Text {
    if @routes.row(other_name) is some(other) {
      every meeting: Meeting {
        if name == other_name {
          not meeting.happens(route, route) or meeting.bus == meeting.other_bus
        } else {
          not meeting.happens(route, other) and not meeting.happens(other, route)
        }
      }
    }
  }
}

fn new_routes_are_clear(before: State, after: State) -> Bool {
  // This check is enough, whatever the change did.
  claim if result and before.keeps_buses_apart() { after.keeps_buses_apart() }

  // It refuses no change that keeps buses apart.
  claim if after.keeps_buses_apart() { result }

  for row in after.routes.all() {
    invariant every name: Text {
      if after.routes.row(name) is some(route) and not _rest.rows_left().has(name) {
        before.routes.row(name) == some(route) or after.is_apart(name, route)
      }
    }

    (name, route) = (row.key(), row.value())
    if before.routes.get(name) != some(route) and not after.has_room_for(name, route) {
      return false
    }
  }

  true
}

fn State.has_room_for(self, name: Text, route: Route) -> Bool {
  proved require @routes.row(name) == route
  claim result == @is_apart(name, route)

  for row in @routes.all() {
    if row.key() != name and not route.is_clear_of(row.value()) { return false }
  }

  route.is_clear_of_itself()
}
