// These tests break each rule in `State.rules` on purpose. The HTTP routes never do, so nothing
// else would notice if a rule were weakened or removed.
import ./bay_rename { BayRename }
import ./samples { all_day_route, short_corridor }

// Returns the rule that stops this user from making the edit, or "" if none does.
fn broken_rule(before: State, user: Str, role: Int, make_edit: fn(edit State)) -> Text {
  var after = copy before, tx = saved_state.fake_tx(user, Moment.epoch(), role)
  make_edit(edit after)
  saved_state.run_rules(before, after, edit tx)
  tx.broken_rule?.text() else ""
}

fn add_corridors(edit state: State, count: Int) {
  for i in 0..count { state.corridors.put("c{i}", short_corridor()) }
}

test "only a manager changes a corridor" {
  expect broken_rule(State {}, "marta", 2, state => add_corridors(edit state, 1)) == ""
  expect broken_rule(State {}, "ann", 1, state => add_corridors(edit state, 1))
    == "only a manager changes a corridor"

  var before = State {}
  add_corridors(edit before, 1)
  expect broken_rule(before, "ann", 1, state => state.corridors.remove("c0"))
    == "only a manager changes a corridor"
}

test "there are at most 1,000 corridors" {
  expect broken_rule(State {}, "marta", 2, state => add_corridors(edit state, 1_000)) == ""
  expect broken_rule(State {}, "marta", 2, state => add_corridors(edit state, 1_001))
    == "There are too many corridors."
}

// Ann's route b1 leaves every five minutes from midnight, and uses bay 1 at both stations.
fn with_one_route() -> State {
  var state = State {}
  state.corridors.put("short", short_corridor())
  state.routes.put("b1", all_day_route(300, 0, ["1", "1"]))
  state
}

fn rule_against_booking(route: Route, user: Str = "ann", role: Int = 1) -> Text {
  broken_rule(with_one_route(), user, role, state => state.routes.put("b2", route))
}

const apart = "two buses never share a bay"
const on_corridor = "a route keeps to its corridor's bays and times"
const only_renamed = "a booked route is only edited by renaming a bay"
const permitted = "a route is only booked by its planner, or canceled by them or a manager"

test "two buses never share a bay" {
  expect rule_against_booking(all_day_route(300, 30, ["1", "1"])) == ""
  expect rule_against_booking(all_day_route(300, 29, ["1", "1"])) == apart
  expect rule_against_booking(all_day_route(29, 0, ["2", "2"])) == apart

  add_twins = broken_rule(with_one_route(), "ann", 1, state => {
    for name in ["b2", "b3"] { state.routes.put(name, all_day_route(300, 0, ["2", "2"])) }
  })

  expect add_twins == apart
}

test "a route keeps to its corridor's bays and times" {
  expect rule_against_booking(all_day_route(300, 0, ["2", "3"])) == on_corridor
  expect rule_against_booking(Route { ..all_day_route(300, 0, ["2", "2"]), corridor: "gone" })
    == on_corridor
  expect broken_rule(with_one_route(), "marta", 2, state => state.corridors.remove("short"))
    == on_corridor

  var slower = short_corridor()
  slower.stations[1] = corridor.Station { ..slower.stations[1], run_seconds: 101 }
  expect broken_rule(with_one_route(), "marta", 2, state => state.corridors.put("short", slower))
    == on_corridor
}

test "a booked route isn't moved to another bay, by its planner or a manager" {
  (user, role) = each(("ann", 1), ("marta", 2))
  route = all_day_route(300, 0, ["2", "2"])
  expect broken_rule(with_one_route(), user, role, state => state.routes.put("b1", route))
    == only_renamed
}

// A second corridor has the same bays, and its route b2 uses bay 1 half a minute after b1.
fn with_shared_bays() -> State {
  var state = with_one_route()
  state.corridors.put("twin", short_corridor())
  state.routes.put("b2", Route { ..all_day_route(300, 30, ["1", "1"]), corridor: "twin" })
  state
}

fn rename_first_bay(edit state: State) {
  BayRename { station: "a", bay: "1", new_name: "north" }.apply(edit state, "short") catch e {
    panic("the rename was refused: {e}")
  }
}

test "only a manager renames a bay" {
  expect broken_rule(with_shared_bays(), "marta", 2, state => rename_first_bay(edit state)) == ""
  expect broken_rule(with_shared_bays(), "ann", 1, state => rename_first_bay(edit state))
    == "only a manager changes a corridor"
}

// The ways in which a change could fall short of a rename, or go beyond one.
type Slip =
  | leaves_a_corridor_behind
  | moves_a_route_to_another_bay
  | shifts_a_route
  | gives_a_route_away
  | cancels_a_route
  | books_a_route
  | leaves_the_old_name_free
  | retires_another_name
  | adds_a_corridor

fn Slip.apply(self, edit state: State) {
  match self {
    :leaves_a_corridor_behind => {
      state.corridors.put("twin", short_corridor())
      state.routes.put("b2", Route { ..all_day_route(300, 30, ["1", "1"]), corridor: "twin" })
    }
    :moves_a_route_to_another_bay =>
      _ = state.routes.update("b2", route => { route.calls[0].bay = "2" })
    :shifts_a_route => _ = state.routes.update("b2", route => { route.schedule.shift = 31 })
    :gives_a_route_away => _ = state.routes.update("b2", route => { route.planner = "marta" })
    :cancels_a_route => state.routes.remove("b2")
    :books_a_route =>
      state.routes.put("b3", Route { ..all_day_route(300, 0, ["2", "2"]), planner: "marta" })
    :leaves_the_old_name_free => state.retired_names.remove(("a", "1"))
    :retires_another_name => state.retired_names.put(("a", "3"), ())
    :adds_a_corridor => state.corridors.put("new", short_corridor())
  }
}

test "a rename leaves no corridor or route behind, and does nothing else" {
  slip = each(Slip.all)
  rule = broken_rule(with_shared_bays(), "marta", 2, state => {
    rename_first_bay(edit state)
    slip.apply(edit state)
  })

  expect rule == only_renamed
}

test "a rename can't give a bay the name of another corridor's bay" {
  var before = with_one_route(), other = short_corridor(), renamed = short_corridor()
  other.stations[0].bays = ["north"]
  renamed.stations[0].bays = ["north", "2"]
  before.corridors.put("other", other)
  is_in_use = each(false, true)
  if is_in_use {
    before.routes.put("b2", Route { ..all_day_route(300, 0, ["north", "2"]), corridor: "other" })
  }

  rule = broken_rule(before, "marta", 2, state => {
    state.corridors.put("short", renamed)
    state.routes.put("b1", all_day_route(300, 0, ["north", "1"]))
  })

  expect rule == if is_in_use { apart } else { only_renamed }
}

test "only a rename retires a name or brings one back" {
  var before = State {}
  add_corridors(edit before, 1)
  before.corridors.put("short", short_corridor())
  expect broken_rule(before, "marta", 2, state => rename_first_bay(edit state)) == ""
  rename_first_bay(edit before)

  by_rename = "only a rename retires a name or brings one back"
  expect broken_rule(before, "marta", 2, state => add_corridors(edit state, 1)) == by_rename
  expect broken_rule(before, "marta", 2, state => state.retired_names.put(("a", "2"), ()))
    == by_rename
  brought_back = broken_rule(before, "marta", 2, state => {
    state.retired_names.remove(("a", "1"))
    add_corridors(edit state, 1)
  })

  expect brought_back == by_rename
}

test "a route is only booked by its planner, or canceled by them or a manager" {
  route = all_day_route(300, 0, ["2", "2"])
  expect rule_against_booking(route, "ann", 0) == permitted
  expect rule_against_booking(route, "bo", 1) == permitted

  for (user, role, rule) in [
    ("ann", 1, ""),
    ("marta", 2, ""),
    ("ann", 0, permitted),
    ("bo", 1, permitted),
  ] {
    expect broken_rule(with_one_route(), user, role, state => state.routes.remove("b1")) == rule
  }
}

test "there are at most 1,000 routes" {
  var before = with_one_route()
  for i in 1..each(999, 1_000) {
    before.routes.put("r{i}", all_day_route(86_400, 30 * i, ["2", "2"]))
  }

  rule = broken_rule(before, "ann", 1, state => {
    state.routes.put("last", all_day_route(86_400, 0, ["2", "2"]))
  })

  expect rule == if before.routes.size() == 999 { "" } else { "There are too many routes." }
}
