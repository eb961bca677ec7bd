import ./corridor { Station }
import ./samples { all_day_route, short_corridor }

// A corridor like the short one, with these bays at a.
fn with_bays_at_a(bays: List<Name>) -> Corridor {
  var changed = short_corridor()
  changed.stations[0] = Station { ..changed.stations[0], bays }
  changed
}

// Bay 1 at a is shared by the first two corridors, and by a route of each.
fn network(shared_bay: Name) -> State {
  var state = State()
  state.corridors.put("short", with_bays_at_a([shared_bay, "2"]))
  state.corridors.put("branch", with_bays_at_a(["3", shared_bay]))
  state.corridors.put("apart", with_bays_at_a(["4"]))
  state.routes.put("b1", all_day_route(300, 0, [shared_bay, "1"]))
  state.routes.put("b2", all_day_route(300, 0, ["2", "2"]))
  state.routes.put("b3", Route { ..all_day_route(300, 30, [shared_bay, "1"]), corridor: "branch" })
  state
}

fn expect_same_rows(state: State, expected: State) {
  expect state.corridors.all().to_list() == expected.corridors.all().to_list()
  expect state.routes.all().to_list() == expected.routes.all().to_list()
}

test "a bay is renamed in every corridor and route that has it, and at no other station" {
  var state = network("1")
  BayRename { station: "a", bay: "1", new_name: "north" }.apply(edit state, each("short", "branch"))
  expect_same_rows(state, network("north"))
}

test "the bay has to be this corridor's, and its new name mustn't be any corridor's there" {
  var state = network("1")
  (rename, field) = each(
    (BayRename { station: "c", bay: "1", new_name: "north" }, "station"),
    (BayRename { station: "a", bay: "3", new_name: "north" }, "bay"),
    (BayRename { station: "a", bay: "1", new_name: "1" }, "new_name"),
    (BayRename { station: "a", bay: "1", new_name: "2" }, "new_name"),
    (BayRename { station: "a", bay: "1", new_name: "3" }, "new_name"),
    (BayRename { station: "a", bay: "1", new_name: "4" }, "new_name"),
  )

  rename.apply(edit state, "short") catch e {
    expect e.status == 400 and error.field_of(e) == field
    return expect_same_rows(state, network("1"))
  }

  panic("the rename wasn't refused")
}
