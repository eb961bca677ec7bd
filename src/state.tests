// These tests break each rule in `State.rules` on purpose. The HTTP routes never do, so nothing
// else would notice if a rule were weakened or removed.
import ./corridor { Station }

// Returns the rule that stops this user from making the edit, or "" if none does.
fn broken_rule(before: State, user: Str, role: Int, make_edit: fn(edit State)) -> Text {
  var after = copy before, tx = saved_state.fake_tx(user, Moment.epoch(), role)
  make_edit(edit after)
  saved_state.run_rules(before, after, edit tx)
  tx.broken_rule?.text() else ""
}

fn short_corridor() -> Corridor {
  Corridor {
    stations: [
      Station { name: "a", bays: ["1", "2"], run_seconds: 0, dwell_seconds: 30 },
      Station { name: "b", bays: ["1"], run_seconds: 100, dwell_seconds: 20 },
    ],
  }
}

fn add_corridors(edit state: State, count: Int) {
  for i in 0..count { state.corridors.put("c{i}", short_corridor()) }
}

test "only a manager changes a corridor" {
  expect broken_rule(State {}, "marta", 2, state => add_corridors(edit state, 1)) == ""
  expect broken_rule(State {}, "ann", 1, state => add_corridors(edit state, 1))
    == "only a manager changes a corridor"
}

test "there are at most 1,000 corridors" {
  expect broken_rule(State {}, "marta", 2, state => add_corridors(edit state, 1_000)) == ""
  expect broken_rule(State {}, "marta", 2, state => add_corridors(edit state, 1_001))
    == "There are too many corridors."
}
