// Why a rename needs no clash check.
part of bay_rename

// Any two buses that met after a rename would have met before it.
proof fn a_rename_keeps_buses_apart(rename: BayRename, before: State, after: State) {
  claim if rename.describes(before, after) and before.keeps_buses_apart() {
    after.keeps_buses_apart()
  }

  prove every name: Text {
    every other_name: Text {
      every it: Meeting {
        if rename.describes(before, after)
            and before.keeps_buses_apart()
            and after.routes.row(name) is some(route)
            and after.routes.row(other_name) is some(other)
            and it.happens(route, other) {
          name == other_name and it.bus == it.other_bus
        }
      }
    }
  } by {
    prove before.routes.row(name) is some(was)
      and before.routes.row(other_name) is some(other_was)
      and Meeting {
        ..it,
        call: rename.undone(it.call),
        other_call: rename.undone(it.other_call),
      }.happens(was, other_was)
  }
}

spec fn BayRename.undone(self, call: Call) -> Call {
  if call.station == @station and call.bay == @new_name { Call { ..call, bay: @bay } } else { call }
}
