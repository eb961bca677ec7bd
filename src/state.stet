// The stored data, and the rules that every change to it has to pass.
import server/saved_state { Tx }
import server/store
import ./access { manager_role }
import ./corridor { Corridor }

const max_corridors = 1_000

pub type State { pub corridors: store.Table<Text, Corridor> = store.Table() }
pub State is store.Tables

pub const database = saved_state.Database<State>.new()

pub State is saved_state.Stored {
  keeps_members = true

  fn rules(before: State, after: State, edit tx: Tx) {
    // A new table won't compile until it's listed here.
    State { corridors } = after

    by_manager = corridors.all_changes(before.corridors, (_, _, _) => tx.role >= manager_role)
    tx.guard_rule("only a manager changes a corridor", by_manager)

    tx.guard_rule(
      "there are at most 1,000 corridors",
      corridors.size() <= max_corridors,
      message: "There are too many corridors.",
    )
  }
}
