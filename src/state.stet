// The stored data, and the rules that every change to it has to follow.
import server/saved_state { Tx }
import server/store
import ./names { Name }

pub const registrar_role = 1

pub data Club { name: Name }

pub type State {
  pub clubs: store.Table<Text, Club> = store.Table(),
  pub coaches: store.Table<Text, Text> = store.Table(),  // each coach's club, by account id
}

pub State is store.Tables

pub const database = saved_state.Database<State>.new()

pub State is saved_state.Stored {
  keeps_members = true

  fn rules(before: State, after: State, edit tx: Tx) {
    // A new table won't compile until it's listed here.
    State { clubs, coaches } = after

    records_untouched = clubs.all_changes(before.clubs, (_, _, _) => false)
      and coaches.all_changes(before.coaches, (_, _, _) => false)
    tx.guard_rule(
      "only the registrar changes the federation's records",
      tx.role >= registrar_role or records_untouched,
    )
  }
}
