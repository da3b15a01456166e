// The stored data, and the rules that every change to it has to pass.
import server/saved_state { Tx }
import server/store
import ./access

pub type Name = Text where 1 <= it.size <= 200

// One condenser during one shutdown.
pub data Inspection { name: Name }

pub type State { pub inspections: store.Table<Text, Inspection> = store.Table() }
pub State is store.Tables

pub const database = saved_state.Database<State>.new()

pub State is saved_state.Stored {
  keeps_members = true

  fn rules(before: State, after: State, edit tx: Tx) {
    State { inspections } = after  // A new table won't compile until it's listed here.

    set_once = inspections.all_changes(before.inspections, (_, was, _) => {
      was is none and access.is_engineer(tx.role)
    })

    tx.guard_rule("an engineer sets an inspection's terms, once", set_once)
  }
}
