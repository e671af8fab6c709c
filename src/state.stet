// The stored data, and the rules that every change to it has to pass.
import server/private_rows { Private }
import server/saved_state { Tx }
import server/store
import ./stretches { Millimeters }

pub type Name = Text where 1 <= it.char_count() <= 200

pub data Bridge { name: Name, growth_limit_mm: Millimeters }

// Each key begins with a bridge's id, and that bridge owns the row.
pub type State { pub bridges: store.Table<Text, Private<Bridge>> = store.Table() }
pub State is store.Tables

pub const database = saved_state.Database<State>.new()

pub State is saved_state.Stored {
  keeps_members = true

  fn rules(before: State, after: State, edit tx: Tx) {
    State { bridges } = after  // A new table won't compile until it's listed here.

    is_kept = bridges.all_changes(before.bridges, (id, _, row) => row?.owner == id)
    tx.guard_rule("a bridge is never removed or given to another", is_kept)
  }
}
