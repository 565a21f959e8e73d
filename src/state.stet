// The stored data, and the rules that every change to it follows.
import server/saved_state { Tx }
import server/store
import ./dump { Dump }

// Everyone in the shop may see every row. A dump's key is its id, and ids are in the order of
// saving.
pub type State { pub dumps: store.Table<Text, Dump> = store.Table() }
pub State is store.Tables

pub const database = saved_state.Database<State>.new()

pub State is saved_state.Stored {
  keeps_members = true

  fn rules(before: State, after: State, edit tx: Tx) {
    // A new table won't compile until it's listed here.
    State { dumps } = after

    labels_stay = dumps.all_old_rows(before.dumps, _ => false)
    tx.guard_rule("a dump's labels never change", labels_stay)
  }
}
