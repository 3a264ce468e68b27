// The stored data, and the rules that every change to it has to follow.
import json { Json }
import server/saved_state { Tx }
import server/store
import ./units { Label, Length }

// Each role includes the ones with a lower rank. The rank is what's stored with an account.
pub table Role | rank: Int {
  inspector    | 0
  manager      | 1
  admin        | 2
}

pub data Roller is Json { name: Label, circumference_mm: Length }

pub type Rollers = List<Roller> where it.size <= 20, "can have at most 20 rollers"

pub data Loom { rollers: Rollers }

pub type State { pub looms: store.Table<Text, Loom> = store.Table() }
pub State is store.Tables

pub const database = saved_state.Database<State>.new()

pub State is saved_state.Stored {
  keeps_members = true

  fn rules(before: State, after: State, edit tx: Tx) {
    State { looms } = after  // A new table won't compile until it's listed here.
    is_manager = tx.role >= Role.manager.rank

    only_managers = looms.all_changes(before.looms, (_, _, _) => is_manager)
    tx.guard_rule("only a manager changes a loom", only_managers)
  }
}
