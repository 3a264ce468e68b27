// The stored data, and the rules that every change to it has to follow.
import json { Json }
import server/saved_state { Tx }
import server/store
import ./units { Label, Length }

// Each role includes the ones with a lower rank. The rank is what's stored with an account.
pub table Role | rank: Int {
  inspector    | 0
  manager      | 1
  admin        | 2
}

pub data Roller is Json { name: Label, circumference_mm: Length }

pub type Rollers = List<Roller> where it.size <= 20, "can have at most 20 rollers"

pub data Loom { rollers: Rollers }

// A cloth is one piece as the loom wove it, however it's cut later. `woven` holds its length.
pub type Stage = weaving | woven(Length)
pub data Cloth { loom: Text, started_at: Moment, stage: Stage }

pub fn Cloth.woven_mm(self) -> Length? {
  match @stage {
    :weaving => none
    :woven(length) => length
  }
}

pub type State {
  pub looms: store.Table<Text, Loom> = store.Table(),
  pub cloths: store.Table<Text, Cloth> = store.Table(),
}

pub State is store.Tables

pub const database = saved_state.Database<State>.new()

pub State is saved_state.Stored {
  keeps_members = true

  fn rules(before: State, after: State, edit tx: Tx) {
    State { looms, cloths } = after  // A new table won't compile until it's listed here.
    is_manager = tx.role >= Role.manager.rank

    only_managers = looms.all_changes(before.looms, (_, _, _) => is_manager)
    tx.guard_rule("only a manager changes a loom", only_managers)

    same_loom =
      cloths.all_changes(before.cloths, (_, was, now) => { was is none or now?.loom == was?.loom })

    tx.guard_rule("a cloth stays with the loom that wove it", same_loom)
  }
}
