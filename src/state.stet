// The saved data. A restart in the middle of a class mustn't forget which plates are on a bar.
import server/saved_state
import server/store
import ./floor { Floor }

// The floor is saved whole. It's small, and its rules are about all the stations together.
pub type State { pub floor: Floor = Floor() }

pub State is store.Tables

pub State is saved_state.Stored {
  // Floor's own claims say what can be saved, and this says what can be saved after it.
  fn rules(before: State, after: State, edit tx: saved_state.Tx) {
    kept_rounds =
      tx.keeps_rule("a round isn't changed or lost", after.floor.respects_rounds_of(before.floor))
    proved require kept_rounds
  }
}

pub const database = saved_state.Database<State>.new()
