// The saved data. A restart in the middle of a class mustn't forget which plates are on a bar.
import server/saved_state
import server/store
import ./floor { Floor }

// The floor is saved whole. It's small, and its rules are about all the stations together.
pub type State { pub floor: Floor = Floor() }

pub State is store.Tables

pub State is saved_state.Stored {
  // Floor's own claims cover every change.
  fn rules(_before: State, _after: State, edit _tx: saved_state.Tx) {}
}

pub const database = saved_state.Database<State>.new()
