// What is saved on disk, which is the whole plant.
import server/saved_state
import server/store
import ./layout
import ./plant { Plant }

pub type State { pub plant: Plant = Plant(layout.standard()) }

pub State is store.Tables

pub State is saved_state.Stored {
  // The plant's rules are claims on its own types.
  fn rules(_before: State, _after: State, edit _tx: saved_state.Tx) {}
}

pub const database = saved_state.Database<State>.new()
