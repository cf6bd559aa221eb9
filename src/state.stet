// What is saved on disk, which is the whole plant.
import server/saved_state
import server/store
import ./layout { Layout }
import ./plant { Plant }

pub type State {
  pub plant: Plant = Plant(layout.standard()),
  is_installed: Bool = false,  // Until then, the plant is only a placeholder.
}

pub State is store.Tables

pub State is saved_state.Stored {
  // The plant's rules are claims on its own types.
  fn rules(_before: State, _after: State, edit _tx: saved_state.Tx) {}
}

pub const database = saved_state.Database<State>.new()

// Builds the plant on the first start. A saved one is never replaced, as that would end a lockout.
pub fn State.install(edit self, chosen: Layout) {
  claim @is_installed
  claim if old @is_installed { identical(@plant, old @plant) }

  if not @is_installed { @plant = Plant(chosen) }
  @is_installed = true
}
