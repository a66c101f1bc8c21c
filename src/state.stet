// All that the server saves.
import server/saved_state
import server/store
import ./network { Network }

pub type State { pub network: Network = Network.new() }

pub State is store.Tables

pub State is saved_state.Stored {
  fn rules(_before: State, _after: State, edit _tx: saved_state.Tx) {}
}

pub const database = saved_state.Database<State>.new()
