// All that the server saves.
import server/saved_state
import server/store
import ./network { Network, Overfull }
import ./plates { Arm, Line, Plates }
import ./schedule { Schedule }

pub type State {
  pub readonly network: Network = Network.new(),
  pub readonly revision: Int = 0,
  // The wording as it was last approved. Later edits to the network leave it alone.
  approved: store.Table<Arm, List<Line>> = store.Table(),
}

pub State is store.Tables

pub State is saved_state.Stored {
  // These are proved of every change that's saved, whichever command makes it.
  fn rules(before: State, after: State, edit _tx: saved_state.Tx) {
    // The schedule's claims rely on this.
    proved require if before.network.has_distinct_names() { after.network.has_distinct_names() }
  }
}

pub proof fn new_state_has_distinct_names() { claim State {}.network.has_distinct_names() }

pub const database = saved_state.Database<State>.new()

// This is the only way to edit the network, so the same revision always means the same network.
pub fn State.edit_network<R: Owned, E>(edit self, make_edit: fn(edit Network) -> R fails E) -> R {
  claim @revision > old @revision

  @revision += 1
  make_edit(edit @network)
}

pub fn State.approved_plates(self) -> Plates { @approved.all().to_map() }

// Approves the schedule, unless it has overfull arms. Returns those.
pub fn State.approve(edit self, working: Schedule) -> List<Overfull> {
  claim result.is_empty() == every arm, lines in working.plates { lines.size <= @network.room(arm) }
  claim if result.is_empty() {
    every arm: Arm { @approved.row(arm) == working.plates.get(arm) }
  } else {
    identical(self, old self)
  }

  overfull = @network.overfull_arms(working.plates)
  if not overfull.is_empty() { return overfull }

  @approved.clear()
  for arm, lines in working.plates { @approved.put(arm, lines) }
  []
}
