// All that the server saves.
part standing

import server/saved_state
import server/store
import ./network { Network, Overfull, Split, TrailPath }
import ./plates { Arm, Line, Plates, Replacement }
import ./schedule { Schedule }
import ./values { Id }

pub type State {
  pub readonly network: Network = Network.new(),
  pub readonly revision: Int = 0,
  // The wording as it was last approved. Later edits to the network leave it alone.
  approved: store.Table<Arm, List<Line>> = store.Table(),
  // The approved name of each plate whose arm a split has renamed since, by the arm's name today.
  renamed: store.Table<Arm, Arm> = store.Table(),
  // For each part of a path that's been split since, the approved plates that lead onto it.
  parts: store.Table<Id, List<Arm>> = store.Table(),
}

pub State is store.Tables

pub State is saved_state.Stored {
  // These are proved of every change that's saved, whichever command makes it.
  fn rules(before: State, after: State, edit _tx: saved_state.Tx) {
    // The schedule's claims rely on this.
    proved require if before.network.has_distinct_names() { after.network.has_distinct_names() }

    // So a new junction has no steers, which the claims about a split rely on.
    proved require if before.network.has_no_loose_ends() { after.network.has_no_loose_ends() }

    // No edit renames or deletes an arm without the approved plates being followed through it.
    proved require if before.is_in_step() { after.is_in_step() }

    // The same revision always means the same network, which is how a trial is known to be fresh.
    proved require after.revision > before.revision
      or (after.revision == before.revision and identical(after.network, before.network))

    // A closed path never leaves the network, since it would be open if it were entered again.
    proved require every id: Id {
      if before.network.is_closed(id) { after.network.paths.row(id) is not none }
    }

    // The approved wording only ever changes to the network's own schedule, and only if that fits.
    proved require after.has_same_approval(before)
      or if after.network.schedule() returns made {
        after.has_approved(made) and after.network.has_room_for(made.plates)
      }
  }
}

pub proof fn new_state_has_distinct_names() { claim State {}.network.has_distinct_names() }

pub proof fn new_state_has_no_loose_ends() { claim State {}.network.has_no_loose_ends() }

pub proof fn new_state_is_in_step() { claim State {}.is_in_step() }

pub const database = saved_state.Database<State>.new()

// This is the only way to edit the network, so the same revision always means the same network.
pub fn State.edit_network<R: Owned, E>(edit self, make_edit: fn(edit Network) -> R fails E) -> R {
  claim @revision > old @revision

  @revision += 1
  make_edit(edit @network)
}

pub fn State.approved_plates(self) -> Plates { @approved.all().to_map() }

pub spec fn State.has_same_approval(self, other: State) -> Bool {
  identical(@approved, other.approved)
}

// Whether the approved wording is just that of this schedule.
spec fn State.has_approved(self, made: Schedule) -> Bool {
  every arm: Arm { @approved.row(arm) == made.plates.get(arm) }
}

// Approves the working schedule, unless it has overfull arms. Returns the schedule, and those arms.
pub fn State.approve(edit self) -> (Schedule, List<Overfull>) {
  claim identical(result.0, (old @network).schedule())
  claim result.1 == (old @network).overfull_arms(result.0.plates)
  claim result.1.is_empty() == @network.has_room_for(result.0.plates)
  claim if result.1.is_empty() { @has_approved(result.0) } else { identical(self, old self) }
  claim identical(self, State { ..old self, approved: @approved, renamed: @renamed, parts: @parts })

  // Each plate is then on the arm that it names, and leads onto just that arm's path.
  claim if result.1.is_empty() {
    every arm: Arm {
      @wording_on(arm) == plates.lines_on(result.0.plates, arm)
        and @displaced_wording(arm).is_empty()
        and every id: Id { @leads_onto(arm, id) == @was_approved_on(arm, id) }
    }
  }

  working = @network.schedule()
  overfull = @network.overfull_arms(working.plates)
  if overfull.is_empty() {
    @approved.clear()
    @renamed.clear()
    @parts.clear()
    for arm, lines in working.plates { @approved.put(arm, lines) }
  }

  (working, overfull)
}
