// All that the server saves.
import server/saved_state
import server/store
import ./approved_plates { ApprovedPlates, PlateId }
import ./network { Network, Overfull, Split }
import ./plates { Arm }
import ./schedule { Schedule }
import ./values { PathId }

pub type State {
  pub readonly network: Network = Network.new(),
  pub readonly revision: Int = 0,
  pub readonly approved: ApprovedPlates = ApprovedPlates.new(),
}

pub State is store.Tables { approved as store.flat }

pub State is saved_state.Stored {
  // These are proved of every change that's saved, whichever command makes it.
  fn rules(before: State, after: State, edit _tx: saved_state.Tx) {
    // The schedule's claims rely on this.
    proved require if before.network.has_distinct_names() { after.network.has_distinct_names() }

    // So a new junction has no steers, which the claims about a split rely on.
    proved require if before.network.has_no_loose_ends() { after.network.has_no_loose_ends() }

    // No edit renames or deletes an arm without the approved plates being followed through it.
    proved require if before.is_in_step() { after.is_in_step() }

    // The same revision always means the same network, which is how a trial is known to be fresh.
    proved require after.revision > before.revision
      or (after.revision == before.revision and identical(after.network, before.network))

    // A closed path never leaves the network, since it would be open if it were entered again.
    proved require every id: PathId {
      if before.network.is_closed(id) { after.network.paths.row(id) is not none }
    }

    // The approved wording only ever changes to the network's own schedule, and only if that fits.
    proved require after.approved.has_same_wording(before.approved)
      or if after.network.schedule() returns made {
        after.approved.has_wording(made.plates) and after.network.has_room_for(made.plates)
      }
  }
}

pub fn State.new() -> State { State {} }

pub spec fn State.is_in_step(self) -> Bool { @approved.is_in_step_with(@network) }

pub proof fn new_state_has_distinct_names() { claim State {}.network.has_distinct_names() }

pub proof fn new_state_has_no_loose_ends() { claim State {}.network.has_no_loose_ends() }

pub proof fn new_state_is_in_step() { claim State {}.is_in_step() }

pub const database = saved_state.Database<State>.new()

// This is the only way to edit the network, so the same revision always means the same network.
pub fn State.edit_network<R: Owned, E>(edit self, make_edit: fn(edit Network) -> R fails E) -> R {
  claim @revision > old @revision

  @revision += 1
  make_edit(edit @network)
}

// A split renames arms and a deletion removes them, so the approved plates have to follow these
// two.
pub fn State.split_path(edit self, split: Split) {
  whole = @network.path(split.path)
  @edit_network(network => network.split_path(split))
  @approved.follow_split(split, whole)
}

pub fn State.delete_path(edit self, id: PathId) {
  deleted = @network.path(id)
  @edit_network(network => network.delete_path(id))
  @approved.follow_deletion(id, deleted)
}

// Approves the working schedule, unless it has overfull arms. Returns the schedule, and those arms.
pub fn State.approve(edit self) -> (Schedule, List<Overfull>) {
  claim identical(result.0, (old @network).schedule())
  claim result.1 == (old @network).overfull_arms(result.0.plates)
  claim result.1.is_empty() == @network.has_room_for(result.0.plates)
  claim if result.1.is_empty() {
    @approved.has_wording(result.0.plates)
  } else {
    identical(self, old self)
  }

  claim identical(self, State { ..old self, approved: @approved })

  // Each plate is then on the arm that it names, and leads onto just that arm's path.
  claim if result.1.is_empty() {
    (every arm: Arm {
      @approved.wording_on(arm) == plates.lines_on(result.0.plates, arm)
        and @approved.wording_displaced_by(arm).is_empty()
    })
      and every plate: PlateId {
        every id: PathId {
          @approved.leads_onto(@network, plate, id)
            == @approved.was_approved_on(@network, plate, id)
        }
      }
  }

  working = @network.schedule()
  overfull = @network.overfull_arms(working.plates)
  if overfull.is_empty() { @approved.replace_with(working.plates) }
  (working, overfull)
}
