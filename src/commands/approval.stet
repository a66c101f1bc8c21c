// The commands that check the working schedule and approve it.
import ../describe
import ../network { Network, Overfull }
import ../reply { Reply }
import ../schedule { Schedule }
import ../state { State }

// The lines that report the schedule's overfull arms, cut-off names and set-aside steers.
fn problems_of(network: Network) -> List<Text> {
  working = network.schedule()
  describe.problems(network.overfull_arms(working.plates), working)
}

pub fn check(network: Network) -> Reply {
  claim result.is_ok == network.has_room_for(network.schedule().plates)
  claim result.lines == problems_of(network)

  working = network.schedule()
  report(working, network.overfull_arms(working.plates), "ready to approve")
}

pub fn approve(edit state: State) -> Reply {
  claim result.is_ok == (old state.network).has_room_for((old state.network).schedule().plates)
  claim result.lines == problems_of(old state.network)
  claim identical(state.network, old state.network)

  (working, overfull) = state.approve()
  report(working, overfull, "approved")
}

// Lists the plates as they were approved, and then warns of those that lead onto a closed path.
pub fn approved(state: State) -> Reply {
  lines = describe.all_plates(state.approved.as_approved())
  warnings =
    state.approved.onto_closed_paths(state.network).map(plate => describe.onto_closed_path(plate))
  reply.ok(lines.size.with_noun("approved plate"), lines + warnings)
}

// Lists the work that would bring the approved plates up to date.
pub fn changes(state: State) -> Reply {
  changed = state.approved.changes_to(state.network.schedule().plates)
  lines = describe.replacements(changed)
  reply.ok("{changed.size.with_noun("plate")} changed since the last approval", lines)
}

fn report(working: Schedule, overfull: [Overfull], verdict: Str) -> Reply {
  lines = describe.problems(overfull, working)
  if overfull.is_empty() {
    reply.ok("{working.plates.size.with_noun("plate")} {verdict}", lines)
  } else {
    reply.refused("can't be approved with {overfull.size.with_noun("overfull arm")}", lines)
  }
}
