// The commands that check the working schedule and approve it.
import ./describe
import ./network { Network, Overfull }
import ./reply { Reply }
import ./schedule { Schedule }
import ./state { State }

pub fn check(network: Network) -> Reply {
  working = network.schedule()
  report(working, network.overfull_arms(working.plates), "ready to approve")
}

pub fn approve(edit state: State) -> Reply {
  working = state.network.schedule()
  overfull = state.approve(working)
  report(working, overfull, "approved")
}

fn report(working: Schedule, overfull: [Overfull], verdict: Str) -> Reply {
  lines = overfull.map(arm => describe.overfull(arm))
    + working.cut_off.map(lost => describe.cut_off(lost))
  if overfull.is_empty() {
    reply.ok("{working.plates.size.with_noun("plate")} {verdict}", lines)
  } else {
    reply.refused("can't be approved with {overfull.size.with_noun("overfull arm")}", lines)
  }
}
