// Closing or reopening paths takes two steps: a trial, which saves nothing, and its confirmation.
import ../describe
import ../network { Closure, Network }
import ../plates { Arm, Replacement }
import ../refusal { Refusal }
import ../reply { Reply }
import ../state { State }

const unapproved_note = "note: this compares with wording that isn't approved yet; see changes"

// Only `try_out` makes one, so nothing can be confirmed that wasn't listed first.
pub type Trial {
  pub readonly closure: Closure,
  pub readonly revision: Int,
  pub readonly tried_on: ProofOnly<Network>,
  pub readonly listed: ProofOnly<List<Replacement>>,
}
  claim @tried_on.allows(@closure)
  claim @listed == plates_changed(@tried_on, @tried_on.after(@closure))

pub fn plates_changed(was: Network, now: Network) -> List<Replacement> {
  plates.replacements(was.schedule().plates, now.schedule().plates)
}

pub fn try_out(state: State, closure: Closure) -> (Trial, Reply) {
  claim succeeds == state.network.allows(closure)
  claim if succeeds {
    result.0.revision == state.revision and result.0.closure == closure and result.1.is_ok
  }

  claim if succeeds { identical(result.0.tried_on, state.network) }
  claim if succeeds {
    describe.replacements(result.0.listed).is_prefix_of(result.1.lines)
  }

  // Unless it warns her, the plates that it starts from are the approved ones.
  claim if succeeds and result.1.lines.last() != unapproved_note {
    every arm: Arm {
      plates.lines_on(state.network.schedule().plates, arm) == state.approved.wording_on(arm)
        and state.approved.wording_displaced_by(arm).is_empty()
    }
  }

  tried = state.network.after(closure)
  (before, after) = (state.network.schedule(), tried.schedule())
  changed = plates.replacements(before.plates, after.plates)

  var lines = describe.replacements(changed)
  lines += describe.problems(tried.overfull_arms(after.plates), after)
  if not state.approved.changes_to(before.plates).is_empty() { lines.push(unapproved_note) }

  summary = "{describe.closure(closure)} would change {changed.size.with_noun("plate")}"
  trial = Trial {
    closure,
    revision: state.revision,
    tried_on: proof_only(state.network),
    listed: proof_only(changed),
  }

  (trial, reply.ok("{summary}; confirm or cancel", lines))
}

pub fn confirm(edit state: State, trial: Trial) -> Reply {
  // After any edit, the list of plates that the trial gave may be wrong.
  claim if old state.revision != trial.revision { fails and identical(state, old state) }

  // Otherwise it's confirmed, and the plates change as listed. The rules in state.stet show that
  // the same revision means the same network.
  claim if old state.revision == trial.revision and identical(old state.network, trial.tried_on) {
    succeeds and result.is_ok and plates_changed(old state.network, state.network) == trial.listed
  }

  // Nothing changes but the status of the paths that were named.
  claim if succeeds {
    state.network.differs_by(old state.network, trial.closure.paths, trial.closure.status)
  }

  claim state.approved.has_same_wording(old state.approved)

  if state.revision != trial.revision { fail Refusal.stale_trial }
  state.edit_network(network => {
    network.apply_closure(trial.closure)
    reply.ok("confirmed {describe.closure(trial.closure)}")
  })
}
