// Closing or reopening paths takes two steps: a trial, which saves nothing, and its confirmation.
import ./describe
import ./network { Closure }
import ./plates
import ./refusal { Refusal }
import ./reply { Reply }
import ./state { State }

// Only `try_out` makes one, so nothing can be confirmed that wasn't listed first.
pub type Trial { closure: Closure, pub readonly revision: Int }

pub fn try_out(state: State, closure: Closure) -> (Trial, Reply) {
  claim if succeeds { result.0.revision == state.revision }

  var tried = copy state.network

  // allow(lost-edit): a trial is a dry run.
  tried.apply_closure(closure)
  (before, after) = (state.network.schedule(), tried.schedule())
  changed = plates.replacements(before.plates, after.plates)

  var lines = changed.flat_map(replacement => describe.replacement(replacement))
  lines += describe.problems(tried.overfull_arms(after.plates), after.cut_off)
  approved = state.approved_plates()
  if not approved.is_empty() and approved != before.plates {
    lines.push("note: this compares with wording that isn't approved yet; see changes")
  }

  summary = "{describe.closure(closure)} would change {changed.size.with_noun("plate")}"
  (Trial { closure, revision: state.revision }, reply.ok("{summary}; confirm or cancel", lines))
}

pub fn confirm(edit state: State, trial: Trial) -> Reply {
  // After any edit, the list of plates that the trial gave may be wrong.
  claim if old state.revision != trial.revision { fails and identical(state, old state) }

  if state.revision != trial.revision { fail Refusal.stale_trial }
  state.edit_network(network => {
    network.apply_closure(trial.closure)
    reply.ok("confirmed {describe.closure(trial.closure)}")
  })
}
