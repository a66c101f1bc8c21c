// Carries out one client's requests. An edit is answered only once it's on disk.
import cores
import server/rules
import server/saved_state
import ./commands/approval
import ./commands/closures { Trial }
import ./commands/edits
import ./commands/posts
import ./commands/queries
import ./network { Network }
import ./protocol { Request, Verb }
import ./refusal { Refusal }
import ./reply { Reply }
import ./state { State, database }
import ./values { JunctionId }

pub type Session {
  pub readonly visiting: JunctionId? = none,
  pub readonly trial: Trial? = none,
  pub readonly has_quit: Bool = false,
}

pub fn Session.new() -> Session { Session {} }

// This comes before a command's arguments are even parsed. If a visit is refused, the edits that
// were meant for it mustn't land on the post before. Nor may a refused trial leave an earlier one
// to be confirmed in its place.
pub fn Session.begin(edit self, verb: Verb) {
  if verb is :visit { @visiting = none }
  if verb is :close | :reopen { @trial = none }
}

// A line with no command may be a misspelled visit or trial, so it ends both. Returns a line of the
// reply for each that there was.
pub fn Session.end_visit_and_trial(edit self) -> List<Text> {
  var ended = List<Text>()
  if @visiting.take() is some(post) { ended.push("left post {post}") }
  if @trial.take() is not none { ended.push("canceled the trial") }
  ended
}

spec fn is_edit(request: Request) -> Bool {
  request is :change(_) | :change_post(_) | :approve | :confirm
}

pub fn Session.run(edit self, request: Request) -> Reply {
  // An edit gets the reply of a change that the store has saved. Nothing else, such as a trial,
  // writes to the store.
  claim if is_edit(request) and succeeds {
    any saved_state.Database<State>.change<Reply>(_, _) returned saved { saved == result }
  }

  claim if not is_edit(request) { saved_state.Database.change never called }
  claim saved_state.Database.change.calls.size <= 1
  claim never uses saved_state.Store except [
    saved_state.Database.change,
    saved_state.Database.state,
  ]

  // A closure or a reopening is only applied to a trial's copy, or when she confirms it.
  claim never uses Network.apply_closure except [closures.try_out, closures.confirm]
  claim if request is not :confirm or old @trial is none { closures.confirm never called }

  // No post is edited without a visit.
  claim if old @visiting is none { posts.run never called }

  match request {
    :change(command) => change(state => edits.apply(edit state, command))
    :query(query) => look(state => queries.run(state, query))
    :visit(post) => {
      view = look(state => posts.show(state.network, post))
      @visiting = post
      view
    }
    :change_post(command) => {
      post = @post()
      change(state => state.edit_network(network => posts.run(edit network, post, command)))
    }
    :show => {
      post = @post()
      look(state => posts.show(state.network, post))
    }
    :leave => {
      post = @visiting.take() else fail Refusal.not_visiting
      reply.ok("left post {post}")
    }
    :approve => change(state => approval.approve(edit state))
    :try_out(closure) => {
      (trial, effects) = look(state => closures.try_out(state, closure))
      @trial = trial
      effects
    }
    :confirm => {
      trial = @trial else fail Refusal.no_trial
      confirmation = change(state => closures.confirm(edit state, trial))
      @trial = none
      confirmation
    }
    :cancel => {
      _ = @trial.take() else fail Refusal.no_trial
      reply.ok("canceled the trial")
    }
    :help => reply.ok("help", protocol.help())
    :quit => {
      @has_quit = true
      reply.ok("goodbye")
    }
  }
}

fn Session.post(self) -> JunctionId { @visiting else fail Refusal.not_visiting }

// Runs `apply` on a draft of the State, which is saved unless it fails.
fn change(apply: pure fn(edit State) -> Reply fails Refusal uses nothing) -> Reply {
  database.change(rules.no_caller(), (state, _) => apply(edit state))
}

// Runs `work` on a snapshot of the State. Other clients are served meanwhile.
fn look<T: Copy + Owned>(work: pure fn(State) -> T fails Refusal uses nothing) -> T {
  snapshot = database.state()
  cores.compute(() => work(snapshot)) else fail Refusal.interrupted
}
