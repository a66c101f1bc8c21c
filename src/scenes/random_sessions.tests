// Random sessions, in which each reply is compared with the slow model's.
import server/scenarios
import ./comparing { expect_listings, say_to_both }
import ./console { Stop, indented_lines, restart, say, with_server }
import ./model { Model }
import ./random_commands { Commands }

with scenarios

// Runs a session for each seed, with and without tied routes. It sends the opening's lines and then
// each step's, and calls `after_step` for the test's own checks.
fn each_session(
  seeds: Int,
  steps: Int,
  restart_every: Int?,
  opening: fn(edit Commands) -> List<Text>,
  next: fn(edit Commands, Model) -> List<Text>,
  after_step: fn(edit Model),
) {
  var commands = Commands.new(seed: each(0..seeds), has_ties: each(true, false))
  var expected = Model {}
  with_server(() => {
    for line in opening(edit commands) { say_to_both(edit expected, line) }
    for step in 1..=steps {
      for line in next(edit commands, expected) { say_to_both(edit expected, line) }
      if restart_every is some(interval) and step % interval == 0 { restart(Stop.all[step % 3]) }
      after_step(edit expected)
    }
  })
}

test "random sessions agree with the model, across restarts" {
  each_session(
    seeds: 25,
    steps: 80,
    restart_every: 7,
    Commands.opening,
    Commands.next,
    expected => {
      expect_listings(expected)
      say_to_both(edit expected, "approve")
      expect indented_lines(say("approved")) == expected.listing("approved")
    },
  )
}

test "random steers and closures agree with the model" {
  each_session(
    seeds: 20,
    steps: 60,
    restart_every: none,
    Commands.opening_for_steering,
    Commands.next_steering,
    expected => expect_listings(expected),
  )
}

test "random splits agree with the model, and cut off no name and set aside no steer" {
  each_session(
    seeds: 15,
    steps: 40,
    restart_every: none,
    Commands.opening_for_steering,
    Commands.next_splitting,
    expected => expect_listings(expected),
  )
}

test "the approved plates are followed through random edits and restarts, as in the model" {
  each_session(
    seeds: 30,
    steps: 40,
    restart_every: 13,
    Commands.opening_with_approval,
    Commands.next_after_approval,
    expected => {
      for query in ["changes", "approved"] {
        expect indented_lines(say(query)) == expected.listing(query)
      }
    },
  )
}
