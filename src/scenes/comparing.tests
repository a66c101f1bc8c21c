// Compares the server with the slow model.
import ./console { indented_lines, read_back, say, say_all }
import ./model { Model }

pub fn is_trial(line: Str) -> Bool { line.cut(' ').0 is "close" | "reopen" }

// Gives a line to the model and the server, and confirms it if it's a trial.
pub fn say_to_both(edit expected: Model, line: Str) {
  before = copy expected
  lost = if line.starts_with("split ") { lost_names_and_steers() } else { none }
  is_accepted = expected.run(line)
  reply = say(line)
  expect reply.lines().last()?.starts_with(if is_accepted { "OK " } else { "ERR " }) == true

  // A split cuts off no name and sets aside no steer, whatever the model says.
  if lost is some(before_split) { expect lost_names_and_steers() == before_split }

  if is_accepted and line.words().list() is ["steer", place, ..] {
    expect reply == expected.steered_reply("{place}")
  }

  if is_accepted and is_trial(line) {
    (lines, count) = before.trial(expected)
    expect indented_lines(reply) == lines
    expect reply.contains("would change {count.with_noun("plate")};")
    expect_listings(before)
    say_all(["confirm"])
  }
}

// The warnings of cut-off names and set-aside steers, without the path that a steer names.
fn lost_names_and_steers() -> List<Text> {
  warnings = indented_lines(say("check")).filter(line => not line.contains("overfull"))
  warnings.map(line => "{line.cut_text(" by ").0}")
}

pub fn expect_listings(expected: Model) {
  expect read_back() == expected.everything()
  expect say("schedule").ends_with("OK {expected.listing("schedule").size.with_noun("plate")}")
}
