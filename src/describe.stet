// The lines that replies are made of.
import ./network { Place, TrailPath }
import ./routes { Step }
import ./values { Id }
import ./walking { Seconds }

// A path's own times are given to the minute. Only a plate rounds them further.
fn to_the_minute(seconds: Seconds) -> Text { walking.wording(Int(seconds).ceil_div(60)) }

pub fn path(id: Id, entered: TrailPath) -> Text {
  measures = "{entered.length} m, up {entered.climb.up}, down {entered.climb.down}"
  times = "{to_the_minute(entered.seconds_out())} out, {to_the_minute(entered.seconds_back())} back"
  "{id}: {entered.from} to {entered.to}, {measures}; {times}"
}

pub fn place(id: Id, entered: Place) -> Text { "{id}: {entered.name}, at {entered.junction}" }

fn signed_time(from: Step) -> Text { walking.wording(walking.signed_minutes(from.seconds_left)) }

pub fn walk(goal: Place, first: Step) -> Text {
  "{goal.name} is {signed_time(first)} from {first.leg.from}"
}

pub fn step(taken: Step) -> Text {
  "{taken.leg.from} by {taken.leg.path} to {taken.leg.to}, {signed_time(taken)} to go"
}
