// The lines that replies are made of.
import ./network { Place, TrailPath }
import ./values { Id }
import ./walking { Seconds }

// A path's own times are given to the minute. Only a plate rounds them further.
fn to_the_minute(seconds: Seconds) -> Text { walking.wording(Int(seconds).ceil_div(60)) }

pub fn path(id: Id, entered: TrailPath) -> Text {
  measures = "{entered.length} m, up {entered.climb.up}, down {entered.climb.down}"
  times = "{to_the_minute(entered.seconds_out())} out, {to_the_minute(entered.seconds_back())} back"
  "{id}: {entered.from} to {entered.to}, {measures}; {times}"
}

pub fn place(id: Id, entered: Place) -> Text { "{id}: {entered.name}, at {entered.junction}" }
