// Words the network, its plates and its warnings as lines of replies. Each command words its own
// last line.
import ./approved_plates { PlateId }
import ./network { Closure, Overfull, Place, Steer, TrailPath }
import ./plates { Arm, Line, Plates, Replacement }
import ./routes { Step }
import ./schedule { CutOff, Schedule, SetAside, Sign }
import ./values { PathId, PlaceId, Room }
import ./walking { Seconds }

// A path's own times are given to the minute. Only a plate rounds them further.
fn to_the_minute(seconds: Seconds) -> Text { walking.wording(Int(seconds).ceil_div(60)) }

pub fn path(id: PathId, entered: TrailPath) -> Text {
  measures = "{entered.length} m, up {entered.climb.up}, down {entered.climb.down}"
  times = "{to_the_minute(entered.seconds_out())} out, {to_the_minute(entered.seconds_back())} back"
  closed = if entered.status is :closed { "; closed" } else { "" }
  "{id}: {entered.from} to {entered.to}, {measures}; {times}{closed}"
}

pub fn place(id: PlaceId, entered: Place) -> Text { "{id}: {entered.name}, at {entered.junction}" }

pub fn place_here(entered: Place) -> Text { "here: {entered.name}" }

pub fn steer(entered: Steer) -> Text {
  status = if entered.is_in_force { "" } else { ", set aside" }
  "{entered.place} at {entered.post} by {entered.path}{status}"
}

pub fn signed_time(from: Step) -> Text {
  walking.wording(walking.signed_minutes(from.seconds_left))
}

pub fn walk(goal: Place, first: Step) -> Text {
  "{goal.name} is {signed_time(first)} from {first.leg.from}"
}

pub fn step(taken: Step) -> Text {
  "{taken.leg.from} by {taken.leg.path} to {taken.leg.to}, {signed_time(taken)} to go"
}

fn arm(which: Arm) -> Text { "{which.post}/{which.path} to {which.toward}" }

fn arm_in_use(which: Arm, count: Size, room: Room) -> Text {
  "{arm(which)}, {count} of {room}{if count > room { ", overfull" } else { "" }}"
}

pub fn arm_with_signs(which: Arm, signs: [Sign], room: Room) -> List<Text> {
  [arm_in_use(which, signs.size, room)] + signs.map(shown => "  {sign(shown)}")
}

fn sign(shown: Sign) -> Text {
  source = if shown.is_added { "added here" } else { "carried" }
  steered = if shown.is_steered { ", steered" } else { "" }
  "{line(shown.line)} ({shown.place}, {source}{steered})"
}

fn line(shown: Line) -> Text { "{shown.name} {walking.wording(shown.minutes)}" }

fn wording(lines: [Line]) -> Text { lines.map(shown => line(shown)).join(" | ") }

pub fn all_plates(all: Plates) -> List<Text> {
  all.keys().sorted().map(which => "{arm(which)}: {wording(all[which])}")
}

pub fn onto_closed_path(plate: PlateId) -> Text {
  "leads onto a closed path: {arm(plate.approved_name())}"
}

pub fn replacements(all: [Replacement]) -> List<Text> {
  all.flat_map(changed => replacement(changed))
}

fn replacement(changed: Replacement) -> List<Text> {
  was = "  was: {wording(changed.before)}"
  now = "  now: {wording(changed.after)}"
  if changed.before.is_empty() { return ["put up {arm(changed.arm)}", now] }
  if changed.after.is_empty() { return ["take down {arm(changed.arm)}", was] }
  ["replace {arm(changed.arm)}", was, now]
}

fn overfull(found: Overfull) -> Text {
  "{arm_in_use(found.arm, found.lines.size, found.room)}: {wording(found.lines)}"
}

fn cut_off(lost: CutOff) -> Text { "cut off: no open route from {lost.post} to {lost.name}" }

fn set_aside(ignored: SetAside) -> Text {
  "set aside: {ignored.name} at {ignored.post} by {ignored.path}"
}

pub fn warnings(names: [CutOff], steers: [SetAside]) -> List<Text> {
  names.map(lost => cut_off(lost)) + steers.map(ignored => set_aside(ignored))
}

pub fn problems(arms: [Overfull], made: Schedule) -> List<Text> {
  arms.map(found => overfull(found)) + warnings(made.cut_off, made.set_aside)
}

pub fn closure(planned: Closure) -> Text {
  action = match planned.status {
    :closed => "closing"
    :open => "reopening"
  }

  "{action} {planned.paths.map(id => "{id}").join(", ")}"
}
