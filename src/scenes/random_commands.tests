// Makes up a cartographer's session, in a network that's small enough for the model.
import random
import ./model { Model }

// Junctions, paths and places use the same ids, and some ids begin with others. Some names are ids
// too, and some differ only in case. So a lookup by the wrong one finds the wrong thing.
const ids: List<Text> = ["a", "a-1", "a1", "ab", "b", "c"]
const path_ids: List<Text> = ids + ["a-2", "b1", "d", "e", "f", "g"]
const names: List<Text> = ["c", "b", "Old Well", "a1", "Hut", "a", "HUT", "Zinne", "old well", "ab"]

// These are few, since only steers for the same place get in each other's way.
const steered_places: List<Text> = ["a", "a-1"]

// Splits enter these, which no opening does.
const split_junctions: List<Text> = ["a-3", "d", "h", "i", "j"]
const split_paths: List<Text> = ["a-3", "aa", "c1", "h", "i", "j", "k"]

pub type Commands { rng: random.Rng, has_ties: Bool }

pub fn Commands.new(seed: Int, has_ties: Bool) -> Commands {
  Commands { rng: random.new(seed), has_ties }
}

pub fn Commands.opening(edit self) -> List<Text> {
  var lines = ids.map(id => "junction {id}") + ["standard 3"]
  for at, id in ids {
    lines.push("place {id} {ids[(at + 1) % ids.size]} {names[at]}")
  }

  for _ in 0..8 { lines.push(@path()) }
  lines
}

// The lines of one step. Most are accepted by a network like `current`.
pub fn Commands.next(edit self, current: Model) -> List<Text> {
  (post, place) = (@pick(ids), @pick(ids))
  match @rng.below(35) {
    0..=2 => [@path()]
    3..=6 => [@closure(current)]
    7 => ["length {@known_path(current)} {@length()}"]
    8 => ["climb {@known_path(current)} {@climb()}"]
    9 => ["rename {place} {@pick(names)}"]
    10 => ["delete path {@known_path(current)}", @path()]
    11 => ["delete place {place}", "place {place} {post} {@pick(names)}"]
    12 => @replace_junction(current, post)
    13 => ["standard {@pick([1, 2, 3, 4])}"]
    14 | 15 => {
      path = @known_path(current)
      end = if current.trails.get(path) is some(it) { @pick([it.from, it.to, post]) } else { post }
      ["visit {end}", "room {path} {@pick(["1", "1", "2", "5", "standard"])}"]
    }
    16 | 17 => ["visit {post}", "add {place}", "remove {place}"]
    18 => ["visit {post}", "{@pick(["vist", "clos"])} {@pick(ids)}", "add {place}"]
    19..=26 => @next_steering(current)
    27 | 28 => @split(current)
    else => ["visit {post}", "remove {place}", "add {place}"]
  }
}

// A network with many ways round, in which two names are added at every other post.
pub fn Commands.opening_for_steering(edit self) -> List<Text> {
  var lines = @opening()
  for _ in 0..8 { lines.push(@path()) }
  for post in ["a", "ab", "c"] {
    lines += ["visit {post}"] + steered_places.map(id => "add {id}")
  }

  lines
}

// The lines of a step that steers or unsteers a name, or that may set a steer aside.
pub fn Commands.next_steering(edit self, current: Model) -> List<Text> {
  (post, place) = (@pick(ids), @pick(steered_places))
  match @rng.below(20) {
    0..=1 => ["visit {post}", "unsteer {place}"]
    2 => ["visit {post}", "unsteer {place} all"]
    3..=5 => ["close {@known_path(current)}"]
    6..=8 => ["reopen {@pick(current.trails.filter((_, it) => not it.is_open).keys() + ["a"])}"]
    else => ["visit {post}", @steer(current, post, place)]
  }
}

// The lines of a step that splits a path, or changes what a later split has to deal with.
pub fn Commands.next_splitting(edit self, current: Model) -> List<Text> {
  match @rng.below(10) {
    0..=3 => @split(current)
    4 => clear_junction(current, @pick(split_junctions)) + [@path()]
    5 => {
      (post, place) = (@pick(split_junctions), @pick(steered_places))
      ["visit {post}", "add {place}", @steer(current, post, place)]
    }
    else => @next_steering(current)
  }
}

// A network with names at every post, which has just been approved.
pub fn Commands.opening_with_approval(edit self) -> List<Text> {
  var lines = @opening() + ["standard 20"]
  for post in ids {
    lines += ["visit {post}", "add {@pick(ids)}", "add {@pick(ids)}"]
  }

  lines + ["approve"]
}

// The lines of a step that splits, deletes, enters or closes a path at an approved plate's post.
// Many use that plate's ids again, for the same path or for another.
pub fn Commands.next_after_approval(edit self, current: Model) -> List<Text> {
  if current.approved.is_empty() { return @opening_with_approval() }
  (post, path, toward) = @pick(current.approved.keys())
  at_post = current.trails.keys().filter(id => current.trails[id].other_end(post) is not none)
  near = @pick(at_post + [path, @known_path(current)])
  half = (current.trails.get(near)?.metres else 2) / 2
  measures = "{@length()} {@climb()}"
  match @rng.below(24) {
    0..=5 => ["split {near} {half} {@pick(split_junctions)} {@pick(split_paths + [path])}"]
    6..=7 => clear_junction(current, toward) + ["split {near} {half} {toward} {path}"]
    8 => clear_junction(current, @pick(split_junctions))
    9..=10 => ["delete path {near}"]
    11..=14 => ["delete path {path}", "junction {toward}", "path {path} {post} {toward} {measures}"]
    15 => ["delete path {near}", "path {near} {post} {@pick(ids + split_junctions)} {measures}"]
    16..=19 => [@closure(current)]
    20..=22 => {
      place = @pick(ids)
      ["place {place} {toward} {@pick(names)}", "visit {post}", "add {place}"]
    }
    else => ["approve"]
  }
}

// May first set a room or a steer at either end. Some splits leave no second part, or use an id
// that's taken.
fn Commands.split(edit self, current: Model) -> List<Text> {
  id = @known_path(current)
  var lines = List<Text>(), length = 2
  if current.trails.get(id) is some(trail) {
    length = trail.metres
    for end in [trail.from, trail.to] {
      lines.push("visit {end}")
      if @rng.below(2) == 0 { lines.push("room {id} {@pick([1, 2, 5])}") }
      if @rng.below(2) == 0 { lines.push("steer {@pick(steered_places)} {id}") }
    }
  }

  metres = @pick([1, length / 3, length / 2, length / 2, length - 1, length])
  lines + ["split {id} {metres} {@pick(split_junctions + ["a"])} {@pick(split_paths + ["a"])}"]
}

// Deletes a junction and all that's at it.
fn clear_junction(current: Model, id: Text) -> List<Text> {
  var lines = List<Text>()
  for thing in current.contents_of(id) {
    lines += ["delete junction {id}", "delete {thing}"]
    path = thing.strip_prefix("path ") else continue
    if not current.trails[path].is_open { lines += ["reopen {path}", "delete {thing}"] }
    for (place, post), steered_by in current.steers {
      if steered_by == path {
        lines += ["visit {post}", "unsteer {place}", "delete {thing}"]
      }
    }
  }

  lines + ["delete junction {id}"]
}

// Deletes a junction and all that's at it, and enters it again with some of the same ids.
fn Commands.replace_junction(edit self, current: Model, id: Text) -> List<Text> {
  var lines = clear_junction(current, id) + ["junction {id}"]
  for thing in current.contents_of(id) {
    is_path = thing.starts_with("path")
    rest = if is_path { "{@pick(ids)} {@length()} {@climb()}" } else { @pick(names) }
    lines.push("{thing} {id} {rest}")
  }

  lines
}

fn Commands.pick<T: Copy>(edit self, choices: [T]) -> T { choices[@rng.below(choices.size)] }

fn Commands.path(edit self) -> Text {
  "path {@pick(path_ids)} {@pick(ids)} {@pick(ids)} {@length()} {@climb()}"
}

// With few different measures, many routes tie. The others come to within a second of five minutes,
// alone or together, so that rounding a path's time the wrong way changes a plate.
fn Commands.length(edit self) -> Int {
  if @has_ties { @pick([400, 800]) } else { @pick([1, 111, 166, 167, 333, 334, 3_999]) }
}

fn Commands.climb(edit self) -> Text {
  if @has_ties {
    "{@pick([0, 0, 0, 50])} {@pick([0, 0, 0, 250])}"
  } else {
    "{@pick([0, 0, 0, 1, 25])} {@pick([0, 0, 0, 1, 41])}"
  }
}

fn Commands.known_path(edit self, current: Model) -> Text {
  @pick(current.trails.keys() + [@pick(path_ids)])
}

// Names up to three paths, and sometimes one twice, or one that can't change that way.
fn Commands.closure(edit self, current: Model) -> Text {
  first = @known_path(current)
  is_closed = current.trails.get(first)?.is_open == false
  alike = current.trails.keys().filter(id => current.trails[id].is_open != is_closed)
  var line = if is_closed { "reopen {first}" } else { "close {first}" }
  for _ in 0..@rng.below(3) { line.add(" {@pick(alike + [@pick(path_ids)])}") }
  line
}

// Walks up to three paths. Some go straight back, are closed, or don't go on from the last.
fn Commands.steer(edit self, current: Model, post: Text, place: Text) -> Text {
  var line = "steer {place}", junction = copy post
  for _ in 0..@pick([1, 1, 1, 2, 2, 3]) {
    onward = current.trails.keys().filter(id => current.trails[id].other_end(junction) is not none)
    is_stray = onward.is_empty() or @rng.below(10) == 0
    path = @pick(if is_stray { path_ids } else { onward })
    line.add(" {path}")
    junction = current.trails.get(path)?.other_end(junction) else break
  }

  line
}
