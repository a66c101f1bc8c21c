// Makes up a cartographer's session, in a network that's small enough for the model.
import random
import ./model { Model }

// Junctions, paths and places use the same ids, and some ids begin with others. Some names are ids
// too, and some differ only in case. So a lookup by the wrong one finds the wrong thing.
const ids: List<Text> = ["a", "a-1", "a1", "ab", "b", "c"]
const path_ids: List<Text> = ids + ["a-2", "b1", "d", "e", "f", "g"]
const names: List<Text> = ["c", "b", "Old Well", "a1", "Hut", "a", "HUT", "Zinne", "old well", "ab"]

pub type Commands { rng: random.Rng, has_ties: Bool }

pub fn Commands.new(seed: Int, has_ties: Bool) -> Commands {
  Commands { rng: random.new(seed), has_ties }
}

pub fn Commands.opening(edit self) -> List<Text> {
  var lines = ids.map(id => "junction {id}") + ["standard 3"]
  for at, id in ids {
    lines.push("place {id} {ids[(at + 1) % ids.size]} {names[at]}")
  }

  for _ in 0..8 { lines.push(@path()) }
  lines
}

// The lines of one step. Most are accepted by a network like `current`.
pub fn Commands.next(edit self, current: Model) -> List<Text> {
  match @rng.below(8) {
    0 => [@path()]
    1 | 2 => [@closure(current)]
    else => {
      (post, place) = (@pick(ids), @pick(ids))
      verbs = if @rng.below(4) == 0 { ["add", "remove"] } else { ["remove", "add"] }
      ["visit {post}", "{verbs[0]} {place}", "{verbs[1]} {place}"]
    }
  }
}

fn Commands.pick<T: Copy>(edit self, choices: [T]) -> T { choices[@rng.below(choices.size)] }

fn Commands.path(edit self) -> Text {
  "path {@pick(path_ids)} {@pick(ids)} {@pick(ids)} {@length()} {@climb()}"
}

// With few different measures, many routes tie. The others come to within a second of five minutes,
// alone or together, so that rounding a path's time the wrong way changes a plate.
fn Commands.length(edit self) -> Int {
  if @has_ties { @pick([400, 800]) } else { @pick([1, 111, 166, 167, 333, 334, 3_999]) }
}

fn Commands.climb(edit self) -> Text {
  if @has_ties {
    "{@pick([0, 0, 0, 50])} {@pick([0, 0, 0, 250])}"
  } else {
    "{@pick([0, 0, 0, 1, 25])} {@pick([0, 0, 0, 1, 41])}"
  }
}

fn Commands.known_path(edit self, current: Model) -> Text {
  @pick(current.trails.keys() + [@pick(path_ids)])
}

fn Commands.closure(edit self, current: Model) -> Text {
  id = @known_path(current)
  if current.trails.get(id)?.is_open == false { "reopen {id}" } else { "close {id}" }
}
