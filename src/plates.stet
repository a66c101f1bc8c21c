// What's written on the posts.
import ./values { Id, Name }

// A post has an arm for each path that leaves its junction.
pub data Arm { post: Id, path: Id, toward: Id }

// The order of these fields puts a plate's nearest destination first.
pub data Line { minutes: Int, name: Name }

pub Arm is Ordered
pub Line is Ordered

// The wording of each arm's plate. An arm that shows nothing has no plate.
pub type Plates = Map<Arm, List<Line>>

pub spec fn shows(plates: Plates, arm: Arm, line: Line) -> Bool {
  plates.get(arm) is some(lines) and lines.has(line)
}
