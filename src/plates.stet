// What's written on the posts.
import ./values { JunctionId, Name, PathId }

// A post has an arm for each path that leaves its junction.
pub data Arm { post: JunctionId, path: PathId, toward: JunctionId }

// The order of these fields puts a plate's nearest destination first.
pub data Line { minutes: Int, name: Name }

pub Arm is Ordered
pub Line is Ordered

// The wording of each arm's plate. An arm that shows nothing has no plate.
pub type Plates = Map<Arm, List<Line>>

pub spec fn shows(plates: Plates, arm: Arm, line: Line) -> Bool {
  plates.get(arm) is some(lines) and lines.has(line)
}

// No plate is blank, and each lists the nearest place first, with no line twice.
pub spec fn are_tidy(plates: Plates) -> Bool {
  every _, lines in plates { lines.size > 0 and is_ascending(lines) }
}

pub spec fn is_ascending(lines: [Line]) -> Bool {
  every later in 0..lines.size {
    every earlier in 0..later { lines[earlier] < lines[later] }
  }
}

pub fn lines_on(plates: Plates, arm: Arm) -> List<Line> { plates.get(arm) else [] }

// A new plate has nothing before, and one that's taken down has nothing after.
pub data Replacement { arm: Arm, before: List<Line>, after: List<Line> }

pub fn replacements(before: Plates, after: Plates) -> List<Replacement> {
  // No plate with the wrong wording is left standing.
  claim every arm: Arm {
    lines_on(before, arm) == lines_on(after, arm) or any listed in result { listed.arm == arm }
  }

  // No plate is made needlessly, or with the wrong wording.
  claim every listed in result {
    listed.before == lines_on(before, listed.arm)
      and listed.after == lines_on(after, listed.arm)
      and listed.before != listed.after
  }

  arms = before.keys() + after.keys().filter(arm => not before.has(arm))
  changed = arms.filter(arm => lines_on(before, arm) != lines_on(after, arm)).sorted()
  prove every arm: Arm {
    lines_on(before, arm) == lines_on(after, arm) or changed.has(arm)
  }

  changed.map(arm => Replacement {
    arm,
    before: lines_on(before, arm),
    after: lines_on(after, arm),
  })
}
