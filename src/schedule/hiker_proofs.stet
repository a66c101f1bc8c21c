// Proves of every Schedule what a hiker can rely on, going only by what the plates show.
part of schedule

pub spec fn Schedule.points_to(self, name: Name, arm: Arm) -> Bool {
  @plates.get(arm) is some(lines) and any line in lines { line.name == name }
}

spec fn Schedule.is_reached(self, name: Name, junction: JunctionId) -> Bool {
  @carried.get(name) is some(routes) and routes.goal == junction
}

// Whether a hiker who follows a name could take these arms, one after another.
spec fn Schedule.leads_along(self, name: Name, walk: [Arm]) -> Bool {
  (every arm in walk { @points_to(name, arm) })
    and every i in 1..walk.size { walk[i].post == walk[i - 1].toward }
}

// Wherever an arm shows a name, the next junction is that place, or has an arm that shows it too.
pub proof fn stays_signed(schedule: Schedule, arm: Arm, line: Line) {
  require shows(schedule.plates, arm, line)
  claim schedule.is_reached(line.name, arm.toward) or any next: Arm {
    next.post == arm.toward and schedule.points_to(line.name, next)
  }

  if schedule.carried.get(line.name) is some(routes)
      and routes.steps.get(arm.toward) is some(step) {
    onward = Arm { post: arm.toward, path: step.leg.path, toward: step.leg.to }
    later = Line { minutes: walking.signed_minutes(step.seconds_left), name: line.name }
    prove shows(schedule.plates, onward, later)
    prove schedule.points_to(line.name, onward)
  }
}

// A post gives one direction and one time for a name.
pub proof fn never_contradicts(
  schedule: Schedule,
  arm: Arm,
  line: Line,
  other_arm: Arm,
  other_line: Line,
) {
  require shows(schedule.plates, arm, line), shows(schedule.plates, other_arm, other_line)
  require other_arm.post == arm.post, other_line.name == line.name
  claim other_arm == arm and other_line == line
}

// A name takes up only one line of an arm's room.
pub proof fn names_a_place_once(schedule: Schedule, arm: Arm, first: Size, second: Size) {
  claim if schedule.plates.get(arm) is some(lines) and first < second < lines.size {
    lines[first].name != lines[second].name
  }
}

pub proof fn times_never_increase(
  schedule: Schedule,
  arm: Arm,
  line: Line,
  next: Arm,
  later: Line,
) {
  require shows(schedule.plates, arm, line), shows(schedule.plates, next, later)
  require next.post == arm.toward, later.name == line.name
  claim later.minutes <= line.minutes
}

// However far a hiker follows a name, she never comes back to where she started.
pub proof fn never_circles(schedule: Schedule, name: Name, walk: [Arm]) {
  require walk.size > 0, schedule.leads_along(name, walk)
  claim walk[walk.size - 1].toward != walk[0].post

  gets_nearer(schedule, name, walk, walk.size - 1)
}

spec fn Schedule.seconds_left(self, name: Name, junction: JunctionId) -> Int {
  routes = @carried.get(name) else return 0
  routes.steps.get(junction)?.seconds_left else 0
}

proof fn gets_nearer(schedule: Schedule, name: Name, walk: [Arm], at: Int) {
  require 0 <= at < walk.size, schedule.leads_along(name, walk)
  claim schedule.seconds_left(name, walk[at].toward) < schedule.seconds_left(name, walk[0].post)

  each_arm_gets_nearer(schedule, name, walk[at])
  if at > 0 { gets_nearer(schedule, name, walk, at - 1) }
}

proof fn each_arm_gets_nearer(schedule: Schedule, name: Name, arm: Arm) {
  require schedule.points_to(name, arm)
  claim schedule.seconds_left(name, arm.toward) < schedule.seconds_left(name, arm.post)
}
