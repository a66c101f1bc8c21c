// Which of a place's steers are in force.
part of routes

// One place's steers. Each is a post, and the path by which the name is to leave it.
pub type Steers = Map<JunctionId, PathId>

pub spec fn obeys(leg: Leg, steers: Steers) -> Bool {
  every post, path in steers { leg.from != post or leg.path == path }
}

pub spec fn walk_obeys(walk: [Leg], steers: Steers) -> Bool {
  every leg in walk { obeys(leg, steers) }
}

fn Leg.is_allowed_by(self, steers: Steers) -> Bool {
  claim result == obeys(self, steers)

  path = steers.get(@from) else return true
  path == @path
}

// Follows, from each start, the quickest walk to the goal that obeys the steers in force. A start
// that can't reach it is left out.
pub fn Trails.routes_to(self, goal: JunctionId, starts: [JunctionId], steers: Steers) -> Routes {
  claim result.goal == goal and @are_in_force(result.obeyed, goal, steers)
  claim every _, step in result.steps { @legs.has(step.leg) }
  claim every start in starts { result.is_quickest_from(start, self) }
  claim every junction, _ in result.steps { result.is_quickest_from(junction, self) }
  claim every junction, _ in result.steps { is_on_the_way(junction, starts, result.steps) }

  @routes_obeying(goal, starts, @steers_in_force(goal, steers))
}

// A steer is in force if some walk from its post to the goal obeys all the steers.
pub spec fn Trails.are_in_force(self, found: Steers, goal: JunctionId, steers: Steers) -> Bool {
  every post: JunctionId {
    found.get(post) == if @can_obey(post, goal, steers) { steers.get(post) } else { none }
  }
}

pub spec fn Trails.can_obey(self, post: JunctionId, goal: JunctionId, steers: Steers) -> Bool {
  post != goal and any walk: Walk {
    @has_walk(walk.legs, post, goal)
      and walk_obeys(walk.legs, steers)
      and duration(walk.legs) <= longest_walk
  }
}

pub fn Trails.steers_in_force(self, goal: JunctionId, steers: Steers) -> Steers {
  claim @are_in_force(result, goal, steers)

  if steers.is_empty() { return Map() }  // Most places have none, and need only one search.
  obeying_all = @routes_obeying(goal, steers.keys(), steers)
  prove every post, _ in obeying_all.steps { @can_obey(post, goal, steers) } by {
    route_shows_obedience(self, obeying_all, post)
  }

  steers.filter((post, _) => obeying_all.steps.has(post))
}

// ## Why a post that has a route has such a walk

spec fn Routes.seconds_from(self, junction: JunctionId) -> Int {
  @steps.get(junction)?.seconds_left else 0
}

spec fn Routes.legs_from(self, junction: JunctionId) -> [Leg] {
  decreases @seconds_from(junction)

  step = @steps.get(junction) else return []
  [step.leg] + @legs_from(step.leg.to)
}

proof fn route_is_a_walk(trails: Trails, found: Routes, start: JunctionId) {
  require every _, step in found.steps { trails.legs.has(step.leg) }
  require start == found.goal or found.steps.has(start)
  claim trails.has_walk(found.legs_from(start), start, found.goal)
  claim walk_obeys(found.legs_from(start), found.obeyed)
  claim duration(found.legs_from(start)) == found.seconds_from(start)
  decreases found.seconds_from(start)

  if found.steps.get(start) is some(step) { route_is_a_walk(trails, found, step.leg.to) }
}

proof fn route_shows_obedience(trails: Trails, found: Routes, post: JunctionId) {
  require every _, step in found.steps { trails.legs.has(step.leg) }
  require found.steps.has(post)
  claim trails.can_obey(post, found.goal, found.obeyed)

  route_is_a_walk(trails, found, post)
}
