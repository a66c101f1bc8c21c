// Which of a place's steers are in force.
part of routes

// One place's steers. Each is a post, and the path by which the name is to leave it.
pub type Steers = Map<Id, Id>

pub spec fn obeys(leg: Leg, steers: Steers) -> Bool {
  every post, path in steers { leg.from != post or leg.path == path }
}

pub spec fn walk_obeys(walk: [Leg], steers: Steers) -> Bool {
  every leg in walk { obeys(leg, steers) }
}

fn Leg.is_allowed_by(self, steers: Steers) -> Bool {
  claim result == obeys(self, steers)

  path = steers.get(@from) else return true
  path == @path
}

// Follows, from each start, the quickest walk to the goal that obeys the steers in force. A start
// that can't reach it is left out.
pub fn Trails.routes_to(self, goal: Id, starts: [Id], steers: Steers) -> Routes {
  @routes_obeying(goal, starts, @steers_in_force(goal, steers))
}

// A steer is in force if some walk from its post to the goal obeys all the steers.
fn Trails.steers_in_force(self, goal: Id, steers: Steers) -> Steers {
  if steers.is_empty() { return Map() }  // Most places have none, and need only one search.
  obeying_all = @routes_obeying(goal, steers.keys(), steers)
  steers.filter((post, _) => obeying_all.steps.has(post))
}
