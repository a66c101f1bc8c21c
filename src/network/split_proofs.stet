// Proves that a split cuts off no name, and sets aside no steer.
part of network

// Each part is timed by itself, so a walk may take longer after a split, though at most twice as
// long. These claims stop at half the usual limit.
const longest_walk_to_split = routes.longest_walk / 2

// If an open walk led to its place from a post where a name was added, the name is on that post
// after a split.
pub proof fn split_cuts_off_no_name(
  was: Network,
  now: Network,
  split: Split,
  made: Schedule,
  id: PlaceId,
  place: Place,
  post: JunctionId,
  walk: [Leg],
) {
  require now.is_split_of(was, split), now.is_signed_by(made), was.places.row(id) == place
  require was.has_addition(post, id), post != place.junction
  require was.has_walk(walk, post, place.junction), routes.duration(walk) <= longest_walk_to_split
  claim is_shown_at(made, post, place.name)

  walk_survives_split(was, now, split, id, post, place.junction, walk)
  prove every way: Walk {
    if now.stands_in_for(way, walk, was, id, post, place.junction) {
      is_shown_at(made, post, place.name)
    }
  } by {
    steers_never_lose_a_name(now, made, id, place, post, way.legs)
  }
}

// If some walk put a post's steer in force, that post's steer is in force after a split.
pub proof fn split_sets_no_steer_aside(
  was: Network,
  now: Network,
  split: Split,
  id: PlaceId,
  place: Place,
  post: JunctionId,
  walk: [Leg],
) {
  require now.is_split_of(was, split), was.places.row(id) == place
  require was.steer_at(post, id) is not none, post != place.junction
  require was.has_walk(walk, post, place.junction), was.obeys_every_steer(walk, id)
  require routes.duration(walk) <= longest_walk_to_split
  claim now.is_in_force(post, id)

  walk_survives_split(was, now, split, id, post, place.junction, walk)
}

// Whether `way` leads from the start to the goal in at most twice the time of `walk`, and obeys the
// place's steers if `walk` did so in `was`.
spec fn Network.stands_in_for(
  self,
  way: Walk,
  walk: [Leg],
  was: Network,
  place: PlaceId,
  start: JunctionId,
  goal: JunctionId,
) -> Bool {
  @has_walk(way.legs, start, goal)
    and routes.duration(way.legs) <= 2 * routes.duration(walk)
    and if was.obeys_every_steer(walk, place) { @obeys_every_steer(way.legs, place) }
}

// The leg that leaves a junction by a path.
spec fn TrailPath.leg_from(self, junction: JunctionId, id: PathId) -> Leg {
  if junction == @from {
    Leg { path: id, from: @from, to: @to, seconds: @seconds_out() }
  } else {
    Leg { path: id, from: @to, to: @from, seconds: @seconds_back() }
  }
}

// A hiker takes both parts wherever she took the old path.
spec fn Network.legs_for(self, leg: Leg, split: Split) -> [Leg] {
  first = @paths.row(split.path) else return []
  rest = @paths.row(split.new_path) else return []
  if leg.path != split.path { return [leg] }
  if leg.from == first.from {
    [first.leg_from(leg.from, split.path), rest.leg_from(split.junction, split.new_path)]
  } else {
    [rest.leg_from(leg.from, split.new_path), first.leg_from(split.junction, split.path)]
  }
}

proof fn leg_survives_split(was: Network, now: Network, split: Split, place: PlaceId, leg: Leg) {
  require now.is_split_of(was, split), was.can_walk(leg)
  claim now.stands_in_for(
    Walk { legs: now.legs_for(leg, split) },
    [leg],
    was,
    place,
    leg.from,
    leg.to,
  )
}

proof fn walks_join(
  network: Network,
  first: [Leg],
  rest: [Leg],
  start: JunctionId,
  middle: JunctionId,
  goal: JunctionId,
) {
  require network.has_walk(first, start, middle), network.has_walk(rest, middle, goal)
  claim network.has_walk(first + rest, start, goal)

  if first.size > 0 {
    walks_join(network, first[1..], rest, first[0].to, middle, goal)
  }
}

proof fn walk_survives_split(
  was: Network,
  now: Network,
  split: Split,
  place: PlaceId,
  start: JunctionId,
  goal: JunctionId,
  walk: [Leg],
) {
  require now.is_split_of(was, split), was.has_walk(walk, start, goal)
  claim any way: Walk { now.stands_in_for(way, walk, was, place, start, goal) }

  if walk.size == 0 {
    prove now.stands_in_for(Walk { legs: [] }, walk, was, place, start, goal)
  } else {
    spec first = now.legs_for(walk[0], split)
    leg_survives_split(was, now, split, place, walk[0])
    walk_survives_split(was, now, split, place, walk[0].to, goal, walk[1..])
    prove every rest: Walk {
      if now.stands_in_for(rest, walk[1..], was, place, walk[0].to, goal) {
        now.stands_in_for(Walk { legs: first + rest.legs }, walk, was, place, start, goal)
      }
    } by {
      walks_join(now, first, rest.legs, start, walk[0].to, goal)
    }
  }
}
