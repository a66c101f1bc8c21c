// Proves that the schedule signs the places, the added names and the steers that were entered.
part of network

pub spec fn Network.has_distinct_names(self) -> Bool {
  every id: PlaceId {
    every other: PlaceId {
      if @places.row(id) is some(place) and @places.row(other)?.name == place.name { id == other }
    }
  }
}

spec fn Network.has_place_named(self, name: Name) -> Bool {
  any id: PlaceId { @places.row(id)?.name == name }
}

// Whether these open paths lead from one junction to the other.
pub spec fn Network.has_walk(self, walk: [Leg], start: JunctionId, goal: JunctionId) -> Bool {
  if walk.size == 0 { return start == goal }
  @can_walk(walk[0]) and walk[0].from == start and @has_walk(walk[1..], walk[0].to, goal)
}

// Whether the schedule carries the name of each place as it should, and no other names.
pub spec fn Network.is_signed_by(self, made: Schedule) -> Bool {
  (every name: Name { made.carried.has(name) == @has_place_named(name) })
    and (every lost in made.cut_off { @has_place_named(lost.name) })
    and (every steer in made.set_aside { @has_place_named(steer.name) })
    and every id: PlaceId {
      if @places.row(id) is some(place) {
        made.carried.get(place.name) is some(found)
          and @is_routed_by(id, place, found)
          and @has_set_aside(id, place, made)
          and every post: JunctionId {
            made.cut_off.has(CutOff { post, name: place.name })
              == (@has_addition(post, id) and not found.steps.has(post))
          }
      }
    }
}

// Whether the schedule reports just those of a place's steers that aren't in force.
spec fn Network.has_set_aside(self, id: PlaceId, place: Place, made: Schedule) -> Bool {
  every steer: SetAside {
    if steer.name == place.name {
      made.set_aside.has(steer)
        == (@steer_at(steer.post, id) == steer.path and not @is_in_force(steer.post, id))
    }
  }
}

// Whether the routes lead to a place by the quickest open paths that obey its steers in force, from
// just the posts where its name was added.
spec fn Network.is_routed_by(self, id: PlaceId, place: Place, found: Routes) -> Bool {
  found.goal == place.junction
    and @has_steers_in_force(id, found.obeyed)
    and (every _, step in found.steps { @can_walk(step.leg) })
    and (every post, _ in found.steps {
      @has_addition(post, id) or any _, earlier in found.steps { earlier.leg.to == post }
    })
    and every post: JunctionId {
      if @has_addition(post, id) or found.steps.has(post) { @has_no_quicker_walk(post, found) }
    }
}

spec fn Network.has_no_quicker_walk(self, post: JunctionId, found: Routes) -> Bool {
  every walk: Walk {
    if post != found.goal
        and @has_walk(walk.legs, post, found.goal)
        and routes.walk_obeys(walk.legs, found.obeyed)
        and routes.duration(walk.legs) <= routes.longest_detour {
      found.steps.get(post) is some(step) and step.seconds_left <= routes.duration(walk.legs)
    }
  }
}

// ## What that means on the plates

// A name is on the post where it was added whenever an open walk that obeys its steers in force
// leads from there to its place, and its time is no longer than that walk's.
pub proof fn added_name_is_shown(
  network: Network,
  made: Schedule,
  id: PlaceId,
  place: Place,
  post: JunctionId,
  walk: [Leg],
) {
  require network.is_signed_by(made), network.places.row(id) == place
  require network.has_addition(post, id), post != place.junction
  require network.has_walk(walk, post, place.junction),
    routes.duration(walk) <= routes.longest_detour
  require network.obeys_steers_in_force(walk, id)
  claim any arm, lines in made.plates {
    arm.post == post and any line in lines {
      line.name == place.name and line.minutes * 60 < routes.duration(walk) + 300
    }
  }

  if made.carried.get(place.name) is some(found) {
    prove routes.walk_obeys(walk, found.obeyed)
    prove network.has_no_quicker_walk(post, found)
    if found.steps.get(post) is some(step) {
      arm = Arm { post, path: step.leg.path, toward: step.leg.to }
      line = Line { minutes: walking.signed_minutes(step.seconds_left), name: place.name }
      prove plates.shows(made.plates, arm, line)
    }
  }
}

// A name is only on a post where it was added, or one that an arm with that name points to.
pub proof fn shown_name_was_added(
  network: Network,
  made: Schedule,
  id: PlaceId,
  arm: Arm,
  line: Line,
) {
  require network.is_signed_by(made), network.places.row(id)?.name == line.name
  require plates.shows(made.plates, arm, line)
  claim network.has_addition(arm.post, id) or any earlier: Arm {
    earlier.toward == arm.post and made.points_to(line.name, earlier)
  }

  if made.carried.get(line.name) is some(found) {
    prove every post, step in found.steps {
      made.points_to(line.name, Arm { post, path: step.leg.path, toward: step.leg.to })
    } by {
      prove plates.shows(
        made.plates,
        Arm { post, path: step.leg.path, toward: step.leg.to },
        Line { minutes: walking.signed_minutes(step.seconds_left), name: line.name },
      )
    }
  }
}

// A post shows a steered name on no other arm, unless that steer is reported as set aside.
pub proof fn steer_is_obeyed_or_reported(
  network: Network,
  made: Schedule,
  id: PlaceId,
  path: PathId,
  arm: Arm,
  line: Line,
) {
  require network.is_signed_by(made), network.places.row(id)?.name == line.name
  require network.steer_at(arm.post, id) == path, plates.shows(made.plates, arm, line)
  claim arm.path == path or made.set_aside.has(SetAside { post: arm.post, name: line.name, path })
}

// Whatever its steers, a name is on the post where it was added if any open walk leads from there
// to its place.
pub proof fn steers_never_lose_a_name(
  network: Network,
  made: Schedule,
  id: PlaceId,
  place: Place,
  post: JunctionId,
  walk: [Leg],
) {
  require network.is_signed_by(made), network.places.row(id) == place
  require network.has_addition(post, id), post != place.junction
  require network.has_walk(walk, post, place.junction), routes.duration(walk) <= routes.longest_walk
  claim is_shown_at(made, post, place.name)

  some_detour_obeys(network, id, place, post, walk)
  prove every detour: Walk {
    if network.is_detour(detour, id, place, post, routes.duration(walk)) {
      is_shown_at(made, post, place.name)
    }
  } by {
    added_name_is_shown(network, made, id, place, post, detour.legs)
  }
}

pub spec fn is_shown_at(made: Schedule, post: JunctionId, name: Name) -> Bool {
  any arm, lines in made.plates {
    arm.post == post and any line in lines { line.name == name }
  }
}

spec fn Network.is_detour(
  self,
  detour: Walk,
  id: PlaceId,
  place: Place,
  start: JunctionId,
  direct: Int,
) -> Bool {
  @has_walk(detour.legs, start, place.junction)
    and @obeys_steers_in_force(detour.legs, id)
    and routes.duration(detour.legs) <= direct + routes.longest_walk
}

// A hiker can follow any open walk as far as the first steer that's in force, and from there the
// walk that puts it in force.
proof fn some_detour_obeys(
  network: Network,
  id: PlaceId,
  place: Place,
  start: JunctionId,
  walk: [Leg],
) {
  require network.places.row(id) == place, network.has_walk(walk, start, place.junction)
  claim any detour: Walk {
    network.is_detour(detour, id, place, start, routes.duration(walk))
  }

  if network.is_in_force(start, id) {
    // A walk that obeys every steer obeys those in force.
    prove every way: Walk {
      if network.obeys_every_steer(way.legs, id) { network.obeys_steers_in_force(way.legs, id) }
    }
  } else if walk.size > 0 {
    some_detour_obeys(network, id, place, walk[0].to, walk[1..])
    prove every rest: Walk {
      if network.is_detour(rest, id, place, walk[0].to, routes.duration(walk[1..])) {
        network.is_detour(
          Walk { legs: [walk[0]] + rest.legs },
          id,
          place,
          start,
          routes.duration(walk),
        )
      }
    }
  }
}

// ## Why `Network.schedule` gives such a schedule

spec fn Network.has_destinations(self, destinations: Map<Name, Destination>) -> Bool {
  (every name: Name { destinations.has(name) == @has_place_named(name) }) and every id: PlaceId {
    if @places.row(id) is some(place) {
      destinations.get(place.name) is some(wanted) and @is_destination(id, place, wanted)
    }
  }
}

spec fn Network.is_destination(self, id: PlaceId, place: Place, wanted: Destination) -> Bool {
  wanted.junction == place.junction
    and @has_steers(id, wanted.steers)
    and every post: JunctionId { wanted.starts.has(post) == @has_addition(post, id) }
}

spec fn Network.has_trails(self, trails: Trails) -> Bool {
  every leg: Leg { trails.legs.has(leg) == @can_walk(leg) }
}

proof fn walk_is_on_trails(
  network: Network,
  trails: Trails,
  walk: [Leg],
  start: JunctionId,
  goal: JunctionId,
) {
  require network.has_trails(trails)
  claim trails.has_walk(walk, start, goal) == network.has_walk(walk, start, goal)

  if walk.size > 0 {
    walk_is_on_trails(network, trails, walk[1..], walk[0].to, goal)
  }
}

proof fn in_force_on_trails(
  network: Network,
  trails: Trails,
  id: PlaceId,
  place: Place,
  steers: Steers,
  post: JunctionId,
) {
  require network.has_trails(trails), network.has_steers(id, steers)
  require network.places.row(id) == place
  claim network.is_in_force(post, id)
    == (steers.has(post) and trails.can_obey(post, place.junction, steers))

  prove every walk: Walk {
    trails.has_walk(walk.legs, post, place.junction)
        == network.has_walk(walk.legs, post, place.junction)
      and routes.walk_obeys(walk.legs, steers) == network.obeys_every_steer(walk.legs, id)
  } by {
    walk_is_on_trails(network, trails, walk.legs, post, place.junction)
  }
}

proof fn steers_in_force_on_trails(
  network: Network,
  trails: Trails,
  id: PlaceId,
  place: Place,
  steers: Steers,
  obeyed: Steers,
) {
  require network.has_trails(trails), network.has_steers(id, steers)
  require network.places.row(id) == place, trails.are_in_force(obeyed, place.junction, steers)
  claim network.has_steers_in_force(id, obeyed)

  prove every post: JunctionId {
    obeyed.get(post)
      == if network.is_in_force(post, id) { network.steer_at(post, id) } else { none }
  } by {
    in_force_on_trails(network, trails, id, place, steers, post)
  }
}

proof fn serving_is_routing(
  network: Network,
  trails: Trails,
  id: PlaceId,
  place: Place,
  wanted: Destination,
  found: Routes,
) {
  require network.has_trails(trails), schedule.serves(found, wanted, trails)
  require network.places.row(id) == place, network.is_destination(id, place, wanted)
  claim network.is_routed_by(id, place, found)

  steers_in_force_on_trails(network, trails, id, place, wanted.steers, found.obeyed)
  prove every post: JunctionId {
    if found.is_quickest_from(post, trails) { network.has_no_quicker_walk(post, found) }
  }
}

proof fn serving_is_signing(
  network: Network,
  trails: Trails,
  destinations: Map<Name, Destination>,
  made: Schedule,
) {
  require network.has_trails(trails), network.has_destinations(destinations)
  require made.is_for(destinations, trails)
  claim network.is_signed_by(made)

  prove every id: PlaceId {
    if network.places.row(id) is some(place) {
      made.carried.get(place.name) is some(found) and network.is_routed_by(id, place, found)
    }
  } by {
    if network.places.row(id) is some(place)
        and destinations.get(place.name) is some(wanted)
        and made.carried.get(place.name) is some(found) {
      serving_is_routing(network, trails, id, place, wanted, found)
    }
  }
}
