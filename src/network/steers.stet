// The steers that the cartographer entered, to send a name along the route that she chose.
part of network

pub spec fn Network.steer_at(self, post: JunctionId, place: PlaceId) -> PathId? {
  @steers.row((place, post))
}

// A steer is in force if some open walk from its post reaches its place, and obeys every steer for
// that place. No command puts one at the place's own post.
pub spec fn Network.is_in_force(self, post: JunctionId, place: PlaceId) -> Bool {
  goal = @places.row(place)?.junction else return false
  @steer_at(post, place) is not none and post != goal and any walk: Walk {
    @has_walk(walk.legs, post, goal)
      and @obeys_every_steer(walk.legs, place)
      and routes.duration(walk.legs) <= routes.longest_walk
  }
}

spec fn Network.obeys_every_steer(self, walk: [Leg], place: PlaceId) -> Bool {
  every leg in walk {
    if @steer_at(leg.from, place) is some(path) { leg.path == path }
  }
}

pub spec fn Network.obeys_steers_in_force(self, walk: [Leg], place: PlaceId) -> Bool {
  every leg in walk {
    if @is_in_force(leg.from, place) { @steer_at(leg.from, place) == leg.path }
  }
}

spec fn Network.has_steers(self, place: PlaceId, steers: Steers) -> Bool {
  every post: JunctionId { steers.get(post) == @steer_at(post, place) }
}

spec fn Network.has_steers_in_force(self, place: PlaceId, steers: Steers) -> Bool {
  every post: JunctionId {
    steers.get(post) == if @is_in_force(post, place) { @steer_at(post, place) } else { none }
  }
}

fn Network.steers_for(self, place: PlaceId) -> Steers {
  claim @has_steers(place, result)

  Map.of(@steers.all().under(place).to_list(), (((_, post), path)) => (post, path))
}

pub data Steer { place: PlaceId, post: JunctionId, path: PathId, is_in_force: Bool }

// Every steer, by place and then by post.
pub fn Network.all_steers(self) -> List<Steer> {
  claim every steer: Steer { result.has(steer) == @has_steer(steer) }

  trails = @trails()
  var all = List<Steer>()
  all_places = @places.all().to_map()
  for id, place in all_places {
    invariant every steer: Steer {
      all.has(steer) == (@has_steer(steer) and not _rest.has(steer.place))
    }

    steers = @steers_for(id)
    in_force = trails.steers_in_force(place.junction, steers)
    proof steers_in_force_on_trails(self, trails, id, place, steers, in_force)
    all += steers.map((post, path) => Steer {
      place: id,
      post,
      path,
      is_in_force: in_force.has(post),
    })
  }

  all
}

spec fn Network.has_steer(self, steer: Steer) -> Bool {
  @places.row(steer.place) is not none
    and @steer_at(steer.post, steer.place) == steer.path
    and @is_in_force(steer.post, steer.place) == steer.is_in_force
}

// Steers a place along some paths, and returns the walk that's now signed from the first post. If
// this fails, discard the network, since some of the steers may have been set.
pub fn Network.steer(edit self, from: JunctionId, place: PlaceId, paths: [PathId]) -> List<Step> {
  claim identical(self, Network { ..old self, steers: @steers })
  claim if (old self).has_no_loose_ends() { @has_no_loose_ends() }

  // It removes no steer, and leaves other places' alone. Each that it sets is in force.
  claim every post: JunctionId {
    every steered: PlaceId {
      if succeeds and @steer_at(post, steered) != (old self).steer_at(post, steered) {
        steered == place and @is_in_force(post, place)
      }
    }
  }

  given = @steers_along(from, place, paths)
  for post, path in given {
    invariant every key: (PlaceId, JunctionId) {
      @steers.row(key) == (old @steers).row(key)
        or (key.0 == place and given.has(key.1) and @steers.row(key) == given.get(key.1))
    }

    @steers.put((place, post), path)
  }

  found = @routes_to(place, [from])
  for post, _ in given {
    if not found.obeyed.has(post) { fail Refusal.would_be_set_aside(post, place) }
  }

  if @steers.size() > values.max_steers { fail Refusal.too_many_steers }
  found.walk_from(from)
}

// A steer for each post that a hiker leaves, if she walks these paths in order.
fn Network.steers_along(self, from: JunctionId, place: PlaceId, paths: [PathId]) -> Steers {
  claim if succeeds {
    every post, id in result { @path_ends_at(id, post) }
  }

  goal = @place(place).junction
  var given: Steers = Map(), junction = from
  for id in paths {
    path = @path(id)
    if not path.touches(junction) { fail Refusal.no_way_on(id, junction) }
    if junction == goal { fail Refusal.past_the_place(place, junction) }
    if path.status is :closed { fail Refusal.steered_onto_closure(id) }
    given[junction] = id
    junction = path.other_end(junction)
    if given.has(junction) { fail Refusal.comes_back(junction) }
  }

  given
}

pub fn Network.unsteer(edit self, post: JunctionId, place: PlaceId) {
  if not @steers.has((place, post)) { fail Refusal.not_steered_here(place) }
  @steers.remove((place, post))
}

// Returns how many steers there were to remove.
pub fn Network.unsteer_everywhere(edit self, place: PlaceId) -> Size {
  claim identical(self, Network { ..old self, steers: @steers })
  claim every key: (PlaceId, JunctionId) {
    @steers.row(key) == if key.0 == place { none } else { (old @steers).row(key) }
  }

  @steers.remove_range(:under(place)).size
}

pub spec fn Network.has_steer_by(self, path: PathId) -> Bool {
  any key: (PlaceId, JunctionId) { @steers.row(key) == path }
}

fn Network.check_no_steer_names(self, path: PathId) {
  for (place, post), named in @steers.all().to_map() {
    if named == path { fail Refusal.still_steered(path, place, post) }
  }
}
