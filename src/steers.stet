// The steers that the cartographer entered, to send a name along the route that she chose.
part of network

fn Network.steers_for(self, place: Id) -> Steers {
  Map.of(@steers.all().under(place).to_list(), (((_, post), path)) => (post, path))
}

// Steers a place along some paths, and returns the walk that's now signed from the first post. If
// this fails, discard the network, since some of the steers may have been set.
pub fn Network.steer(edit self, from: Id, place: Id, paths: [Id]) -> List<Step> {
  given = @steers_along(from, place, paths)
  for post, path in given { @steers.put((place, post), path) }

  found = @routes_to(place, [from])
  for post, _ in given {
    if not found.obeyed.has(post) { fail Refusal.would_be_set_aside(post, place) }
  }

  if @steers.size() > values.max_steers { fail Refusal.too_many_steers }
  found.walk_from(from)
}

// A steer for each post that a hiker leaves, if she walks these paths in order.
fn Network.steers_along(self, from: Id, place: Id, paths: [Id]) -> Steers {
  goal = @place(place).junction
  var given: Steers = Map(), junction = from
  for id in paths {
    path = @path(id)
    if not path.touches(junction) { fail Refusal.no_way_on(id, junction) }
    if junction == goal { fail Refusal.past_the_place(place, junction) }
    if path.status is :closed { fail Refusal.steered_onto_closure(id) }
    given[junction] = id
    junction = path.other_end(junction)
    if given.has(junction) { fail Refusal.comes_back(junction) }
  }

  given
}

pub fn Network.unsteer(edit self, post: Id, place: Id) {
  if not @steers.has((place, post)) { fail Refusal.not_steered_here(place) }
  @steers.remove((place, post))
}

// Returns how many steers there were to remove.
pub fn Network.unsteer_everywhere(edit self, place: Id) -> Size {
  steered = @steers.all().under(place).keys()
  for steer in steered { @steers.remove(steer) }
  steered.size
}

pub spec fn Network.has_steer_by(self, path: Id) -> Bool {
  any key: (Id, Id) { @steers.row(key) == path }
}

fn Network.check_no_steer_names(self, path: Id) {
  for (place, post), named in @steers.all().to_map() {
    if named == path { fail Refusal.still_steered(path, place, post) }
  }
}
