// The names that the cartographer added at posts.
part of network

pub spec fn Network.has_addition(self, post: JunctionId, place: PlaceId) -> Bool {
  @additions.row((place, post)) is not none
}

fn Network.is_added(self, post: JunctionId, place: PlaceId) -> Bool {
  @additions.has((place, post))
}

// Returns the walk along which the name is now signed.
pub fn Network.add_name(edit self, post: JunctionId, place: PlaceId) -> List<Step> {
  steps = @walk(post, place)
  if @is_added(post, place) { fail Refusal.already_added(place) }
  if @additions.size() >= values.max_added_names { fail Refusal.too_many_names }
  @additions.insert((place, post), Addition {})
  steps
}

// Returns whether the name had been added at that post.
pub fn Network.remove_name(edit self, post: JunctionId, place: PlaceId) -> Bool {
  was_added = @is_added(post, place)
  @additions.remove((place, post))
  was_added
}

fn Network.starts(self, place: PlaceId) -> List<JunctionId> {
  claim every post: JunctionId { result.has(post) == @has_addition(post, place) }

  @additions.all().under(place).keys().map(((_, post)) => post)
}

// The posts where a name was added whose routes carry it onto the post `through`.
pub fn Network.posts_carrying(self, place: PlaceId, through: JunctionId) -> List<JunctionId> {
  posts = @starts(place)
  found = @routes_to(place, posts)
  if not found.steps.has(through) { return [] }
  posts.filter(post => found.walk_from(post).any(step => step.leg.to == through))
}
