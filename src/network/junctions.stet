// Enters and deletes junctions.
part of network

pub fn Network.check_junction(self, id: JunctionId) {
  if not @junctions.has(id) { fail Refusal.missing(:junction(id)) }
}

pub fn Network.add_junction(edit self, id: JunctionId) {
  if @junctions.has(id) { fail Refusal.exists(:junction(id)) }
  check_quota(:junction, @junctions.size())
  @junctions.insert(id, Junction {})
}

pub fn Network.delete_junction(edit self, id: JunctionId) {
  claim identical(self, Network { ..old self, junctions: @junctions, additions: @additions })
  claim if (old self).has_no_loose_ends() { @has_no_loose_ends() }
  claim every post: JunctionId {
    every place: PlaceId {
      is_forgotten = succeeds and post == id and @places.row(place) is not none
      @has_addition(post, place) == ((old self).has_addition(post, place) and not is_forgotten)
    }
  }

  @check_junction(id)
  for path_id, path in @paths.all().to_map() {
    if path.touches(id) { fail Refusal.in_use(:path(path_id)) }
  }

  for row in @places.all() {
    if row.value().junction == id { fail Refusal.in_use(:place(row.key())) }
  }

  places = @places.all().keys()
  for done, place in places {
    invariant every key: (PlaceId, JunctionId) {
      is_removed = key.1 == id and places[..done].has(key.0)
      @additions.row(key) == if is_removed { none } else { (old @additions).row(key) }
    }

    @additions.remove((place, id))
  }

  @junctions.remove(id)
}
