// Enters, renames and deletes places.
part of network

pub fn Network.place(self, id: PlaceId) -> Place {
  @places.get(id) else fail Refusal.missing(:place(id))
}

// Hikers go by the name, so two places whose names read the same could send them back and forth.
spec fn Network.is_name_free(self, id: PlaceId, name: Name) -> Bool {
  every other: PlaceId {
    if other != id and @places.row(other) is some(place) {
      names.reading(place.name) != names.reading(name)
    }
  }
}

// Whether each place that's been entered or renamed since `was` has a name of its own.
pub spec fn Network.has_no_new_namesakes(self, was: Network) -> Bool {
  every id: PlaceId {
    if @places.row(id) is some(place) and was.places.row(id)?.name != place.name {
      @is_name_free(id, place.name)
    }
  }
}

fn Network.check_name_is_free(self, id: PlaceId, name: Name) {
  claim succeeds == @is_name_free(id, name)

  wanted = names.reading(name)
  for other, place in @places.all().to_map() {
    if other != id and names.reading(place.name) == wanted { fail Refusal.name_taken(other) }
  }
}

pub fn Network.add_place(edit self, id: PlaceId, place: Place) {
  if @places.has(id) { fail Refusal.exists(:place(id)) }
  @check_junction(place.junction)
  @check_name_is_free(id, place.name)
  check_quota(:place, @places.size())
  @places.insert(id, place)
}

pub fn Network.rename_place(edit self, id: PlaceId, name: Name) {
  place = @place(id)
  @check_name_is_free(id, name)
  @places.put(id, Place { ..place, name })
}

pub fn Network.delete_place(edit self, id: PlaceId) {
  claim identical(self, Network {
    ..old self,
    places: @places,
    additions: @additions,
    steers: @steers,
  })

  claim if succeeds {
    @places.row(id) is none and @places.differs_only_at(old @places, id)
  } else {
    identical(self, old self)
  }

  claim every post: JunctionId {
    every place: PlaceId {
      is_forgotten = succeeds and place == id
      @has_addition(post, place) == ((old self).has_addition(post, place) and not is_forgotten)
    }
  }

  claim every key: (PlaceId, JunctionId) {
    @steers.row(key) == if succeeds and key.0 == id { none } else { (old @steers).row(key) }
  }

  _ = @place(id)
  _ = @additions.remove_range(:under(id))
  _ = @unsteer_everywhere(id)
  @places.remove(id)
}
