// Works out the working schedule from what was entered.
part of network

// The schedule is worked out afresh each time, so no edit can leave it out of date.
pub fn Network.schedule(self) -> Schedule {
  // No plate sends a hiker onto a closed path.
  claim every arm: Arm {
    every line: Line {
      if plates.shows(result.plates, arm, line) { @paths.row(arm.path)?.status == :open }
    }
  }

  claim if @has_distinct_names() { @is_signed_by(result) }

  (trails, destinations) = (@trails(), @destinations())
  made = Schedule.new(trails, destinations)
  prove every name: Name {
    if made.carried.get(name) is some(found) {
      every _, step in found.steps { @can_walk(step.leg) }
    }
  }

  prove if @has_distinct_names() { @is_signed_by(made) } by {
    serving_is_signing(self, trails, destinations, made)
  }

  made
}

pub fn Network.view(self, post: JunctionId) -> PostView {
  claim if @schedule() returns made { result.agrees_with(made, post) }

  PostView.new(@trails(), @destinations(), post)
}

fn Network.destinations(self) -> Map<Name, Destination> {
  claim if @has_distinct_names() { @has_destinations(result) }

  var destinations = Map<Name, Destination>()
  all_places = @places.all().to_map()
  for id, place in all_places {
    invariant every name, _ in destinations { @has_place_named(name) }
    invariant every done, entered in all_places {
      if @has_distinct_names() and not _rest.has(done) {
        destinations.get(entered.name) is some(wanted) and @is_destination(done, entered, wanted)
      }
    }

    destinations[place.name] = Destination {
      place: id,
      junction: place.junction,
      starts: @starts(id),
      steers: @steers_for(id),
    }
  }

  destinations
}
