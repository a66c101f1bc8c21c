// The open paths as the search for routes sees them, and the walks that it finds.
part of network

// Whether a leg is an open path, with the time for the direction in which it's walked.
pub spec fn Network.can_walk(self, leg: Leg) -> Bool {
  path = @paths.row(leg.path) else return false
  out = walking.seconds(path.length, up: path.climb.up, down: path.climb.down)
  back = walking.seconds(path.length, up: path.climb.down, down: path.climb.up)
  is_out = leg.from == path.from and leg.to == path.to and leg.seconds == out
  is_back = leg.from == path.to and leg.to == path.from and leg.seconds == back
  path.status is :open and (is_out or is_back)
}

// The legs are in the order of their paths' ids, which settles ties between routes.
pub fn Network.trails(self) -> Trails {
  claim every leg: Leg { result.legs.has(leg) == @can_walk(leg) }

  var legs = List<Leg>()
  all_paths = @paths.all().to_map()
  for id, path in all_paths {
    invariant every leg: Leg {
      legs.has(leg) == (@can_walk(leg) and not _rest.has(leg.path))
    }

    if path.status is :closed { continue }
    legs.push(Leg { path: id, from: path.from, to: path.to, seconds: path.seconds_out() })
    legs.push(Leg { path: id, from: path.to, to: path.from, seconds: path.seconds_back() })
  }

  Trails.new(legs)
}

fn Network.routes_to(self, place: PlaceId, starts: [JunctionId]) -> Routes {
  claim if succeeds { @has_steers_in_force(place, result.obeyed) }

  (trails, entered, steers) = (@trails(), @place(place), @steers_for(place))
  found = trails.routes_to(entered.junction, starts, steers)
  proof steers_in_force_on_trails(self, trails, place, entered, steers, found.obeyed)
  found
}

// The walk along which a name would be signed from a post.
pub fn Network.walk(self, from: JunctionId, place: PlaceId) -> List<Step> {
  claim if succeeds { not result.is_empty() }

  @check_junction(from)
  if from == @place(place).junction { fail Refusal.already_there(place) }
  steps = @routes_to(place, [from]).walk_from(from)
  if steps.is_empty() { fail Refusal.no_route(from, place) }
  steps
}

// The walk that would be signed if the place had no steers.
pub fn Network.quickest_walk(self, from: JunctionId, place: PlaceId) -> List<Step> {
  @trails().routes_to(@place(place).junction, [from], Map()).walk_from(from)
}
