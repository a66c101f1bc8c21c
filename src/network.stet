// The trail network as the cartographer entered it. Only this module edits it.
part network/schedule_proofs, network/splits, network/steers

import unicode
import server/store
import ./names
import ./plates { Arm, Line, Plates }
import ./refusal { Refusal }
import ./routes { Leg, Routes, Steers, Step, Trails, Walk }
import ./schedule { CutOff, Destination, Schedule, SetAside }
import ./values { Height, Id, Kind, Length, Name, Room }
import ./walking { Seconds }

// Every junction has one signpost.
pub data Junction {}

// The total ascent and descent on the way from a path's first junction to its second.
pub data Climb { up: Height, down: Height }

pub type Status = open | closed

pub data TrailPath { from: Id, to: Id, length: Length, climb: Climb, status: Status = :open }
  where from != to

pub fn TrailPath.seconds_out(self) -> Seconds { walking.seconds(@length, @climb.up, @climb.down) }
pub fn TrailPath.seconds_back(self) -> Seconds { walking.seconds(@length, @climb.down, @climb.up) }

pub fn TrailPath.touches(self, junction: Id) -> Bool { @from == junction or @to == junction }

fn TrailPath.other_end(self, junction: Id) -> Id {
  if @from == junction { @to } else { @from }
}

pub data Place { name: Name, junction: Id }

// The key isn't `names.reading`, since a saved network may hold two names that read the same, and
// the store wouldn't open it.
pub data PlaceIndexes { name: store.Index<Text> }

pub PlaceIndexes is store.Indexes<Id, Place> {
  fn add_keys(edit self, _id: Id, place: Place) { @name.add_unique(unicode.name_key(place.name)) }
}

// That the cartographer added a place's name at a post. Names that are carried aren't stored.
data Addition {}

pub type Network {
  pub readonly junctions: store.Table<Id, Junction> = store.Table(),
  pub readonly paths: store.Table<Id, TrailPath> = store.Table(),
  pub readonly places: store.Table<Id, Place, store.InMemory, PlaceIndexes> = store.Table(),
  additions: store.Table<(Id, Id), Addition> = store.Table(),  // By place, and then by post.
  pub readonly standard_room: Room = 4,
  rooms: store.Table<(Id, Id), Room> = store.Table(),  // By path, and then by post.
  // Each is a path, by place and then by post.
  pub readonly steers: store.Table<(Id, Id), Id> = store.Table(),
}

pub Network is store.Tables

pub fn Network.new() -> Network { Network {} }

// Whether each path ends at junctions, and each steer names a path that ends at its post.
pub spec fn Network.has_no_loose_ends(self) -> Bool {
  (every id: Id {
    if @paths.row(id) is some(path) {
      @junctions.row(path.from) is not none and @junctions.row(path.to) is not none
    }
  })
    and every key: (Id, Id) {
      if @steers.row(key) is some(id) { @path_ends_at(id, key.1) }
    }
}

spec fn Network.path_ends_at(self, id: Id, junction: Id) -> Bool {
  @paths.row(id) is some(path) and (path.from == junction or path.to == junction)
}

// Whether an arm's path joins its post to the junction that it points to.
pub spec fn Network.has_arm(self, arm: Arm) -> Bool {
  path = @paths.row(arm.path) else return false
  (arm.post, arm.toward) == (path.from, path.to) or (arm.post, arm.toward) == (path.to, path.from)
}

fn check_quota(kind: Kind, count: Size) {
  if count >= kind.quota { fail Refusal.over_quota(kind) }
}

// ## Junctions

pub fn Network.check_junction(self, id: Id) {
  if not @junctions.has(id) { fail Refusal.missing(:junction, id) }
}

pub fn Network.add_junction(edit self, id: Id) {
  if @junctions.has(id) { fail Refusal.exists(:junction, id) }
  check_quota(:junction, @junctions.size())
  @junctions.insert(id, Junction {})
}

pub fn Network.delete_junction(edit self, id: Id) {
  claim identical(self, Network { ..old self, junctions: @junctions, additions: @additions })
  claim if (old self).has_no_loose_ends() { @has_no_loose_ends() }
  claim every post: Id {
    every place: Id {
      is_forgotten = succeeds and post == id and @places.row(place) is not none
      @has_addition(post, place) == ((old self).has_addition(post, place) and not is_forgotten)
    }
  }

  @check_junction(id)
  for path_id, path in @paths.all().to_map() {
    if path.touches(id) { fail Refusal.in_use(:path, path_id) }
  }

  for row in @places.all() {
    if row.value().junction == id { fail Refusal.in_use(:place, row.key()) }
  }

  places = @places.all().keys()
  for done, place in places {
    invariant every key: (Id, Id) {
      is_removed = key.1 == id and places[..done].has(key.0)
      @additions.row(key) == if is_removed { none } else { (old @additions).row(key) }
    }

    @additions.remove((place, id))
  }

  @junctions.remove(id)
}

// ## Paths

pub fn Network.path(self, id: Id) -> TrailPath {
  @paths.get(id) else fail Refusal.missing(:path, id)
}

pub spec fn Network.is_closed(self, id: Id) -> Bool { @paths.row(id)?.status == :closed }

pub fn Network.add_path(edit self, id: Id, path: TrailPath) {
  if @paths.has(id) { fail Refusal.exists(:path, id) }
  @check_junction(path.from)
  @check_junction(path.to)
  check_quota(:path, @paths.size())
  @paths.insert(id, path)
}

pub fn Network.set_length(edit self, id: Id, length: Length) {
  @paths.put(id, TrailPath { ..@path(id), length })
}

pub fn Network.set_climb(edit self, id: Id, climb: Climb) {
  @paths.put(id, TrailPath { ..@path(id), climb })
}

// Some paths that close, or reopen, together.
pub data Closure { paths: List<Id>, status: Status }

// Whether it names each path once, and each is there and has the other status.
pub spec fn Network.allows(self, closure: Closure) -> Bool {
  every at, id in closure.paths {
    @paths.row(id) is some(path)
      and path.status != closure.status
      and not closure.paths[..at].has(id)
  }
}

// Whether this is `was` with those paths given that status, and with nothing else changed.
pub spec fn Network.differs_by(self, was: Network, paths: [Id], status: Status) -> Bool {
  identical(self, Network { ..was, paths: @paths }) and every id: Id {
    if was.paths.row(id) is some(path) and paths.has(id) {
      @paths.row(id) == TrailPath { ..path, status }
    } else {
      @paths.row(id) == was.paths.row(id)
    }
  }
}

// If this fails, discard the network, since some of the paths may have changed.
pub fn Network.apply_closure(edit self, closure: Closure) {
  claim succeeds == (old self).allows(closure)
  claim if succeeds { @differs_by(old self, closure.paths, closure.status) }

  for done, id in closure.paths {
    invariant @differs_by(old self, closure.paths[..done], closure.status)

    path = @path(id)
    if path.status == closure.status { fail Refusal.same_status(id, path.status.name) }
    @paths.put(id, TrailPath { ..path, status: closure.status })
  }
}

// A copy of the network as the closure would leave it.
pub fn Network.after(self, closure: Closure) -> Network {
  var tried = copy self
  tried.apply_closure(closure)
  tried
}

pub fn Network.delete_path(edit self, id: Id) {
  claim succeeds == ((old @paths).row(id)?.status == :open and not (old self).has_steer_by(id))
  claim identical(self, Network { ..old self, paths: @paths, rooms: @rooms })
  claim if succeeds {
    @paths.row(id) is none and @paths.differs_only_at(old @paths, id)
  }

  claim every arm: Arm {
    @own_room(arm) == if succeeds and arm.path == id { none } else { (old self).own_room(arm) }
  }

  if @path(id).status is :closed { fail Refusal.still_closed(id) }
  @check_no_steer_names(id)
  arms = @rooms.all().under(id).keys()
  for done, arm in arms {
    invariant every key: (Id, Id) {
      @rooms.row(key) == if arms[..done].has(key) { none } else { (old @rooms).row(key) }
    }

    @rooms.remove(arm)
  }

  @paths.remove(id)
}

// ## Places

pub fn Network.place(self, id: Id) -> Place {
  @places.get(id) else fail Refusal.missing(:place, id)
}

pub fn Network.place_named(self, name: Name) -> Id? {
  (id, _) = try @places.find(it => it.name, unicode.name_key(name))
  id
}

// Hikers go by the name, so two places whose names read the same could send them back and forth.
spec fn Network.is_name_free(self, id: Id, name: Name) -> Bool {
  every other: Id {
    if other != id and @places.row(other) is some(place) {
      names.reading(place.name) != names.reading(name)
    }
  }
}

// Whether each place that's been entered or renamed since `was` has a name of its own.
pub spec fn Network.has_no_new_namesakes(self, was: Network) -> Bool {
  every id: Id {
    if @places.row(id) is some(place) and was.places.row(id)?.name != place.name {
      @is_name_free(id, place.name)
    }
  }
}

fn Network.check_name_is_free(self, id: Id, name: Name) {
  claim succeeds == @is_name_free(id, name)

  wanted = names.reading(name)
  for other, place in @places.all().to_map() {
    if other != id and names.reading(place.name) == wanted { fail Refusal.name_taken(other) }
  }
}

pub fn Network.add_place(edit self, id: Id, place: Place) {
  if @places.has(id) { fail Refusal.exists(:place, id) }
  @check_junction(place.junction)
  @check_name_is_free(id, place.name)
  check_quota(:place, @places.size())
  @places.insert(id, place)
}

pub fn Network.rename_place(edit self, id: Id, name: Name) {
  place = @place(id)
  @check_name_is_free(id, name)
  @places.put(id, Place { ..place, name })
}

pub fn Network.delete_place(edit self, id: Id) {
  claim identical(self, Network {
    ..old self,
    places: @places,
    additions: @additions,
    steers: @steers,
  })

  claim if succeeds {
    @places.row(id) is none and @places.differs_only_at(old @places, id)
  } else {
    identical(self, old self)
  }

  claim every post: Id {
    every place: Id {
      is_forgotten = succeeds and place == id
      @has_addition(post, place) == ((old self).has_addition(post, place) and not is_forgotten)
    }
  }

  claim every key: (Id, Id) {
    @steers.row(key) == if succeeds and key.0 == id { none } else { (old @steers).row(key) }
  }

  _ = @place(id)
  added = @additions.all().under(id).keys()
  for done, addition in added {
    invariant every key: (Id, Id) {
      @additions.row(key) == if added[..done].has(key) { none } else { (old @additions).row(key) }
    }

    @additions.remove(addition)
  }

  _ = @unsteer_everywhere(id)
  @places.remove(id)
}

// ## Routes

// Whether a leg is an open path, with the time for the direction in which it's walked.
pub spec fn Network.can_walk(self, leg: Leg) -> Bool {
  path = @paths.row(leg.path) else return false
  out = walking.seconds(path.length, up: path.climb.up, down: path.climb.down)
  back = walking.seconds(path.length, up: path.climb.down, down: path.climb.up)
  is_out = leg.from == path.from and leg.to == path.to and leg.seconds == out
  is_back = leg.from == path.to and leg.to == path.from and leg.seconds == back
  path.status is :open and (is_out or is_back)
}

// The legs are in the order of their paths' ids, which settles ties between routes.
pub fn Network.trails(self) -> Trails {
  claim every leg: Leg { result.legs.has(leg) == @can_walk(leg) }

  var legs = List<Leg>()
  all_paths = @paths.all().to_map()
  for id, path in all_paths {
    invariant every leg: Leg {
      legs.has(leg) == (@can_walk(leg) and not _rest.has(leg.path))
    }

    if path.status is :closed { continue }
    legs.push(Leg { path: id, from: path.from, to: path.to, seconds: path.seconds_out() })
    legs.push(Leg { path: id, from: path.to, to: path.from, seconds: path.seconds_back() })
  }

  Trails.new(legs)
}

fn Network.routes_to(self, place: Id, starts: [Id]) -> Routes {
  claim if succeeds { @has_steers_in_force(place, result.obeyed) }

  (trails, entered, steers) = (@trails(), @place(place), @steers_for(place))
  found = trails.routes_to(entered.junction, starts, steers)
  proof steers_in_force_on_trails(self, trails, place, entered, steers, found.obeyed)
  found
}

// The walk along which a name would be signed from a post.
pub fn Network.walk(self, from: Id, place: Id) -> List<Step> {
  claim if succeeds { not result.is_empty() }

  @check_junction(from)
  if from == @place(place).junction { fail Refusal.already_there(place) }
  steps = @routes_to(place, [from]).walk_from(from)
  if steps.is_empty() { fail Refusal.no_route(from, place) }
  steps
}

// The walk that would be signed if the place had no steers.
pub fn Network.quickest_walk(self, from: Id, place: Id) -> List<Step> {
  @trails().routes_to(@place(place).junction, [from], Map()).walk_from(from)
}

// ## Names on posts

pub spec fn Network.has_addition(self, post: Id, place: Id) -> Bool {
  @additions.row((place, post)) is not none
}

pub fn Network.is_added(self, post: Id, place: Id) -> Bool { @additions.has((place, post)) }

// Returns the walk along which the name is now signed.
pub fn Network.add_name(edit self, post: Id, place: Id) -> List<Step> {
  steps = @walk(post, place)
  if @is_added(post, place) { fail Refusal.already_added(place) }
  if @additions.size() >= values.max_added_names { fail Refusal.too_many_names }
  @additions.insert((place, post), Addition {})
  steps
}

// Returns whether the name had been added at that post.
pub fn Network.remove_name(edit self, post: Id, place: Id) -> Bool {
  was_added = @is_added(post, place)
  @additions.remove((place, post))
  was_added
}

fn Network.starts(self, place: Id) -> List<Id> {
  claim every post: Id { result.has(post) == @has_addition(post, place) }

  @additions.all().under(place).keys().map(((_, post)) => post)
}

// The posts where a name was added whose routes carry it onto the post `through`.
pub fn Network.posts_carrying(self, place: Id, through: Id) -> List<Id> {
  posts = @starts(place)
  found = @routes_to(place, posts)
  if not found.steps.has(through) { return [] }
  posts.filter(post => found.walk_from(post).any(step => step.leg.to == through))
}

pub fn Network.arms_at(self, post: Id) -> List<Arm> {
  leaving = @paths.all().to_list().filter(((_, path)) => path.touches(post))
  leaving.map(((id, path)) => Arm { post, path: id, toward: path.other_end(post) })
}

// The schedule is worked out afresh each time, so no edit can leave it out of date.
pub fn Network.schedule(self) -> Schedule {
  // No plate sends a hiker onto a closed path.
  claim every arm: Arm {
    every line: Line {
      if plates.shows(result.plates, arm, line) { @paths.row(arm.path)?.status == :open }
    }
  }

  claim if @has_distinct_names() { @is_signed_by(result) }

  (trails, destinations) = (@trails(), @destinations())
  made = Schedule.new(trails, destinations)
  prove every name: Name {
    if made.carried.get(name) is some(found) {
      every _, step in found.steps { @can_walk(step.leg) }
    }
  }

  prove if @has_distinct_names() { @is_signed_by(made) } by {
    serving_is_signing(self, trails, destinations, made)
  }

  made
}

fn Network.destinations(self) -> Map<Name, Destination> {
  claim if @has_distinct_names() { @has_destinations(result) }

  var destinations = Map<Name, Destination>()
  all_places = @places.all().to_map()
  for id, place in all_places {
    invariant every name, _ in destinations { @has_place_named(name) }
    invariant every done, entered in all_places {
      if @has_distinct_names() and not _rest.has(done) {
        destinations.get(entered.name) is some(wanted) and @is_destination(done, entered, wanted)
      }
    }

    destinations[place.name] = Destination {
      junction: place.junction,
      starts: @starts(id),
      steers: @steers_for(id),
    }
  }

  destinations
}

// ## Room on the arms

pub spec fn Network.own_room(self, arm: Arm) -> Room? { @rooms.row((arm.path, arm.post)) }

pub fn Network.room(self, arm: Arm) -> Room {
  claim result == (@own_room(arm) else @standard_room)

  @rooms.get((arm.path, arm.post)) else @standard_room
}

pub fn Network.set_standard_room(edit self, room: Room) {
  claim identical(self, Network { ..old self, standard_room: room })

  @standard_room = room
}

// With none, the arm goes back to the standard room.
pub fn Network.set_room(edit self, post: Id, path: Id, room: Room?) {
  claim succeeds == (@paths.row(path) is some(it) and (it.from == post or it.to == post))
  claim identical(self, Network { ..old self, rooms: @rooms })
  claim every arm: Arm {
    is_set = succeeds and arm.post == post and arm.path == path
    @own_room(arm) == if is_set { room } else { (old self).own_room(arm) }
  }

  if not @path(path).touches(post) { fail Refusal.no_arm(path) }
  if room is some(own) { @rooms.put((path, post), own) } else { @rooms.remove((path, post)) }
}

pub spec fn Network.has_room_for(self, all: Plates) -> Bool {
  every arm, lines in all { lines.size <= @room(arm) }
}

pub data Overfull { arm: Arm, room: Room, lines: List<Line> }

pub fn Network.overfull_arms(self, all: Plates) -> List<Overfull> {
  claim every arm, lines in all {
    lines.size <= @room(arm) or any found in result { found.arm == arm }
  }

  claim every found in result {
    all.get(found.arm) == found.lines
      and found.room == @room(found.arm)
      and found.lines.size > found.room
  }

  var overfull = List<Overfull>()
  for arm, lines in all {
    room = @room(arm)
    if lines.size > room { overfull.push(Overfull { arm, room, lines }) }
  }

  overfull.sort_by(found => found.arm)
  overfull
}
