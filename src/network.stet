// The trail network as the cartographer entered it. Only this module edits it.
import unicode
import server/store
import ./refusal { Refusal }
import ./routes { Leg, Step, Trails }
import ./values { Height, Id, Kind, Length, Name }
import ./walking { Seconds }

// Every junction has one signpost.
pub data Junction {}

// The total ascent and descent on the way from a path's first junction to its second.
pub data Climb { up: Height, down: Height }

pub data TrailPath { from: Id, to: Id, length: Length, climb: Climb } where from != to

pub fn TrailPath.seconds_out(self) -> Seconds { walking.seconds(@length, @climb.up, @climb.down) }
pub fn TrailPath.seconds_back(self) -> Seconds { walking.seconds(@length, @climb.down, @climb.up) }

pub fn TrailPath.touches(self, junction: Id) -> Bool { @from == junction or @to == junction }

pub data Place { name: Name, junction: Id }

// Hikers go by the name, so two places that shared one could send them back and forth.
pub data PlaceIndexes { name: store.Index<Text> }

pub PlaceIndexes is store.Indexes<Id, Place> {
  fn add_keys(edit self, _id: Id, place: Place) { @name.add_unique(unicode.name_key(place.name)) }
}

pub type Network {
  pub readonly junctions: store.Table<Id, Junction> = store.Table(),
  pub readonly paths: store.Table<Id, TrailPath> = store.Table(),
  pub readonly places: store.Table<Id, Place, store.InMemory, PlaceIndexes> = store.Table(),
}

pub Network is store.Tables

pub fn Network.new() -> Network { Network {} }

fn check_quota(kind: Kind, count: Size) {
  if count >= kind.quota { fail Refusal.over_quota(kind) }
}

// ## Junctions

pub fn Network.check_junction(self, id: Id) {
  if not @junctions.has(id) { fail Refusal.missing(:junction, id) }
}

pub fn Network.add_junction(edit self, id: Id) {
  if @junctions.has(id) { fail Refusal.exists(:junction, id) }
  check_quota(:junction, @junctions.size())
  @junctions.insert(id, Junction {})
}

pub fn Network.delete_junction(edit self, id: Id) {
  @check_junction(id)
  for row in @paths.all() {
    if row.value().touches(id) { fail Refusal.in_use(:path, row.key()) }
  }

  for row in @places.all() {
    if row.value().junction == id { fail Refusal.in_use(:place, row.key()) }
  }

  @junctions.remove(id)
}

// ## Paths

pub fn Network.path(self, id: Id) -> TrailPath {
  @paths.get(id) else fail Refusal.missing(:path, id)
}

pub fn Network.add_path(edit self, id: Id, path: TrailPath) {
  if @paths.has(id) { fail Refusal.exists(:path, id) }
  @check_junction(path.from)
  @check_junction(path.to)
  check_quota(:path, @paths.size())
  @paths.insert(id, path)
}

pub fn Network.set_length(edit self, id: Id, length: Length) {
  @paths.put(id, TrailPath { ..@path(id), length })
}

pub fn Network.set_climb(edit self, id: Id, climb: Climb) {
  @paths.put(id, TrailPath { ..@path(id), climb })
}

pub fn Network.delete_path(edit self, id: Id) {
  _ = @path(id)
  @paths.remove(id)
}

// ## Places

pub fn Network.place(self, id: Id) -> Place {
  @places.get(id) else fail Refusal.missing(:place, id)
}

fn Network.check_name_is_free(self, id: Id, name: Name) {
  if @places.find(it => it.name, unicode.name_key(name)) is some((owner, _)) and owner != id {
    fail Refusal.name_taken(owner)
  }
}

pub fn Network.add_place(edit self, id: Id, place: Place) {
  if @places.has(id) { fail Refusal.exists(:place, id) }
  @check_junction(place.junction)
  @check_name_is_free(id, place.name)
  check_quota(:place, @places.size())
  @places.insert(id, place)
}

pub fn Network.rename_place(edit self, id: Id, name: Name) {
  place = @place(id)
  @check_name_is_free(id, name)
  @places.put(id, Place { ..place, name })
}

pub fn Network.delete_place(edit self, id: Id) {
  _ = @place(id)
  @places.remove(id)
}

// ## Routes

// The legs are in the order of their paths' ids, which settles ties between routes.
pub fn Network.trails(self) -> Trails {
  var legs = List<Leg>()
  for (id, path) in @paths.all().to_list() {
    legs.push(Leg { path: id, from: path.from, to: path.to, seconds: path.seconds_out() })
    legs.push(Leg { path: id, from: path.to, to: path.from, seconds: path.seconds_back() })
  }

  Trails.new(legs)
}

pub fn Network.walk(self, from: Id, place: Id) -> List<Step> {
  claim if succeeds { not result.is_empty() }

  @check_junction(from)
  goal = @place(place).junction
  if from == goal { fail Refusal.already_there(place) }
  steps = @trails().routes_to(goal, [from]).walk_from(from)
  if steps.is_empty() { fail Refusal.no_route(from, place) }
  steps
}
