// The trail network as the cartographer entered it. Only this module edits it. This file has what's
// saved, and each part in network/ has one job.
part network/junctions, network/paths, network/places, network/closures, network/splits
part network/added_names, network/steers, network/rooms, network/walks, network/working_schedule
part network/schedule_proofs, network/split_proofs

import unicode
import server/store
import ./names
import ./plates { Arm, Line, Plates }
import ./refusal { Refusal }
import ./routes { Leg, Routes, Steers, Step, Trails, Walk }
import ./schedule { CutOff, Destination, PostView, Schedule, SetAside }
import ./values { Height, JunctionId, Kind, Length, Name, PathId, PlaceId, Room }
import ./walking { Seconds }

// Every junction has one signpost.
pub data Junction {}

// The total ascent and descent on the way from a path's first junction to its second.
pub data Climb { up: Height, down: Height }

pub type Status = open | closed

pub data TrailPath {
  from: JunctionId,
  to: JunctionId,
  length: Length,
  climb: Climb,
  status: Status = :open,
} where from != to

pub fn TrailPath.seconds_out(self) -> Seconds { walking.seconds(@length, @climb.up, @climb.down) }
pub fn TrailPath.seconds_back(self) -> Seconds { walking.seconds(@length, @climb.down, @climb.up) }

pub fn TrailPath.touches(self, junction: JunctionId) -> Bool {
  @from == junction or @to == junction
}

fn TrailPath.other_end(self, junction: JunctionId) -> JunctionId {
  if @from == junction { @to } else { @from }
}

pub data Place { name: Name, junction: JunctionId }

// Nothing is looked up by this. It has the store refuse data in which two places have the very same
// name, which the schedule's claims rely on. The key isn't `names.reading`, since a saved network
// may hold two names that read the same, and the store wouldn't open it.
pub data PlaceIndexes { name: store.Index<Text> }

pub PlaceIndexes is store.Indexes<PlaceId, Place> {
  fn add_keys(edit self, _id: PlaceId, place: Place) {
    @name.add_unique(unicode.name_key(place.name))
  }
}

// That the cartographer added a place's name at a post. Names that are carried aren't stored.
data Addition {}

pub type Network {
  pub readonly junctions: store.Table<JunctionId, Junction> = store.Table(),
  pub readonly paths: store.Table<PathId, TrailPath> = store.Table(),
  pub readonly places: store.Table<PlaceId, Place, store.InMemory, PlaceIndexes> = store.Table(),
  additions: store.Table<(PlaceId, JunctionId), Addition> = store.Table(),
  pub readonly standard_room: Room = 4,
  rooms: store.Table<(PathId, JunctionId), Room> = store.Table(),
  steers: store.Table<(PlaceId, JunctionId), PathId> = store.Table(),
}

pub Network is store.Tables

pub fn Network.new() -> Network { Network {} }

// Whether each path ends at junctions, and each steer names a path that ends at its post.
pub spec fn Network.has_no_loose_ends(self) -> Bool {
  (every id: PathId {
    if @paths.row(id) is some(path) {
      @junctions.row(path.from) is not none and @junctions.row(path.to) is not none
    }
  })
    and every key: (PlaceId, JunctionId) {
      if @steers.row(key) is some(id) { @path_ends_at(id, key.1) }
    }
}

fn check_quota(kind: Kind, count: Size) {
  if count >= kind.quota { fail Refusal.over_quota(kind) }
}
