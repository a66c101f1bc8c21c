// Splits a path in two, to put a post partway along it.
part of network

// A new junction, some metres along a path, and the new path that's to go on from there.
pub data Split { path: PathId, metres: Length, junction: JunctionId, new_path: PathId }

// Whether `first` and `rest` lead along `whole` by way of the junction, add up to it, and are as
// open or closed as it was.
spec fn TrailPath.is_made_of(
  self,
  first: TrailPath,
  rest: TrailPath,
  junction: JunctionId,
) -> Bool {
  (first.from, first.to, rest.from, rest.to) == (@from, junction, junction, @to)
    and first.length + rest.length == @length
    and first.climb.up + rest.climb.up == @climb.up
    and first.climb.down + rest.climb.down == @climb.down
    and first.status == @status
    and rest.status == @status
}

// Whether `part` is the same share of `total` as `metres` is of `length`, rounded down.
spec fn is_share(part: Int, total: Int, metres: Int, length: Int) -> Bool {
  part * length <= total * metres < (part + 1) * length
}

// Whether this has the paths of `was`, with just that one in two parts.
pub spec fn Network.has_split_path(self, was: Network, split: Split) -> Bool {
  whole = was.paths.row(split.path) else return false
  first = @paths.row(split.path) else return false
  rest = @paths.row(split.new_path) else return false
  was.paths.row(split.new_path) is none
    and whole.is_made_of(first, rest, split.junction)
    and first.length == split.metres
    and is_share(first.climb.up, whole.climb.up, split.metres, whole.length)
    and is_share(first.climb.down, whole.climb.down, split.metres, whole.length)
    and every id: PathId {
      id == split.path or id == split.new_path or @paths.row(id) == was.paths.row(id)
    }
}

spec fn Network.is_far_end(self, post: JunctionId, split: Split) -> Bool {
  @paths.row(split.path)?.to == post
}

// The steer that a post is to have once this network is split.
pub spec fn Network.steer_after(self, split: Split, post: JunctionId, place: PlaceId) -> PathId? {
  is_passed = @is_far_end(post, split) and @steer_at(post, place) == split.path
  if is_passed { split.new_path } else { @steer_at(post, place) }
}

// The room of its own that an arm is to have once this network is split.
pub spec fn Network.room_after(self, split: Split, arm: Arm) -> Room? {
  if @is_far_end(arm.post, split) and @rooms.row((split.path, arm.post)) is some(passed) {
    if arm.path == split.new_path { return passed }
    if arm.path == split.path { return none }
  }

  @own_room(arm)
}

// What an arm is called once this network is split.
pub spec fn Network.arm_after(self, split: Split, arm: Arm) -> Arm {
  if arm.path != split.path { return arm }
  path = if @is_far_end(arm.post, split) { split.new_path } else { split.path }
  Arm { post: arm.post, path, toward: split.junction }
}

// Whether this is `was` with that split made, and with no steers at the new post.
pub spec fn Network.is_split_of(self, was: Network, split: Split) -> Bool {
  @has_split_path(was, split)
    and identical(@places, was.places)
    and identical(@additions, was.additions)
    and (every place: PlaceId { @steer_at(split.junction, place) is none })
    and every post: JunctionId {
      every place: PlaceId {
        @steer_at(post, place) == was.steer_after(split, post, place)
      }
    }
}

// If this fails, discard the network, since part of the split may have been made.
pub fn Network.split_path(edit self, split: Split) {
  claim succeeds
    == ((old @paths).row(split.path) is some(whole)
      and (old @junctions).row(whole.to) is not none
      and split.metres < whole.length
      and (old @junctions).row(split.junction) is none
      and (old @paths).row(split.new_path) is none
      and (old @junctions).size() < 2_000
      and (old @paths).size() < 5_000)

  claim if succeeds { @has_split_path(old self, split) } else { identical(@paths, old @paths) }
  claim if succeeds {
    @junctions.row(split.junction) is not none
      and @junctions.differs_only_at(old @junctions, split.junction)
  }

  claim every post: JunctionId {
    every place: PlaceId {
      @steer_at(post, place)
        == if succeeds {
          (old self).steer_after(split, post, place)
        } else {
          (old self).steer_at(post, place)
        }
    }
  }

  claim every arm: Arm {
    @own_room(arm)
      == if succeeds { (old self).room_after(split, arm) } else { (old self).own_room(arm) }
  }

  claim identical(self, Network {
    ..old self,
    junctions: @junctions,
    paths: @paths,
    rooms: @rooms,
    steers: @steers,
  })

  whole = @path(split.path)
  if split.metres >= whole.length { fail Refusal.nothing_left(split.path, whole.length) }
  @add_junction(split.junction)

  (first, rest) = whole.parts(split.metres, split.junction)
  @add_path(split.new_path, rest)
  @paths.put(split.path, first)
  @pass_room(whole.to, from: split.path, to: split.new_path)
  @pass_steers(whole.to, from: split.path, to: split.new_path)
}

// The part of a path up to a junction that's some metres along it, and the rest. Both keep its
// status, since only a trial may reopen any stretch of a closed path.
fn TrailPath.parts(self, metres: Length, junction: JunctionId) -> (TrailPath, TrailPath) {
  require metres < @length, not @touches(junction)

  first = Climb { up: @climb.up * metres / @length, down: @climb.down * metres / @length }
  rest = Climb { up: @climb.up - first.up, down: @climb.down - first.down }
  (
    TrailPath { ..self, to: junction, length: metres, climb: first },
    TrailPath { ..self, from: junction, length: @length - metres, climb: rest },
  )
}

// Moves a post's own room for one path, if it has one, to another.
fn Network.pass_room(edit self, post: JunctionId, from: PathId, to: PathId) {
  room = @rooms.get((from, post)) else return
  @rooms.remove((from, post))
  @rooms.put((to, post), room)
}

// Moves a post's steers by one path to another, even those that are set aside.
fn Network.pass_steers(edit self, post: JunctionId, from: PathId, to: PathId) {
  claim identical(self, Network { ..old self, steers: @steers })
  claim every key: (PlaceId, JunctionId) {
    is_passed = key.1 == post and (old @steers).row(key) == from
    @steers.row(key) == if is_passed { to } else { (old @steers).row(key) }
  }

  all_steers = @steers.all().to_map()
  for key, path in all_steers {
    invariant every other: (PlaceId, JunctionId) {
      is_passed = other.1 == post and all_steers.get(other) == from and not _rest.has(other)
      @steers.row(other) == if is_passed { to } else { all_steers.get(other) }
    }

    if key.1 == post and path == from { @steers.put(key, to) }
  }
}
