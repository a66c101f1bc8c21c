// Enters, corrects and deletes paths, which give the posts their arms.
part of network

pub fn Network.path(self, id: PathId) -> TrailPath {
  @paths.get(id) else fail Refusal.missing(:path(id))
}

pub fn Network.add_path(edit self, id: PathId, path: TrailPath) {
  if @paths.has(id) { fail Refusal.exists(:path(id)) }
  @check_junction(path.from)
  @check_junction(path.to)
  check_quota(:path, @paths.size())
  @paths.insert(id, path)
}

pub fn Network.set_length(edit self, id: PathId, length: Length) {
  @paths.put(id, TrailPath { ..@path(id), length })
}

pub fn Network.set_climb(edit self, id: PathId, climb: Climb) {
  @paths.put(id, TrailPath { ..@path(id), climb })
}

pub fn Network.delete_path(edit self, id: PathId) {
  claim succeeds == ((old @paths).row(id)?.status == :open and not (old self).has_steer_by(id))
  claim identical(self, Network { ..old self, paths: @paths, rooms: @rooms })
  claim if succeeds {
    @paths.row(id) is none and @paths.differs_only_at(old @paths, id)
  }

  claim every arm: Arm {
    @own_room(arm) == if succeeds and arm.path == id { none } else { (old self).own_room(arm) }
  }

  if @path(id).status is :closed { fail Refusal.still_closed(id) }
  @check_no_steer_names(id)
  _ = @rooms.remove_range(:under(id))
  @paths.remove(id)
}

// ## The arms at their ends

spec fn Network.path_ends_at(self, id: PathId, junction: JunctionId) -> Bool {
  @paths.row(id) is some(path) and (path.from == junction or path.to == junction)
}

// Whether an arm's path joins its post to the junction that it points to.
pub spec fn Network.has_arm(self, arm: Arm) -> Bool {
  path = @paths.row(arm.path) else return false
  (arm.post, arm.toward) == (path.from, path.to) or (arm.post, arm.toward) == (path.to, path.from)
}

pub fn Network.arms_at(self, post: JunctionId) -> List<Arm> {
  leaving = @paths.all().to_list().filter(((_, path)) => path.touches(post))
  leaving.map(((id, path)) => Arm { post, path: id, toward: path.other_end(post) })
}
