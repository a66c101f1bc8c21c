// Follows the approved plates, which stand outside, through later edits to the paths.
part of state

// Whether each renamed arm is in the network, with an approved plate from its own post that's on no
// other, and each part is a path.
pub spec fn State.is_in_step(self) -> Bool {
  (every arm: Arm {
    if @renamed.row(arm) is some(plate) {
      @network.has_arm(arm)
        and plate.post == arm.post
        and @approved.row(plate) is not none
        and every other: Arm { other == arm or @renamed.row(other) != plate }
    }
  }) and every id: Id { @parts.row(id) is none or @network.paths.row(id) is not none }
}

// Call this just before the split is made.
pub fn State.follow_split(edit self, split: Split) {
  whole = @network.path(split.path)
  leading = @plates_onto(split.path, whole)
  @parts.put(split.path, leading)
  @parts.put(split.new_path, leading)

  (near, far) = arms_of(split.path, whole)
  @rename_arm(near, to: Arm { ..near, toward: split.junction })
  @rename_arm(far, to: Arm { ..far, path: split.new_path, toward: split.junction })
}

// Call this just before the path is deleted. Its plates go back to their approved names.
pub fn State.follow_deletion(edit self, id: Id) {
  (near, far) = arms_of(id, @network.path(id))
  @parts.remove(id)
  @renamed.remove(near)
  @renamed.remove(far)
}

// The arms at a path's FROM and TO ends.
fn arms_of(id: Id, path: TrailPath) -> (Arm, Arm) {
  (
    Arm { post: path.from, path: id, toward: path.to },
    Arm { post: path.to, path: id, toward: path.from },
  )
}

fn State.rename_arm(edit self, arm: Arm, to: Arm) {
  plate = @plate_on(arm) else return
  @renamed.remove(arm)
  @renamed.put(to, plate)
}

// The approved name of the plate that's on an arm, if it has one.
fn State.plate_on(self, arm: Arm) -> Arm? {
  claim result
    == (@renamed.row(arm)
      else if @approved.row(arm) is none or @has_moved(arm) { none } else { arm })

  if @renamed.get(arm) is some(plate) { return plate }
  if @approved.has(arm) and not @renamed.all().values().has(arm) { arm } else { none }
}

spec fn State.has_moved(self, plate: Arm) -> Bool {
  any arm: Arm { @renamed.row(arm) == plate }
}

spec fn State.approved_wording(self, plate: Arm) -> List<Line> { @approved.row(plate) else [] }

// The approved wording on an arm. A deleted arm goes by its approved name.
pub spec fn State.wording_on(self, arm: Arm) -> List<Line> {
  if @renamed.row(arm) is some(plate) { return @approved_wording(plate) }
  if @has_moved(arm) { [] } else { @approved_wording(arm) }
}

// The wording of a deleted arm's plate, if an arm with another plate now has its name.
pub spec fn State.displaced_wording(self, plate: Arm) -> List<Line> {
  is_displaced = @renamed.row(plate) is not none and not @has_moved(plate)
  if is_displaced { @approved_wording(plate) } else { [] }
}

// The approved plates by their arms' names today, and those that are displaced.
fn State.standing_plates(self) -> (Plates, Plates) {
  claim every arm: Arm { plates.lines_on(result.0, arm) == @wording_on(arm) }
  claim every plate: Arm {
    plates.lines_on(result.1, plate) == @displaced_wording(plate)
  }

  (approved, renamed) = (@approved_plates(), @renamed.all().to_map())
  moved = Set.of(renamed.values())
  var standing = approved.filter((plate, _) => not moved.has(plate))

  // A split may give an arm the name of one that was deleted. That one's plate comes down first.
  displaced = standing.filter((plate, _) => renamed.has(plate))
  prove every plate: Arm { moved.has(plate) == @has_moved(plate) }
  spec unmoved = standing
  prove every plate: Arm {
    unmoved.get(plate) == if @has_moved(plate) { none } else { @approved.row(plate) }
  }

  for arm, plate in renamed {
    invariant every other: Arm {
      is_done = renamed.has(other) and not _rest.has(other)
      plates.lines_on(standing, other)
        == if is_done { @wording_on(other) } else { plates.lines_on(unmoved, other) }
    }

    standing[arm] = approved[plate]
  }

  (standing, displaced)
}

// The work that would turn the approved plates into these, in the order of the arms' names.
pub fn State.changes_to(self, working: Plates) -> List<Replacement> {
  // No plate with the wrong wording is left standing, and no arm is left bare.
  claim every arm: Arm {
    @wording_on(arm) == plates.lines_on(working, arm) or any listed in result {
      listed.arm == arm
        and listed.after == plates.lines_on(working, arm)
        and listed.before == @wording_on(arm)
    }
  }

  claim every plate: Arm {
    @displaced_wording(plate).is_empty() or any listed in result {
      listed.arm == plate and listed.before == @displaced_wording(plate) and listed.after.is_empty()
    }
  }

  // No plate that's still right is touched, and none is made with the wrong wording.
  claim every listed in result {
    is_on_its_arm = listed.before == @wording_on(listed.arm)
      and listed.after == plates.lines_on(working, listed.arm)
    is_displaced = listed.before == @displaced_wording(listed.arm) and listed.after.is_empty()
    listed.before != listed.after and (is_on_its_arm or is_displaced)
  }

  (standing, displaced) = @standing_plates()
  changed = plates.replacements(displaced, Map()) + plates.replacements(standing, working)
  changed.sorted_by(listed => listed.arm)
}

// Whether a path has the id and the ends that a plate was approved with.
pub spec fn State.was_approved_on(self, plate: Arm, id: Id) -> Bool {
  @approved.row(plate) is not none and plate.path == id and @network.has_arm(plate)
}

// Whether a path is an approved plate's own, or was split from that.
pub spec fn State.leads_onto(self, plate: Arm, id: Id) -> Bool {
  @was_approved_on(plate, id) or (@parts.row(id) is some(leading) and leading.has(plate))
}

// The approved plates whose own path this is, or was split from.
fn State.plates_onto(self, id: Id, path: TrailPath) -> List<Arm> {
  claim if @network.paths.row(id) == path {
    every plate: Arm { result.has(plate) == @leads_onto(plate, id) }
  }

  var leading = @parts.get(id) else []
  (near, far) = arms_of(id, path)
  if @approved.has(near) { leading.push_unique(near) }
  if @approved.has(far) { leading.push_unique(far) }
  leading
}

// The approved plates whose own path is closed, in whole or in part, in the order of their names.
pub fn State.plates_onto_closed_paths(self) -> List<Arm> {
  claim every plate: Arm {
    result.has(plate) == any id: Id { @network.is_closed(id) and @leads_onto(plate, id) }
  }

  var found = Set<Arm>()
  all_paths = @network.paths.all().to_map()
  for id, path in all_paths {
    invariant every plate: Arm {
      found.has(plate) == any done: Id {
        not _rest.has(done) and @network.is_closed(done) and @leads_onto(plate, done)
      }
    }

    if path.status is :closed { found.extend(@plates_onto(id, path)) }
  }

  found.keys().sorted()
}
