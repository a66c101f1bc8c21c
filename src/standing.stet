// Follows the approved plates, which stand outside, through later edits to the paths.
part of state

// Call this just before the split is made.
pub fn State.follow_split(edit self, split: Split) {
  whole = @network.path(split.path)
  leading = @plates_onto(split.path, whole)
  @parts.put(split.path, leading)
  @parts.put(split.new_path, leading)

  (near, far) = arms_of(split.path, whole)
  @rename_arm(near, to: Arm { ..near, toward: split.junction })
  @rename_arm(far, to: Arm { ..far, path: split.new_path, toward: split.junction })
}

// Call this just before the path is deleted. Its plates go back to their approved names.
pub fn State.follow_deletion(edit self, id: Id) {
  (near, far) = arms_of(id, @network.path(id))
  @parts.remove(id)
  @renamed.remove(near)
  @renamed.remove(far)
}

// The arms at a path's FROM and TO ends.
fn arms_of(id: Id, path: TrailPath) -> (Arm, Arm) {
  (
    Arm { post: path.from, path: id, toward: path.to },
    Arm { post: path.to, path: id, toward: path.from },
  )
}

fn State.rename_arm(edit self, arm: Arm, to: Arm) {
  plate = @plate_on(arm) else return
  @renamed.remove(arm)
  @renamed.put(to, plate)
}

// The approved name of the plate that's on an arm, if it has one.
fn State.plate_on(self, arm: Arm) -> Arm? {
  if @renamed.get(arm) is some(plate) { return plate }
  if @approved.has(arm) and not @renamed.all().values().has(arm) { arm } else { none }
}

// The work that would turn the approved plates into these, in the order of the arms' names.
pub fn State.changes_to(self, working: Plates) -> List<Replacement> {
  (approved, renamed) = (@approved_plates(), @renamed.all().to_map())
  moved = Set.of(renamed.values())
  var standing = approved.filter((plate, _) => not moved.has(plate))

  // A split may give an arm the name of one that was deleted. That one's plate comes down first.
  displaced = standing.filter((plate, _) => renamed.has(plate))
  for arm, plate in renamed { standing[arm] = approved[plate] }

  changed = plates.replacements(displaced, Map()) + plates.replacements(standing, working)
  changed.sorted_by(listed => listed.arm)
}

// The approved plates whose own path this is, or was split from.
fn State.plates_onto(self, id: Id, path: TrailPath) -> List<Arm> {
  var leading = @parts.get(id) else []
  (near, far) = arms_of(id, path)
  if @approved.has(near) { leading.push_unique(near) }
  if @approved.has(far) { leading.push_unique(far) }
  leading
}

// The approved plates whose own path is closed, in whole or in part, in the order of their names.
pub fn State.plates_onto_closed_paths(self) -> List<Arm> {
  var found = Set<Arm>()
  for id, path in @network.paths.all().to_map() {
    if path.status is :closed { found.extend(@plates_onto(id, path)) }
  }

  found.keys().sorted()
}
