// Follows the approved plates, which stand outside, through later edits to the paths.
part of state

// Call this just before the split is made.
pub fn State.follow_split(edit self, split: Split) {
  whole = @network.path(split.path)
  @rename_arm(Arm { post: whole.from, path: split.path, toward: whole.to }, to: Arm {
    post: whole.from,
    path: split.path,
    toward: split.junction,
  })

  @rename_arm(Arm { post: whole.to, path: split.path, toward: whole.from }, to: Arm {
    post: whole.to,
    path: split.new_path,
    toward: split.junction,
  })
}

// Call this just before the path is deleted. Its plates go back to their approved names.
pub fn State.follow_deletion(edit self, id: Id) {
  path = @network.path(id)
  @renamed.remove(Arm { post: path.from, path: id, toward: path.to })
  @renamed.remove(Arm { post: path.to, path: id, toward: path.from })
}

fn State.rename_arm(edit self, arm: Arm, to: Arm) {
  plate = @plate_on(arm) else return
  @renamed.remove(arm)
  @renamed.put(to, plate)
}

// The approved name of the plate that's on an arm, if it has one.
fn State.plate_on(self, arm: Arm) -> Arm? {
  if @renamed.get(arm) is some(plate) { return plate }
  if @approved.has(arm) and not @renamed.all().values().has(arm) { arm } else { none }
}

// The work that would turn the approved plates into these, in the order of the arms' names.
pub fn State.changes_to(self, working: Plates) -> List<Replacement> {
  (approved, renamed) = (@approved_plates(), @renamed.all().to_map())
  moved = Set.of(renamed.values())
  var standing = approved.filter((plate, _) => not moved.has(plate))

  // A split may give an arm the name of one that was deleted. That one's plate comes down first.
  displaced = standing.filter((plate, _) => renamed.has(plate))
  for arm, plate in renamed { standing[arm] = approved[plate] }

  changed = plates.replacements(displaced, Map()) + plates.replacements(standing, working)
  changed.sorted_by(listed => listed.arm)
}
