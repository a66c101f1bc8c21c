// The plates that were last approved, followed through later edits to the paths.
//
// An arm is named by its post, its path and the junction that it points to. So a split changes the
// names of the arms at a path's ends, though they're the same arms, with the same plates on them.
// Here an `Arm` is always an arm's name today, and a `PlateId` is the name at the approval.
//
// - A plate is *standing* on the arm that has it today. That's the arm with its approved name,
//   unless a split has *renamed* its arm. If its arm is deleted, it goes back to the approved name.
// - A deleted arm's plate is *displaced* if a renamed arm has that name now. The renamed arm brings
//   its own plate, so the displaced one can only come down.
// - A plate *leads onto* the path that it was approved on, and each *part* that's split from that.
import server/store
import ./network { Network, Split, TrailPath }
import ./plates { Arm, Line, Plates, Replacement }
import ./values { JunctionId, PathId }

// An approved plate, known by the name that its arm had when it was approved.
pub data PlateId { post: JunctionId, path: PathId, toward: JunctionId }

pub PlateId is Ordered

// The id of a plate that's approved on an arm of this name.
pub fn plate_named(arm: Arm) -> PlateId {
  PlateId { post: arm.post, path: arm.path, toward: arm.toward }
}

pub fn PlateId.approved_name(self) -> Arm { Arm { post: @post, path: @path, toward: @toward } }

pub type ApprovedPlates {
  // Only another approval changes this.
  wording: store.Table<PlateId, List<Line>> = store.Table(),
  // The plate on each renamed arm.
  renamed: store.Table<Arm, PlateId> = store.Table(),
  // The plates that lead onto each part of a split path.
  parts: store.Table<PathId, List<PlateId>> = store.Table(),
}

pub ApprovedPlates is store.Tables { wording as "approved" }

pub fn ApprovedPlates.new() -> ApprovedPlates { ApprovedPlates {} }

// Whether each renamed arm is in the network, with an approved plate from its own post that's on no
// other, and each part is a path.
pub spec fn ApprovedPlates.is_in_step_with(self, network: Network) -> Bool {
  (every arm: Arm {
    if @renamed.row(arm) is some(plate) {
      network.has_arm(arm)
        and plate.post == arm.post
        and @wording.row(plate) is not none
        and every other: Arm { other == arm or @renamed.row(other) != plate }
    }
  }) and every id: PathId { @parts.row(id) is none or network.paths.row(id) is not none }
}

// ## The approved wording

// The plates under the names that their arms had at the approval.
pub fn ApprovedPlates.as_approved(self) -> Plates {
  claim @has_wording(result)

  Map.of(@wording.all().to_list(), ((plate, lines)) => (plate.approved_name(), lines))
}

// Whether the approved wording is just that of these plates.
pub spec fn ApprovedPlates.has_wording(self, all: Plates) -> Bool {
  every arm: Arm { @wording.row(plate_named(arm)) == all.get(arm) }
}

pub spec fn ApprovedPlates.has_same_wording(self, other: ApprovedPlates) -> Bool {
  identical(@wording, other.wording)
}

pub fn ApprovedPlates.replace_with(edit self, all: Plates) {
  claim @has_wording(all)
  claim every arm: Arm { @renamed.row(arm) is none }
  claim every id: PathId { @parts.row(id) is none }

  @wording.clear()
  @renamed.clear()
  @parts.clear()
  for arm, lines in all { @wording.put(plate_named(arm), lines) }
}

// ## Following the edits

// `whole` is the path as it was before the split.
pub fn ApprovedPlates.follow_split(edit self, split: Split, whole: TrailPath) {
  leading = @plates_onto(split.path, whole)
  @parts.put(split.path, leading)
  @parts.put(split.new_path, leading)

  (near, far) = arms_of(split.path, whole)
  @rename_arm(near, to: Arm { ..near, toward: split.junction })
  @rename_arm(far, to: Arm { ..far, path: split.new_path, toward: split.junction })
}

// The deleted path's plates go back to their approved names.
pub fn ApprovedPlates.follow_deletion(edit self, id: PathId, deleted: TrailPath) {
  (near, far) = arms_of(id, deleted)
  @parts.remove(id)
  @renamed.remove(near)
  @renamed.remove(far)
}

// The arms at a path's FROM and TO ends.
fn arms_of(id: PathId, path: TrailPath) -> (Arm, Arm) {
  (
    Arm { post: path.from, path: id, toward: path.to },
    Arm { post: path.to, path: id, toward: path.from },
  )
}

fn ApprovedPlates.rename_arm(edit self, arm: Arm, to: Arm) {
  plate = @plate_on(arm) else return
  @renamed.remove(arm)
  @renamed.put(to, plate)
}

// The plate that's standing on an arm, if it has one.
fn ApprovedPlates.plate_on(self, arm: Arm) -> PlateId? {
  claim result
    == (@renamed.row(arm)
      else if @keeps_its_name(plate_named(arm)) { plate_named(arm) } else { none })

  if @renamed.get(arm) is some(plate) { return plate }
  plate = plate_named(arm)
  if @wording.has(plate) and not @renamed.all().values().has(plate) { plate } else { none }
}

// ## What has to change on the posts

// Whether a plate is approved, and isn't on a renamed arm.
spec fn ApprovedPlates.keeps_its_name(self, plate: PlateId) -> Bool {
  @wording.row(plate) is not none and not any arm: Arm { @renamed.row(arm) == plate }
}

spec fn ApprovedPlates.wording_of(self, plate: PlateId) -> List<Line> {
  @wording.row(plate) else []
}

// The wording of the plate that's standing on an arm.
pub spec fn ApprovedPlates.wording_on(self, arm: Arm) -> List<Line> {
  if @renamed.row(arm) is some(plate) { return @wording_of(plate) }
  if @keeps_its_name(plate_named(arm)) { @wording_of(plate_named(arm)) } else { [] }
}

// The wording of the plate that an arm has displaced.
pub spec fn ApprovedPlates.wording_displaced_by(self, arm: Arm) -> List<Line> {
  is_displaced = @renamed.row(arm) is not none and @keeps_its_name(plate_named(arm))
  if is_displaced { @wording_of(plate_named(arm)) } else { [] }
}

// A displaced plate is under the name of the arm that displaced it.
data PlatesToday { standing: Plates, displaced: Plates }

fn ApprovedPlates.today(self) -> PlatesToday {
  claim every arm: Arm { plates.lines_on(result.standing, arm) == @wording_on(arm) }
  claim every arm: Arm {
    plates.lines_on(result.displaced, arm) == @wording_displaced_by(arm)
  }

  (approved, renamed) = (@as_approved(), @renamed.all().to_map())
  on_renamed_arms = Set.of(renamed.values())
  var standing = approved.filter((arm, _) => not on_renamed_arms.has(plate_named(arm)))
  displaced = standing.filter((arm, _) => renamed.has(arm))
  prove every plate: PlateId {
    on_renamed_arms.has(plate) == any arm: Arm { @renamed.row(arm) == plate }
  }

  spec not_renamed = standing
  prove every arm: Arm {
    not_renamed.get(arm)
      == if @keeps_its_name(plate_named(arm)) { @wording.row(plate_named(arm)) } else { none }
  }

  for arm, plate in renamed {
    invariant every other: Arm {
      is_done = renamed.has(other) and not _rest.has(other)
      plates.lines_on(standing, other)
        == if is_done { @wording_on(other) } else { plates.lines_on(not_renamed, other) }
    }

    standing[arm] = approved[plate.approved_name()]
  }

  PlatesToday { standing, displaced }
}

// The work that would turn the approved plates into these, in the order of the arms' names. A
// displaced plate comes down before the work on the arm that displaced it.
pub fn ApprovedPlates.changes_to(self, working: Plates) -> List<Replacement> {
  // No plate with the wrong wording is left standing, and no arm is left bare.
  claim every arm: Arm {
    @wording_on(arm) == plates.lines_on(working, arm) or any listed in result {
      listed.arm == arm
        and listed.after == plates.lines_on(working, arm)
        and listed.before == @wording_on(arm)
    }
  }

  claim every arm: Arm {
    @wording_displaced_by(arm).is_empty() or any listed in result {
      listed.arm == arm and listed.before == @wording_displaced_by(arm) and listed.after.is_empty()
    }
  }

  // No plate that's still right is touched, and none is made with the wrong wording.
  claim every listed in result {
    is_on_its_arm = listed.before == @wording_on(listed.arm)
      and listed.after == plates.lines_on(working, listed.arm)
    is_displaced = listed.before == @wording_displaced_by(listed.arm) and listed.after.is_empty()
    listed.before != listed.after and (is_on_its_arm or is_displaced)
  }

  PlatesToday { standing, displaced } = @today()
  changed = plates.replacements(displaced, Map()) + plates.replacements(standing, working)
  changed.sorted_by(listed => listed.arm)
}

// ## Which plates lead onto a closed path

// Whether a path has the id and the ends that a plate was approved with.
pub spec fn ApprovedPlates.was_approved_on(
  self,
  network: Network,
  plate: PlateId,
  id: PathId,
) -> Bool {
  @wording.row(plate) is not none and plate.path == id and network.has_arm(plate.approved_name())
}

pub spec fn ApprovedPlates.leads_onto(self, network: Network, plate: PlateId, id: PathId) -> Bool {
  @was_approved_on(network, plate, id) or (@parts.row(id) is some(leading) and leading.has(plate))
}

// The plates that lead onto a path.
fn ApprovedPlates.plates_onto(self, id: PathId, path: TrailPath) -> List<PlateId> {
  claim every network: Network {
    if network.paths.row(id) == path {
      every plate: PlateId { result.has(plate) == @leads_onto(network, plate, id) }
    }
  }

  var leading = @parts.get(id) else []
  (near, far) = arms_of(id, path)
  if @wording.has(plate_named(near)) { leading.push_unique(plate_named(near)) }
  if @wording.has(plate_named(far)) { leading.push_unique(plate_named(far)) }
  leading
}

// The plates whose own path is closed, in whole or in part, in the order of their names.
pub fn ApprovedPlates.onto_closed_paths(self, network: Network) -> List<PlateId> {
  claim every plate: PlateId {
    result.has(plate)
      == any id: PathId { network.is_closed(id) and @leads_onto(network, plate, id) }
  }

  var found = Set<PlateId>()
  all_paths = network.paths.all().to_map()
  for id, path in all_paths {
    invariant every plate: PlateId {
      found.has(plate) == any done: PathId {
        not _rest.has(done) and network.is_closed(done) and @leads_onto(network, plate, done)
      }
    }

    if path.status is :closed { found.extend(@plates_onto(id, path)) }
  }

  found.keys().sorted()
}
