// How many names fit on each arm, and which arms are overfull.
part of network

pub spec fn Network.own_room(self, arm: Arm) -> Room? { @rooms.row((arm.path, arm.post)) }

pub fn Network.room(self, arm: Arm) -> Room {
  claim result == (@own_room(arm) else @standard_room)

  @rooms.get((arm.path, arm.post)) else @standard_room
}

pub fn Network.set_standard_room(edit self, room: Room) {
  claim identical(self, Network { ..old self, standard_room: room })

  @standard_room = room
}

// With none, the arm goes back to the standard room.
pub fn Network.set_room(edit self, post: JunctionId, path: PathId, room: Room?) {
  claim succeeds == (@paths.row(path) is some(it) and (it.from == post or it.to == post))
  claim identical(self, Network { ..old self, rooms: @rooms })
  claim every arm: Arm {
    is_set = succeeds and arm.post == post and arm.path == path
    @own_room(arm) == if is_set { room } else { (old self).own_room(arm) }
  }

  if not @path(path).touches(post) { fail Refusal.no_arm(path) }
  if room is some(own) { @rooms.put((path, post), own) } else { @rooms.remove((path, post)) }
}

pub spec fn Network.has_room_for(self, all: Plates) -> Bool {
  every arm, lines in all { lines.size <= @room(arm) }
}

pub data Overfull { arm: Arm, room: Room, lines: List<Line> }

pub fn Network.overfull_arms(self, all: Plates) -> List<Overfull> {
  claim every arm, lines in all {
    lines.size <= @room(arm) or any found in result { found.arm == arm }
  }

  claim every found in result {
    all.get(found.arm) == found.lines
      and found.room == @room(found.arm)
      and found.lines.size > found.room
  }

  var overfull = List<Overfull>()
  for arm, lines in all {
    room = @room(arm)
    if lines.size > room { overfull.push(Overfull { arm, room, lines }) }
  }

  overfull.sort_by(found => found.arm)
  overfull
}
