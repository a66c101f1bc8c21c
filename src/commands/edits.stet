// The commands that edit the network. Each runs on a draft, which is discarded if it's refused.
import ../approved_plates { PlateId }
import ../describe
import ../network { Network }
import ../plates { Arm }
import ../protocol { Edit }
import ../reply { Reply }
import ../state { State }
import ../values { JunctionId, PathId, PlaceId }

pub fn apply(edit state: State, command: Edit) -> Reply {
  claim if succeeds and (old state).is_in_step() { state.is_in_step() }

  // An arm keeps its approved plate until its path is deleted, whatever a split calls it.
  claim if succeeds and (old state).is_in_step() {
    every arm: Arm {
      if (old state.network).has_arm(arm)
          and not (old state.approved).wording_on(arm).is_empty()
          and command != :delete(:path(arm.path)) {
        today = if command is :split(split) {
          (old state.network).arm_after(split, arm)
        } else {
          arm
        }

        state.network.has_arm(today)
          and state.approved.wording_on(today) == (old state.approved).wording_on(arm)
      }
    }
  }

  // A plate leads onto a path until that's deleted, and onto both parts if it's split. It comes to
  // lead onto no other path, except one with its approved id and ends.
  claim if succeeds and (old state).is_in_step() {
    every plate: PlateId {
      every id: PathId {
        whole = if command is :split(split) and id == split.new_path { split.path } else { id }
        is_kept = (old state.approved).leads_onto(old state.network, plate, whole)
          and command != :delete(:path(id))
        state.approved.leads_onto(state.network, plate, id)
          == (is_kept or state.approved.was_approved_on(state.network, plate, id))
      }
    }
  }

  // An arm keeps its own room until its path is deleted, or a split passes it to the new path.
  // Only `standard` changes the others'.
  claim every arm: Arm {
    command == :delete(:path(arm.path))
      or state.network.own_room(arm) == match command {
        :split(split) if succeeds => (old state.network).room_after(split, arm)
        else => (old state.network).own_room(arm)
      }
  }

  claim state.network.standard_room
    == if command is :set_standard_room(room) { room } else { old state.network.standard_room }

  // An added name stays until its place or its post is deleted.
  claim every post: JunctionId {
    every place: PlaceId {
      command == :delete(:place(place))
        or command == :delete(:junction(post))
        or state.network.has_addition(post, place) == (old state.network).has_addition(post, place)
    }
  }

  // A steer stays until its place is deleted, or a split passes it to the new path. It keeps its
  // path from being deleted.
  claim every post: JunctionId {
    every place: PlaceId {
      state.network.steer_at(post, place) == match command {
        :delete(:place(deleted)) if succeeds and deleted == place => none
        :split(split) if succeeds => (old state.network).steer_after(split, post, place)
        else => (old state.network).steer_at(post, place)
      }
    }
  }

  claim every id: PathId {
    if (old state.network).has_steer_by(id) and (old state.network).paths.row(id) is not none {
      state.network.paths.row(id) is not none
    }
  }

  // A correction never closes or reopens a path, which takes a trial.
  claim every id: PathId {
    if (old state.network).paths.row(id) is some(was) and state.network.paths.row(id) is some(now) {
      now.status == was.status
    }
  }

  // Nor does a split, for either part. The parts add up to the old path.
  claim if succeeds and command is :split(split) {
    state.network.has_split_path(old state.network, split)
  }

  claim if succeeds and (old state.network).has_no_loose_ends() {
    state.network.has_no_loose_ends()
  }

  // This is what the proofs that a split loses no name and no steer start from.
  claim if succeeds and command is :split(split) and (old state.network).has_no_loose_ends() {
    state.network.is_split_of(old state.network, split)
  }

  // No place is given a name that a hiker would take for another's.
  claim if succeeds { state.network.has_no_new_namesakes(old state.network) }

  match command {
    :add_junction(id) => {
      state.edit_network(network => network.add_junction(id))
      reply.ok("junction {id}")
    }
    :add_path(id, path) => {
      state.edit_network(network => network.add_path(id, path))
      path_reply(state.network, id)
    }
    :set_length(id, length) => {
      state.edit_network(network => network.set_length(id, length))
      path_reply(state.network, id)
    }
    :set_climb(id, climb) => {
      state.edit_network(network => network.set_climb(id, climb))
      path_reply(state.network, id)
    }
    :split(split) => {
      state.split_path(split)
      parts = [split.path, split.new_path].map(id => describe.path(id, state.network.path(id)))
      reply.ok("split {split.path} at {split.junction}", parts)
    }
    :add_place(id, place) => {
      state.edit_network(network => network.add_place(id, place))
      place_reply(state.network, id)
    }
    :rename_place(id, name) => {
      state.edit_network(network => network.rename_place(id, name))
      place_reply(state.network, id)
    }
    :set_standard_room(room) => {
      state.edit_network(network => network.set_standard_room(room))
      reply.ok("a standard arm has room for {room}")
    }
    :delete(item) => {
      match item {
        :junction(id) => state.edit_network(network => network.delete_junction(id))
        :path(id) => state.delete_path(id)
        :place(id) => state.edit_network(network => network.delete_place(id))
      }

      reply.ok("deleted {item.label()}")
    }
  }
}

fn path_reply(network: Network, id: PathId) -> Reply {
  reply.ok("path {describe.path(id, network.path(id))}")
}

fn place_reply(network: Network, id: PlaceId) -> Reply {
  reply.ok("place {describe.place(id, network.place(id))}")
}
