// The editing mode, in which the cartographer stands at one post.
import ../describe
import ../network { Network }
import ../plates { Arm }
import ../protocol { PostEdit }
import ../refusal { Refusal }
import ../reply { Reply }
import ../values { JunctionId, PathId, PlaceId }

pub fn run(edit network: Network, post: JunctionId, command: PostEdit) -> Reply {
  // Only the arm that's named, at this post, gets another room.
  claim every arm: Arm {
    network.own_room(arm) == match command {
      :set_room(path, room) if succeeds and arm.post == post and arm.path == path => room
      else => (old network).own_room(arm)
    }
  }

  claim network.standard_room == old network.standard_room
  claim identical(network.paths, old network.paths)
  claim identical(network.places, old network.places)
  claim if succeeds and (old network).has_no_loose_ends() { network.has_no_loose_ends() }

  // Only the name that's given is added or removed, and only at this post.
  claim if succeeds {
    every at: JunctionId {
      every place: PlaceId {
        network.has_addition(at, place) == match command {
          :add(added) if at == post and place == added => true
          :remove(removed) if at == post and place == removed => false
          else => (old network).has_addition(at, place)
        }
      }
    }
  }

  // Only the place that's given is steered or unsteered, and each steer that's set is in force.
  claim if succeeds {
    every at: JunctionId {
      every place: PlaceId {
        is_kept = network.steer_at(at, place) == (old network).steer_at(at, place)
        match command {
          :steer(steered, _) if place == steered => is_kept or network.is_in_force(at, place)
          :unsteer(freed) if at == post and place == freed => network.steer_at(at, place) is none
          :unsteer_everywhere(freed) if place == freed => network.steer_at(at, place) is none
          else => is_kept
        }
      }
    }
  }

  network.check_junction(post)  // Another client may have deleted it during the visit.
  match command {
    :add(place) => add(edit network, post, place)
    :remove(place) => remove(edit network, post, place)
    :steer(place, paths) => steer(edit network, post, place, paths)
    :unsteer(place) => unsteer(edit network, post, place)
    :unsteer_everywhere(place) => unsteer_everywhere(edit network, place)
    :set_room(path, room) => {
      network.set_room(post, path, room)
      reply.ok(
        if room is some(own) {
          "{post}/{path} has room for {own}"
        } else {
          "{post}/{path} has the standard room"
        }
      )
    }
  }
}

fn add(edit network: Network, post: JunctionId, place: PlaceId) -> Reply {
  walk = network.add_name(post, place)
  summary = describe.walk(network.place(place), walk[0])
  reply.ok("{summary}, signed at {walk.size.with_noun("post")}")
}

// Only an addition can be removed. Taking a carried name off one post would break its route.
fn remove(edit network: Network, post: JunctionId, place: PlaceId) -> Reply {
  name = network.place(place).name
  sources = network.posts_carrying(place, through: post).map(id => "{id}").join(", ")
  was_added_here = network.remove_name(post, place)
  match (was_added_here, sources.is_empty()) {
    (true, true) => reply.ok("removed {name}")
    (true, false) => reply.ok("{name} is no longer added here, but is still carried from {sources}")
    (false, true) => fail Refusal.not_shown(place)
    (false, false) => fail Refusal.carried(place, sources)
  }
}

fn steer(edit network: Network, post: JunctionId, place: PlaceId, paths: [PathId]) -> Reply {
  walk = network.steer(post, place, paths)
  summary = describe.walk(network.place(place), walk[0])
  quickest = describe.signed_time(network.quickest_walk(post, place)[0])
  reply.ok("{summary}; the quickest way is {quickest}", walk.map(step => describe.step(step)))
}

fn unsteer(edit network: Network, post: JunctionId, place: PlaceId) -> Reply {
  _ = network.place(place)
  network.unsteer(post, place)
  reply.ok("removed 1 steer")
}

fn unsteer_everywhere(edit network: Network, place: PlaceId) -> Reply {
  _ = network.place(place)
  removed = network.unsteer_everywhere(place)
  if removed == 0 { fail Refusal.not_steered(place) }
  reply.ok("removed {removed.with_noun("steer")}")
}

// Lists each arm of a post, and says where each of its names comes from.
pub fn show(network: Network, post: JunctionId) -> Reply {
  network.check_junction(post)
  view = network.view(post)
  signs = view.signs_by_arm()
  places_here = network.places.all().values().filter(place => place.junction == post)
  var lines = places_here.map(place => describe.place_here(place))
  for arm in network.arms_at(post) {
    lines += describe.arm_with_signs(arm, signs.get(arm) else [], network.room(arm))
  }

  reply.ok("at post {post}", lines + describe.warnings(view.cut_off, view.set_aside))
}
