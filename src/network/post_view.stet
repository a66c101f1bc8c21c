// What the working schedule has at one post. It's worked out from each place in turn, since the
// schedule only has the places' names and a visit needs their ids.
part of network

// A line on one of the post's arms, and how it comes to be there.
pub data Sign { arm: Arm, line: Line, place: PlaceId, is_added: Bool, is_steered: Bool }

pub data PostView {
  signs: List<Sign> = [],
  cut_off: List<CutOff> = [],
  set_aside: List<SetAside> = [],
}

// The signs on one arm, in the order of its plate.
pub fn PostView.signs_on(self, arm: Arm) -> List<Sign> {
  @signs.filter(sign => sign.arm == arm).sorted_by(sign => sign.line)
}

pub fn Network.view(self, post: JunctionId) -> PostView {
  trails = @trails()
  var view = PostView {}
  all_places = @places.all().to_map()
  for id, place in all_places {
    found = trails.routes_to(place.junction, @starts(id), @steers_for(id))
    (is_added, is_steered) = (@is_added(post, id), found.obeyed.has(post))
    if found.steps.get(post) is some(step) {
      (arm, line) = (schedule.arm_for(step), schedule.line_for(step, place.name))
      view.signs.push(Sign { arm, line, place: id, is_added, is_steered })
    } else if is_added {
      view.cut_off.push(CutOff { post, name: place.name })
    }

    if not is_steered and @steers.get((id, post)) is some(path) {
      view.set_aside.push(SetAside { post, name: place.name, path })
    }
  }

  view
}
