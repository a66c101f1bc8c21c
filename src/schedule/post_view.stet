// What a schedule has at one post, with the place and the reason behind each line.
part of schedule

pub data Sign { arm: Arm, line: Line, place: PlaceId, is_added: Bool, is_steered: Bool }

pub data PostView {
  signs: List<Sign> = [],
  cut_off: List<CutOff> = [],
  set_aside: List<SetAside> = [],
}

// Each arm's signs, in the order of its plate.
pub fn PostView.signs_by_arm(self) -> Map<Arm, List<Sign>> {
  @signs.sorted_by(sign => sign.line).group_by(sign => sign.arm)
}

// Whether it has just the schedule's lines and warnings for that post.
pub spec fn PostView.agrees_with(self, made: Schedule, post: JunctionId) -> Bool {
  @agrees_except(made, post, left_out: SpecMap<Name, Destination>())
}

spec fn PostView.agrees_except(
  self,
  made: Schedule,
  post: JunctionId,
  left_out: SpecMap<Name, Destination>,
) -> Bool {
  (every sign in @signs {
    sign.arm.post == post and shows(made.plates, sign.arm, sign.line)
  })
    and (every arm: Arm {
      every line: Line {
        if arm.post == post and shows(made.plates, arm, line) and not left_out.has(line.name) {
          any sign in @signs { sign.arm == arm and sign.line == line }
        }
      }
    })
    and (every lost: CutOff {
      @cut_off.has(lost)
        == (lost.post == post and made.cut_off.has(lost) and not left_out.has(lost.name))
    })
    and every steer: SetAside {
      @set_aside.has(steer)
        == (steer.post == post and made.set_aside.has(steer) and not left_out.has(steer.name))
    }
}

// This starts from the destinations, as `Schedule.new` does, since a plate only has places' names.
pub fn PostView.new(
  trails: Trails,
  destinations: Map<Name, Destination>,
  post: JunctionId,
) -> PostView {
  claim if Schedule.new(trails, destinations) returns made { result.agrees_with(made, post) }

  var view = PostView {}
  for name, destination in destinations {
    invariant if Schedule.new(trails, destinations) returns made {
      view.agrees_except(made, post, _rest)
    }

    routes = destination.routes_on(trails)
    (is_added, is_steered) = (destination.starts.has(post), routes.obeyed.has(post))
    if routes.steps.get(post) is some(step) {
      (arm, line) = (arm_for(step), line_for(step, name))
      view.signs.push(Sign { arm, line, place: destination.place, is_added, is_steered })
    } else if is_added {
      view.cut_off.push(CutOff { post, name })
    }

    if not is_steered and destination.steers.get(post) is some(path) {
      view.set_aside.push(SetAside { post, name, path })
    }
  }

  view
}
