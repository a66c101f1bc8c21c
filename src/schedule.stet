// Carries each destination along its routes, and gathers the names into plates.
part schedule/post_view, schedule/hiker_proofs

import ./plates { Arm, Line, Plates, shows }
import ./routes { Routes, Steers, Step, Trails, is_on_the_way }
import ./values { JunctionId, Name, PathId, PlaceId }
import ./walking

// A place and its junction, the posts where the cartographer added its name, and how she steered
// it.
pub data Destination {
  place: PlaceId,
  junction: JunctionId,
  starts: List<JunctionId>,
  steers: Steers = Map(),
}

fn Destination.routes_on(self, trails: Trails) -> Routes {
  trails.routes_to(@junction, @starts, @steers)
}

// A name that was added at a post which has no route to it.
pub data CutOff { post: JunctionId, name: Name }

// A steer that isn't in force, whether or not the name is on its post.
pub data SetAside { post: JunctionId, name: Name, path: PathId }

pub type Schedule {
  pub readonly plates: Plates = Map(),
  pub readonly cut_off: List<CutOff> = [],
  pub readonly set_aside: List<SetAside> = [],
  pub readonly carried: ProofOnly<SpecMap<Name, Routes>> = proof_only(SpecMap<Name, Routes>()),
}
  // The plates show the steps of each name's routes, and nothing else.
  claim every arm: Arm {
    every line: Line {
      shows(@plates, arm, line)
        == (@carried.get(line.name) is some(routes) and calls_for(routes.steps, arm, line))
    }
  }
  claim plates.are_tidy(@plates)

pub spec fn calls_for(steps: Map<JunctionId, Step>, arm: Arm, line: Line) -> Bool {
  steps.get(arm.post) is some(step)
    and arm.path == step.leg.path
    and arm.toward == step.leg.to
    and line.minutes == walking.signed_minutes(step.seconds_left)
}

pub spec fn serves(routes: Routes, destination: Destination, trails: Trails) -> Bool {
  routes.goal == destination.junction
    and trails.are_in_force(routes.obeyed, destination.junction, destination.steers)
    and every _, step in routes.steps { trails.legs.has(step.leg) }
    and every start in destination.starts { routes.is_quickest_from(start, trails) }
    and every post, _ in routes.steps { routes.is_quickest_from(post, trails) }
    and every post, _ in routes.steps { is_on_the_way(post, destination.starts, routes.steps) }
}

// Whether a post has an arm that shows a name.
spec fn Schedule.is_signed(self, name: Name, post: JunctionId) -> Bool {
  @carried.get(name) is some(routes) and routes.steps.has(post)
}

spec fn is_start(destinations: Map<Name, Destination>, name: Name, post: JunctionId) -> Bool {
  destinations.get(name) is some(destination) and destination.starts.has(post)
}

// Whether the name is carried, but not by this steer of its own.
spec fn Schedule.ignores(self, steer: SetAside, destinations: Map<Name, Destination>) -> Bool {
  destinations.get(steer.name) is some(destination)
    and destination.steers.get(steer.post) == steer.path
    and @carried.get(steer.name) is some(routes)
    and not routes.obeyed.has(steer.post)
}

// Whether it carries just these destinations, and reports just the starts that aren't signed and
// the steers that aren't obeyed.
pub spec fn Schedule.is_for(self, destinations: Map<Name, Destination>, trails: Trails) -> Bool {
  (every name: Name { @carried.has(name) == destinations.has(name) })
    and (every name, destination in destinations {
      @carried.get(name) is some(routes) and serves(routes, destination, trails)
    })
    and (every steer: SetAside { @set_aside.has(steer) == @ignores(steer, destinations) })
    and every lost: CutOff {
      @cut_off.has(lost)
        == (is_start(destinations, lost.name, lost.post) and not @is_signed(lost.name, lost.post))
    }
}

// Whether each name is carried along the very routes that the search gives, even where some tie.
spec fn Schedule.has_routes_of(self, destinations: Map<Name, Destination>, trails: Trails) -> Bool {
  every name, destination in destinations {
    if @carried.get(name) is some(routes) {
      if destination.routes_on(trails) returns found { identical(routes, found) }
    }
  }
}

pub fn Schedule.new(trails: Trails, destinations: Map<Name, Destination>) -> Schedule {
  claim result.is_for(destinations, trails)
  claim result.has_routes_of(destinations, trails)

  var schedule = Schedule {}
  for name, destination in destinations {
    invariant every other: Name {
      schedule.carried.has(other) == (destinations.has(other) and not _rest.has(other))
    }

    invariant every other, wanted in destinations {
      if schedule.carried.get(other) is some(found) { serves(found, wanted, trails) }
    }

    invariant every lost: CutOff {
      schedule.cut_off.has(lost)
        == (is_start(destinations, lost.name, lost.post)
          and schedule.carried.has(lost.name)
          and not schedule.is_signed(lost.name, lost.post))
    }

    invariant every steer: SetAside {
      schedule.set_aside.has(steer) == schedule.ignores(steer, destinations)
    }

    routes = destination.routes_on(trails)
    schedule.carry(name, routes)
    schedule.cut_off += cut_off_from(name, destination.starts, routes)
    schedule.set_aside += set_aside_from(name, destination.steers, routes)
  }

  schedule
}

fn cut_off_from(name: Name, starts: [JunctionId], routes: Routes) -> List<CutOff> {
  claim every lost: CutOff {
    result.has(lost)
      == (lost.name == name and starts.has(lost.post) and not routes.steps.has(lost.post))
  }

  starts.filter(post => not routes.steps.has(post)).map(post => CutOff { post, name })
}

fn set_aside_from(name: Name, steers: Steers, routes: Routes) -> List<SetAside> {
  claim every steer: SetAside {
    result.has(steer)
      == (steer.name == name
        and steers.get(steer.post) == steer.path
        and not routes.obeyed.has(steer.post))
  }

  ignored = steers.filter((post, _) => not routes.obeyed.has(post))
  ignored.map((post, path) => SetAside { post, name, path })
}

fn Schedule.carry(edit self, name: Name, routes: Routes) {
  proved require not @carried.has(name)
  claim identical(@carried, (old @carried).with_entry(name, routes))

  for _, step in routes.steps {
    invariant plates.are_tidy(@plates)
    invariant every arm: Arm {
      every line: Line {
        shows(@plates, arm, line)
          == (shows(old @plates, arm, line)
            or (line.name == name
              and not _rest.has(arm.post)
              and calls_for(routes.steps, arm, line)))
      }
    }

    add_line(edit @plates, arm_for(step), line_for(step, name))
  }

  @carried = proof_only(@carried.with_entry(name, routes))
}

fn arm_for(step: Step) -> Arm {
  Arm { post: step.leg.from, path: step.leg.path, toward: step.leg.to }
}

fn line_for(step: Step, name: Name) -> Line {
  Line { minutes: walking.signed_minutes(step.seconds_left), name }
}

fn add_line(edit all: Plates, on: Arm, take added: Line) {
  proved require plates.are_tidy(all), not shows(all, on, added)
  claim plates.are_tidy(all)
  claim every arm: Arm {
    every line: Line {
      shows(all, arm, line) == (shows(old all, arm, line) or (arm == on and line == old added))
    }
  }

  edit lines = all.get_or_insert(on, [])
  lines.insert(lines.partition_point(line => line < added), added)
}
