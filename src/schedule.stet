// Carries each destination along its routes, and gathers the names into plates.
part promises

import ./plates { Arm, Line, Plates, shows }
import ./routes { Routes, Step, Trails }
import ./values { Id, Name }
import ./walking

// A place's junction, and the posts where the cartographer added its name.
pub data Destination { junction: Id, starts: List<Id> }

// A name that was added at a post which has no route to it.
pub data CutOff { post: Id, name: Name }

pub type Schedule {
  pub readonly plates: Plates = Map(),
  pub readonly cut_off: List<CutOff> = [],
  pub readonly carried: ProofOnly<SpecMap<Name, Routes>> = proof_only(SpecMap<Name, Routes>()),
}
  // The plates show the steps of each name's routes, and nothing else.
  claim every arm: Arm {
    every line: Line {
      shows(@plates, arm, line)
        == (@carried.get(line.name) is some(routes) and calls_for(routes.steps, arm, line))
    }
  }
  claim plates.are_tidy(@plates)

pub spec fn calls_for(steps: Map<Id, Step>, arm: Arm, line: Line) -> Bool {
  steps.get(arm.post) is some(step)
    and arm.path == step.leg.path
    and arm.toward == step.leg.to
    and line.minutes == walking.signed_minutes(step.seconds_left)
}

pub spec fn serves(routes: Routes, destination: Destination, trails: Trails) -> Bool {
  routes.goal == destination.junction
    and every _, step in routes.steps { trails.legs.has(step.leg) }
    and every start in destination.starts { routes.is_quickest_from(start, trails) }
}

pub fn Schedule.new(trails: Trails, destinations: Map<Name, Destination>) -> Schedule {
  claim every name: Name { result.carried.has(name) == destinations.has(name) }
  claim every name, destination in destinations {
    result.carried.get(name) is some(routes) and serves(routes, destination, trails)
  }

  var schedule = Schedule {}
  for name, destination in destinations {
    invariant every other: Name {
      schedule.carried.has(other) == (destinations.has(other) and not _rest.has(other))
    }

    invariant every other, wanted in destinations {
      if schedule.carried.get(other) is some(found) { serves(found, wanted, trails) }
    }

    routes = trails.routes_to(destination.junction, destination.starts)
    schedule.carry(name, routes)
    for post in destination.starts {
      if not routes.steps.has(post) { schedule.cut_off.push(CutOff { post, name }) }
    }
  }

  schedule
}

fn Schedule.carry(edit self, name: Name, routes: Routes) {
  proved require not @carried.has(name)
  claim identical(@carried, (old @carried).with_entry(name, routes))

  for post, step in routes.steps {
    invariant plates.are_tidy(@plates)
    invariant every arm: Arm {
      every line: Line {
        shows(@plates, arm, line)
          == (shows(old @plates, arm, line)
            or (line.name == name
              and not _rest.has(arm.post)
              and calls_for(routes.steps, arm, line)))
      }
    }

    minutes = walking.signed_minutes(step.seconds_left)
    add_line(
      edit @plates,
      Arm { post, path: step.leg.path, toward: step.leg.to },
      Line { minutes, name },
    )
  }

  @carried = proof_only(@carried.with_entry(name, routes))
}

fn add_line(edit all: Plates, on: Arm, take added: Line) {
  proved require plates.are_tidy(all), not shows(all, on, added)
  claim plates.are_tidy(all)
  claim every arm: Arm {
    every line: Line {
      shows(all, arm, line) == (shows(old all, arm, line) or (arm == on and line == old added))
    }
  }

  edit lines = all.get_or_insert(on, [])
  lines.insert(lines.partition_point(line => line < added), added)
}
