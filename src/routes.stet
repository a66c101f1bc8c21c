// Finds the quickest routes to a junction, within the steers for the place that's there.
part routes/quickest_proofs, routes/steers_in_force

import graph
import ./values { JunctionId, PathId }
import ./walking { Seconds }

// A path, walked in one direction.
pub data Leg { path: PathId, from: JunctionId, to: JunctionId, seconds: Seconds }

// The way on from a junction, and the time from that junction to the goal.
pub data Step { leg: Leg, seconds_left: Int } where 0 <= seconds_left <= longest_walk

// The routes from some junctions to one goal. A junction has only one step, so routes that meet
// stay together.
pub type Routes {
  pub readonly goal: JunctionId,
  pub readonly obeyed: Steers,
  pub readonly steps: Map<JunctionId, Step>,
}
  claim not @steps.has(@goal)
  claim every junction, step in @steps { step.leg.from == junction }
  claim every _, step in @steps { is_continued(step, @steps, @goal) }
  claim every _, step in @steps { obeys(step.leg, @obeyed) }

// A step either arrives, or leads to another whose time is less by just the leg between them.
pub spec fn is_continued(step: Step, steps: Map<JunctionId, Step>, goal: JunctionId) -> Bool {
  if step.leg.to == goal { return step.seconds_left == step.leg.seconds }
  steps.get(step.leg.to) is some(next) and step.seconds_left == step.leg.seconds + next.seconds_left
}

// The steps from `start` to the goal, of which there are none if no route leaves from there.
pub fn Routes.walk_from(self, start: JunctionId) -> List<Step> {
  claim result.is_empty() == not @steps.has(start)
  claim if result.last() is some(last) { last.leg.to == @goal }

  var walk = List<Step>(), junction = start
  while @steps.get(junction) is some(step) {
    invariant if walk.last() is some(last) {
      @steps.has(start) and last.leg.to == junction and (junction == @goal or @steps.has(junction))
    } else {
      junction == start
    }

    walk.push(step)
    junction = step.leg.to
  }

  walk
}

// The legs that can be walked, laid out once for many searches.
pub type Trails {
  pub readonly legs: List<Leg>,
  legs_from: Map<JunctionId, List<Leg>>,
  nodes: Map<JunctionId, Size>,
  // This has an edge for each leg, from its end to its start, so that a single search from a goal
  // gives every junction's time to it.
  backwards: graph.Network,
  edges: List<(Int, Int)>,
  costs: List<u32>,
}
  claim every junction, leaving in @legs_from {
    every leg in leaving { leg.from == junction and @legs.has(leg) }
  }
  claim @costs == @legs.map(leg => u32(leg.seconds))
  claim every edge, leg in @legs { is_edge_for(@backwards, @nodes, edge, leg) }
  claim @edges.size == @legs.size
  claim every edge, leg in @legs {
    @nodes.get(leg.to) == @edges[edge].0 and @nodes.get(leg.from) == @edges[edge].1
  }

spec fn is_edge_for(
  backwards: graph.Network,
  nodes: Map<JunctionId, Size>,
  edge: Int,
  leg: Leg,
) -> Bool {
  nodes.get(leg.from) is some(from)
    and nodes.get(leg.to) is some(to)
    and backwards.has_numbered_edge(to, from, edge)
}

// Claims about every walk, or some walk, use this, since a list in code has a limited size.
pub spec data Walk { legs: [Leg] }

pub spec fn Trails.has_walk(self, walk: [Leg], start: JunctionId, goal: JunctionId) -> Bool {
  if walk.size == 0 { return start == goal }
  @legs.has(walk[0]) and walk[0].from == start and @has_walk(walk[1..], walk[0].to, goal)
}

pub spec fn duration(walk: [Leg]) -> Int { walk.sum(leg => leg.seconds) }

// The search takes a large enough time for "no route", so claims stop at 35 million years.
pub const longest_walk = 1 << 50

// To obey the steers, a hiker may leave one walk for another.
pub const longest_detour = 2 * longest_walk

// If any walk from `start` to the goal obeys the same steers, a route leaves from there, and is at
// least as quick.
pub spec fn Routes.is_quickest_from(self, start: JunctionId, trails: Trails) -> Bool {
  every walk: Walk {
    if start != @goal
        and trails.has_walk(walk.legs, start, @goal)
        and walk_obeys(walk.legs, @obeyed)
        and duration(walk.legs) <= longest_detour {
      @steps.get(start) is some(step) and step.seconds_left <= duration(walk.legs)
    }
  }
}

// Whether a junction is a start, or some step leads to it.
pub spec fn is_on_the_way(
  junction: JunctionId,
  starts: [JunctionId],
  steps: Map<JunctionId, Step>,
) -> Bool {
  starts.has(junction) or any _, earlier in steps { earlier.leg.to == junction }
}

// Where two ways on from a junction are equally quick, the one that's earlier in `legs` is taken.
pub fn Trails.new(take legs: List<Leg>) -> Trails {
  claim result.legs == old legs

  var nodes = Map<JunctionId, Size>(), edges = List<(Int, Int)>()
  for at, leg in legs {
    invariant edges.size == at
    invariant every i in 0..at {
      nodes.get(legs[i].to) == edges[i].0 and nodes.get(legs[i].from) == edges[i].1
    }

    from: Int = nodes.get_or_insert(leg.from, nodes.size)
    to: Int = nodes.get_or_insert(leg.to, nodes.size)
    edges.push((to, from))
  }

  backwards = graph.Network.from_edges(nodes.size, edges) else panic("every end has a node")
  legs_from = legs.group_by(leg => leg.from)
  costs = legs.map(leg => u32(leg.seconds))
  Trails { legs, legs_from, nodes, backwards, edges, costs }
}

// Follows, from each start, the quickest walk to the goal that obeys all these steers. A start that
// has no such walk is left out.
fn Trails.routes_obeying(self, goal: JunctionId, starts: [JunctionId], steers: Steers) -> Routes {
  claim result.goal == goal and identical(result.obeyed, steers)
  claim every _, step in result.steps { @legs.has(step.leg) }
  claim every start in starts { result.is_quickest_from(start, self) }
  claim every junction, _ in result.steps { result.is_quickest_from(junction, self) }
  claim every junction, _ in result.steps { is_on_the_way(junction, starts, result.steps) }

  proof walks_end_at_nodes(self, goal)
  times = @search(goal, steers) else return Routes { goal, obeyed: steers, steps: Map() }
  var steps = Map<JunctionId, Step>()
  for done, start in starts {
    invariant every earlier in starts[..done] {
      earlier == goal or steps.has(earlier) or @time_from(earlier, times) is none
    }

    invariant every at, step in steps { @time_from(at, times) == step.seconds_left }
    invariant every _, step in steps { is_continued(step, steps, goal) }
    invariant every at, _ in steps { is_on_the_way(at, starts, steps) }

    var junction = start, seconds_left = @time_from(start, times) else continue
    while junction != goal and not steps.has(junction) {
      invariant junction == start or steps.has(start)
      invariant every earlier in starts[..done] {
        earlier == goal or steps.has(earlier) or @time_from(earlier, times) is none
      }

      invariant is_on_the_way(junction, starts, steps)
      invariant every at, _ in steps { is_on_the_way(at, starts, steps) }
      invariant @time_from(junction, times) == seconds_left
      invariant every at, step in steps { @time_from(at, times) == step.seconds_left }
      invariant every _, step in steps {
        is_continued(step, steps, goal)
          or (step.leg.to == junction and step.seconds_left == step.leg.seconds + seconds_left)
      }

      leg = @first_leg(junction, seconds_left, times, steers)
      steps[junction] = Step { leg, seconds_left }
      junction = leg.to
      seconds_left -= leg.seconds
    }
  }

  found = Routes { goal, obeyed: steers, steps }
  prove every start in starts { found.is_quickest_from(start, self) } by {
    search_time_is_quickest(self, times, found, start)
  }

  prove every junction, _ in found.steps { found.is_quickest_from(junction, self) } by {
    search_time_is_quickest(self, times, found, junction)
  }

  found
}

// Every junction's time to the goal, by the legs that the steers allow. It's none if no leg ends
// there.
fn Trails.search(self, goal: JunctionId, steers: Steers) -> graph.ShortestPaths? {
  claim if result is some(times) {
    @is_search_from(goal, steers, times)
  } else {
    not @nodes.has(goal)
  }

  goal_node = try @nodes.get(goal)

  // allow(slow-guard): the loop is over a list of one node.
  if steers.is_empty() { return @backwards.shortest_paths([goal_node], @costs) }

  // A leg that isn't allowed becomes a loop, so that each edge keeps its number and its cost.
  // Giving it a high cost wouldn't do, since a real route can take longer than any u32.
  edges = List.filled_by(@legs.size, at => {
    (to, from) = @edges[at]
    (to, if @legs[at].is_allowed_by(steers) { from } else { to })
  })

  steered = graph.Network.from_edges(@nodes.size, edges) else panic("every end has a node")

  // allow(slow-guard): the loop is over a list of one node.
  steered.shortest_paths([goal_node], @costs)
}

fn Trails.time_from(self, junction: JunctionId, times: graph.ShortestPaths) -> Int? {
  times.cost(try @nodes.get(junction))
}

// The search has its own way of settling ties, but that depends on the rest of the network.
// Choosing here keeps an unrelated closure from moving a name to another arm.
fn Trails.first_leg(
  self,
  junction: JunctionId,
  seconds_left: Int,
  times: graph.ShortestPaths,
  steers: Steers,
) -> Leg {
  claim result.from == junction and @legs.has(result) and obeys(result, steers)
  claim @time_from(result.to, times) is some(rest) and seconds_left == result.seconds + rest

  leaving = @legs_from.get(junction) else panic("a junction that has a time has a way on")
  leaving.first_where(
    leg => @time_from(leg.to, times) == seconds_left - leg.seconds and leg.is_allowed_by(steers)
  ) else panic("a junction's time is that of one of its ways on")
}
