// Proves that the search's times are those of the quickest walks.
part of routes

spec fn Trails.is_search_from(
  self,
  goal: JunctionId,
  steers: Steers,
  times: graph.ShortestPaths,
) -> Bool {
  @time_from(goal, times) == 0 and every leg in @legs {
    if obeys(leg, steers)
        and @time_from(leg.to, times) is some(rest)
        and leg.seconds + rest <= longest_detour {
      @time_from(leg.from, times) is some(time) and time <= leg.seconds + rest
    }
  }
}

proof fn no_walk_is_a_shortcut(
  trails: Trails,
  goal: JunctionId,
  steers: Steers,
  times: graph.ShortestPaths,
  start: JunctionId,
  walk: [Leg],
) {
  require trails.is_search_from(goal, steers, times), trails.has_walk(walk, start, goal)
  require walk_obeys(walk, steers), duration(walk) <= longest_detour
  claim trails.time_from(start, times) is some(time) and time <= duration(walk)

  if walk.size > 0 {
    no_walk_is_a_shortcut(trails, goal, steers, times, walk[0].to, walk[1..])
  }
}

proof fn search_time_is_quickest(
  trails: Trails,
  times: graph.ShortestPaths,
  found: Routes,
  start: JunctionId,
) {
  require trails.is_search_from(found.goal, found.obeyed, times)
  require start == found.goal
    or found.steps.get(start)?.seconds_left == trails.time_from(start, times)
  claim found.is_quickest_from(start, trails)

  prove every walk: Walk {
    if trails.has_walk(walk.legs, start, found.goal)
        and walk_obeys(walk.legs, found.obeyed)
        and duration(walk.legs) <= longest_detour {
      trails.time_from(start, times) is some(time) and time <= duration(walk.legs)
    }
  } by {
    no_walk_is_a_shortcut(trails, found.goal, found.obeyed, times, start, walk.legs)
  }
}

proof fn walks_end_at_nodes(trails: Trails, goal: JunctionId) {
  claim every start: JunctionId {
    every walk: Walk {
      if trails.has_walk(walk.legs, start, goal) { start == goal or trails.nodes.has(goal) }
    }
  } by {
    walk_ends_at_node(trails, walk.legs, start, goal)
  }
}

proof fn walk_ends_at_node(trails: Trails, walk: [Leg], start: JunctionId, goal: JunctionId) {
  require trails.has_walk(walk, start, goal)
  claim start == goal or trails.nodes.has(goal)

  if walk.size > 0 { walk_ends_at_node(trails, walk[1..], walk[0].to, goal) }
}
