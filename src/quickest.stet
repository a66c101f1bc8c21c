// Why the search's times are those of the quickest walks.
part of routes

spec fn Trails.is_search_from(self, goal: Id, times: graph.ShortestPaths) -> Bool {
  @time_from(goal, times) == 0 and every node in 0..@backwards.graph.node_count {
    not times.has_path(node) or @backwards.out_edges_are_relaxed(times, node, @costs)
  }
}

proof fn no_walk_is_a_shortcut(
  trails: Trails,
  goal: Id,
  times: graph.ShortestPaths,
  start: Id,
  walk: [Leg],
) {
  require trails.is_search_from(goal, times), trails.has_walk(walk, start, goal)
  require duration(walk) <= longest_walk
  claim trails.time_from(start, times) is some(time) and time <= duration(walk)

  if walk.size > 0 {
    no_walk_is_a_shortcut(trails, goal, times, walk[0].to, walk[1..])
  }
}

proof fn search_time_is_quickest(
  trails: Trails,
  times: graph.ShortestPaths,
  found: Routes,
  start: Id,
) {
  require trails.is_search_from(found.goal, times)
  require start == found.goal
    or found.steps.get(start)?.seconds_left == trails.time_from(start, times)
  claim found.is_quickest_from(start, trails)

  prove every walk: [Leg] {
    if trails.has_walk(walk, start, found.goal) and duration(walk) <= longest_walk {
      trails.time_from(start, times) is some(time) and time <= duration(walk)
    }
  } by {
    no_walk_is_a_shortcut(trails, found.goal, times, start, walk)
  }
}

proof fn walks_end_at_nodes(trails: Trails, goal: Id) {
  claim every start: Id {
    every walk: [Leg] {
      if trails.has_walk(walk, start, goal) { start == goal or trails.nodes.has(goal) }
    }
  } by {
    walk_ends_at_node(trails, walk, start, goal)
  }
}

proof fn walk_ends_at_node(trails: Trails, walk: [Leg], start: Id, goal: Id) {
  require trails.has_walk(walk, start, goal)
  claim start == goal or trails.nodes.has(goal)

  if walk.size > 0 { walk_ends_at_node(trails, walk[1..], walk[0].to, goal) }
}
