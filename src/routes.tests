fn leg(from: JunctionId, to: JunctionId, seconds: Seconds) -> Leg {
  Leg { path: PathId("{from}{to}"), from, to, seconds }
}

fn way(take legs: List<Leg>, start: JunctionId, goal: JunctionId, steers: Steers = Map()) -> Text {
  walk = Trails.new(legs).routes_to(goal, [start], steers).walk_from(start)
  walk.map(step => "{step.leg.path} {step.seconds_left}").join(", ")
}

test "a route is the quickest in the direction that's walked" {
  legs: List<Leg> = [
    leg("a", "b", 4),
    leg("b", "a", 4),
    leg("a", "c", 9),
    leg("c", "a", 3),
    leg("b", "c", 4),
    leg("c", "b", 4),
  ]
  expect way(legs, "a", "c") == "ab 8, bc 4"
  expect way(legs, "c", "a") == "ca 3"
}

test "a tie goes to the earlier leg" {
  expect way([leg("a", "b", 1), leg("a", "c", 2), leg("b", "c", 1)], "a", "c") == "ab 2, bc 1"
  expect way([leg("a", "c", 2), leg("a", "b", 1), leg("b", "c", 1)], "a", "c") == "ac 2"
}

test "there's no route from the goal itself, or from a junction that can't reach it" {
  legs: List<Leg> = [leg("a", "b", 1), leg("b", "a", 1), leg("c", "d", 1)]
  expect way(legs, each("a", "c", "lonely"), "a") == ""
  expect way(legs, "a", "lonely") == ""
  expect way([], "a", "b") == ""
}

test "routes that meet share their steps, and junctions off them have none" {
  trails = Trails.new([leg("a", "c", 1), leg("b", "c", 2), leg("c", "d", 3), leg("e", "d", 1)])
  expect trails.routes_to("d", ["a", "b"], Map()).steps.keys().sorted() == ["a", "b", "c"]
}

// ## Steers

// Each steer is given by its path, whose id begins with the post that it leaves.
fn steers_by(paths: [PathId]) -> Steers {
  Map.of(paths, path => (JunctionId(Str(path)[..1]), path))
}

// The quickest way from a to z is by b. There's a longer one by c, and d is a dead end.
fn detour() -> List<Leg> {
  [
    leg("a", "b", 1),
    leg("a", "z", 5),
    leg("b", "c", 1),
    leg("b", "d", 1),
    leg("b", "z", 1),
    leg("c", "b", 1),
    leg("c", "z", 9),
    leg("d", "b", 1),
  ]
}

fn in_force(paths: [PathId]) -> List<PathId> {
  Trails.new(detour()).routes_to("z", [], steers_by(paths)).obeyed.values()
}

test "after a steer, later posts don't send hikers back, and an earlier one may miss it" {
  expect way(detour(), "c", "z") == "cb 2, bz 1"
  expect way(detour(), "b", "z", steers_by(["bc"])) == "bc 10, cz 9"
  expect way(detour(), "a", "z", steers_by(["bc"])) == "az 5"
  expect way(detour(), "a", "z", steers_by(["ab", "bc"])) == "ab 11, bc 10, cz 9"
}

test "a steer is set aside if no walk from its post obeys every steer" {
  expect in_force(["ab", "bc"]) == ["ab", "bc"]
  expect in_force(["ab", "bd", "cz"]) == ["cz"]
  expect in_force(["az", "bc", "cb"]) == ["az"]
  expect in_force(["ac", "ez"]).is_empty()
}

test "a steer that's set aside is ignored" {
  expect way(detour(), "a", "z", steers_by(each(["bd"], ["ac"]))) == "ab 2, bz 1"
  expect way(detour(), "c", "z", steers_by(["bc", "cb"])) == "cb 2, bz 1"
}

test "a steer settles a tie" {
  legs: List<Leg> = [leg("a", "b", 1), leg("a", "c", 2), leg("b", "c", 1)]
  expect way(legs, "a", "c", steers_by(["ac"])) == "ac 2"
}

test "a steer is obeyed however much longer its route is" {
  most = u32.max_value()
  legs: List<Leg> = [leg("a", "b", most), leg("a", "c", 1), leg("b", "c", most)]
  expect way(legs, "a", "c", steers_by(["ab"])) == "ab {2 * Int(most)}, bc {most}"
}
