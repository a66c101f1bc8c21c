fn leg(from: Id, to: Id, seconds: Seconds) -> Leg { Leg { path: "{from}{to}", from, to, seconds } }

fn way(take legs: List<Leg>, start: Id, goal: Id) -> Text {
  walk = Trails.new(legs).routes_to(goal, [start]).walk_from(start)
  walk.map(step => "{step.leg.path} {step.seconds_left}").join(", ")
}

test "a route is the quickest in the direction that's walked" {
  legs: List<Leg> = [
    leg("a", "b", 4),
    leg("b", "a", 4),
    leg("a", "c", 9),
    leg("c", "a", 3),
    leg("b", "c", 4),
    leg("c", "b", 4),
  ]
  expect way(legs, "a", "c") == "ab 8, bc 4"
  expect way(legs, "c", "a") == "ca 3"
}

test "a tie goes to the earlier leg" {
  expect way([leg("a", "b", 1), leg("a", "c", 2), leg("b", "c", 1)], "a", "c") == "ab 2, bc 1"
  expect way([leg("a", "c", 2), leg("a", "b", 1), leg("b", "c", 1)], "a", "c") == "ac 2"
}

test "there's no route from the goal itself, or from a junction that can't reach it" {
  legs: List<Leg> = [leg("a", "b", 1), leg("b", "a", 1), leg("c", "d", 1)]
  expect way(legs, each("a", "c", "lonely"), "a") == ""
  expect way(legs, "a", "lonely") == ""
  expect way([], "a", "b") == ""
}

test "routes that meet share their steps, and junctions off them have none" {
  trails = Trails.new([leg("a", "c", 1), leg("b", "c", 2), leg("c", "d", 3), leg("e", "d", 1)])
  expect trails.routes_to("d", ["a", "b"]).steps.keys().sorted() == ["a", "b", "c"]
}
