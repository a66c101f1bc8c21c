fn trail(from: JunctionId, to: JunctionId, length: Length, up: Height, down: Height) -> TrailPath {
  TrailPath { from, to, length, climb: Climb { up, down } }
}

test "the first part's share of a climb is rounded down, and the second gets the rest" {
  expect trail("a", "z", 4_000, 350, 50).parts(1_333, "m")
    == (trail("a", "m", 1_333, 116, 16), trail("m", "z", 2_667, 234, 34))
  expect trail("a", "z", 2, 1, 100_000).parts(1, "m")
    == (trail("a", "m", 1, 0, 50_000), trail("m", "z", 1, 1, 50_000))
}

test "the longest and steepest path can be split a metre from either end" {
  whole = trail("a", "z", 1_000_000, 100_000, 100_000)
  expect whole.parts(1, "m")
    == (trail("a", "m", 1, 0, 0), trail("m", "z", 999_999, 100_000, 100_000))
  expect whole.parts(999_999, "m")
    == (trail("a", "m", 999_999, 99_999, 99_999), trail("m", "z", 1, 1, 1))
}

test "both parts keep the path's status" {
  status = each(Status.all)
  (first, rest) = TrailPath { ..trail("a", "z", 10, 0, 0), status }.parts(4, "m")
  expect first.status == status and rest.status == status
}
