import ./routes { Leg }

// Paths join a, b and d to c. Each takes 10 minutes toward c, and 1 minute away from it.
fn star() -> Trails {
  var legs = List<Leg>()
  ends: List<JunctionId> = ["a", "b", "d"]
  for end in ends {
    legs.push(Leg { path: PathId("{end}c"), from: end, to: "c", seconds: 600 })
    legs.push(Leg { path: PathId("{end}c"), from: "c", to: end, seconds: 60 })
  }

  Trails.new(legs)
}

fn schedule_for(destinations: [(Name, JunctionId, List<JunctionId>)]) -> Schedule {
  by_name = Map.of(
    destinations,
    ((name, junction, starts)) => (
      name,
      Destination { place: PlaceId(name.lower_ascii()), junction, starts },
    ),
  )
  Schedule.new(star(), by_name)
}

fn Schedule.wording(self) -> List<Text> {
  @plates
    .map((arm, lines) => {
      names = lines.map(line => "{line.name} {line.minutes}").join(", ")
      "{arm.post}>{arm.toward} {names}"
    })
    .sorted()
}

test "a name is carried forward from where it's added, and not back" {
  expect schedule_for([("Hut", "d", ["a"])]).wording() == ["a>c Hut 15", "c>d Hut 5"]
  expect schedule_for([("Hut", "d", ["c"])]).wording() == ["c>d Hut 5"]
  expect schedule_for([("Hut", "d", [])]).wording().is_empty()
}

test "a name appears once where its routes meet" {
  expect schedule_for([("Hut", "d", ["a", "c", "b"])]).wording()
    == ["a>c Hut 15", "b>c Hut 15", "c>d Hut 5"]
}

test "a plate lists the nearest first, and equal times by name" {
  schedule = schedule_for([("Hut", "d", ["a"]), ("Well", "c", ["a"]), ("Bridge", "b", ["a"])])
  expect schedule.wording()[0] == "a>c Well 10, Bridge 15, Hut 15"
}

test "a name with no route is reported, and isn't signed" {
  schedule = schedule_for([("Hut", "d", ["island", "c"])])
  expect schedule.wording() == ["c>d Hut 5"]
  expect schedule.cut_off == [CutOff { post: "island", name: "Hut" }]
}
