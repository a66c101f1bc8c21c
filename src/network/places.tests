test "names that were saved before they were refused still fit the places' table, each with its own id" {
  saved: List<Name> = [
    "Río",
    "Rı\u{301}o",
    "Hut",
    "Hut\u{fffc}",
    "Hut\u{1d159}",
    "\u{fff9}",
    "\u{fffa}",
  ]
  var network = Network.new()
  network.add_junction("foot")
  network.add_junction("top")
  network.add_path("ridge", TrailPath {
    from: "foot",
    to: "top",
    length: 9,
    climb: Climb { up: 0, down: 0 },
  })

  for at, name in saved {
    id = PlaceId("p{at}")
    network.places.insert(id, Place { name, junction: "top" })
    _ = network.add_name("foot", id)
  }

  signs = network.view("foot").signs
  expect signs.map(sign => sign.line.name) == saved
  for at, sign in signs { expect sign.place == PlaceId("p{at}") }
}
