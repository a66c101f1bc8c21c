test "names that were saved before they were refused still fit the places' table" {
  saved: List<Name> = [
    "Río",
    "Rı\u{301}o",
    "Hut",
    "Hut\u{fffc}",
    "Hut\u{1d159}",
    "\u{fff9}",
    "\u{fffa}",
  ]
  var network = Network.new()
  for at, name in saved {
    network.places.insert(PlaceId("p{at}"), Place { name, junction: "top" })
  }

  for at, name in saved { expect network.place_named(name) == PlaceId("p{at}") }
}
