fn number(word: Str) -> Int { word.to_int() else panic("a time is in whole numbers") }

// The claims are about minutes, and a hiker reads the wording.
test "the wording of a time reads back as that time" {
  for minutes in 1..=10_000 {
    read_back = match wording(minutes).words().list() {
      [rest, "min"] => number(rest)
      [hours, "h"] => number(hours) * 60
      [hours, "h", rest, "min"] => number(hours) * 60 + number(rest)
      else => panic("a time has no other form")
    }

    expect read_back == minutes
  }
}
