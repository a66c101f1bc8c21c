// Which names a place may have. The cases are drawn from Unicode's own tables.
import unicode
import ./refusal { Refusal }

// Returns why the line was refused, if it was.
fn refusal_of(edit network: Network, line: Str) -> Refusal? {
  {
    :change(command) = protocol.parse(line) else panic("these tests only send edits")
    _ = run(edit network, command)
  } catch refusal {
    return refusal
  }

  none
}

fn two_places() -> Network {
  var network = Network.new()
  for line in ["junction j", "place first j First", "place second j Second"] {
    expect refusal_of(edit network, line) is none
  }

  network
}

fn expect_same_name(taken: Str, wanted: Str) {
  var network = two_places()
  expect refusal_of(edit network, "rename first {taken}") is none
  expect refusal_of(edit network, "place third j {wanted}") == Refusal.name_taken("first")
  expect refusal_of(edit network, "rename second {wanted}") == Refusal.name_taken("first")
}

// The characters with a Unicode property, apart from those that no name may hold.
fn chars_that_are(property: Str) -> List<Char> {
  ranges = unicode.property_ranges(property) else panic("there's no such property")
  var found = List<Char>()
  for range in ranges.chunks(2) {
    for code in range[0]..=range[1] {
      if Char.of(u32(code)) is some(c) and not c.is_unsafe_to_print() { found.push(c) }
    }
  }

  found
}

test "a name needs more than invisible characters and spaces" {
  blanks = chars_that_are("Default_Ignorable_Code_Point") + chars_that_are("White_Space")
  var network = two_places()
  for c in blanks + ['\u{2800}'] {
    for line in ["place third j {c}\u{a0}{c}", "rename second {c}\u{a0}{c}"] {
      expect refusal_of(edit network, line) is some(:bad_value(_))
    }
  }
}

test "no invisible character makes a name another name" {
  for c in chars_that_are("Default_Ignorable_Code_Point") {
    expect_same_name("Alte Hütte", "{c}Alte {c} Hu{c}\u{308}t{c}te {c}")
  }
}

test "no kind of space, dash or quotation mark makes a name another name" {
  for c in chars_that_are("White_Space") + ['\u{2800}'] { expect_same_name("A B", "A{c}B") }
  for c in chars_that_are("Dash") { expect_same_name("A-B", "A{c}B") }
  for c in chars_that_are("Quotation_Mark") + "`´ʻʼ′".char_list() {
    expect_same_name("A's", "A{c}s")
  }
}

test "no case or other form of a letter makes a name another name" {
  for c in chars_that_are("Letter") {
    for form in [unicode.upper("{c}"), unicode.lower("{c}"), unicode.nfkd("{c}")] {
      if form != "{c}" { expect_same_name("A{c}a", "A{form}a") }
    }
  }

  expect_same_name("İznik", "iznik")
}

test "no way to spell an i makes a name another name, whatever its accents" {
  // The last is a mathematical dotless i.
  spellings = ["I", "ı", "İ", "i\u{307}", "ı\u{307}", "ı\u{200b}", "\u{1d6a4}"]
  marks = chars_that_are("Mark").map(c => "{c}")
  for accents in marks + ["\u{308}\u{301}", "\u{328}\u{301}", "\u{323}\u{302}"] {
    for i in spellings { expect_same_name("Ri{accents}o", "R{i}{accents}o") }
  }
}

test "names that a hiker can tell apart are allowed, and kept as they were typed" {
  // The Persian name has a non-joiner, and the Japanese one a variation selector.
  names = [
    "Hütte",
    "Hutte",
    "Rio",
    "Río",
    "Rı\u{300}o",
    "Riȯ",
    "Żar",
    "Zar",
    "Ober See",
    "Obersee",
    "Ober-See",
    "Km 1.2",
    "Km 12",
    "Devil’s",
    "Devils",
    "کوه\u{200c}ها",
    "葛\u{e0100}城山",
  ]

  var network = two_places()
  for at, name in names {
    expect refusal_of(edit network, "place p{at} j {name}") is none
    expect network.place("p{at}").name == name
  }
}
