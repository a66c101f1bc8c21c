// Which names a place may have. The cases are drawn from README.md's lists and Unicode's tables.
import unicode
import ./commands/edits
import ./protocol
import ./refusal { Refusal }
import ./state { State }
import ./values { PlaceId }

// Returns why the line was refused, if it was.
fn refusal_of(edit state: State, line: Str) -> Refusal? {
  {
    :change(command) = protocol.parse(line) else panic("these tests only send edits")
    _ = edits.apply(edit state, command)
  } catch refusal {
    return refusal
  }

  none
}

fn two_places() -> State {
  var state = State.new()
  for line in ["junction j", "place first j First", "place second j Second"] {
    expect refusal_of(edit state, line) is none
  }

  state
}

fn expect_same_name(taken: Str, wanted: Str) {
  var state = two_places()
  expect refusal_of(edit state, "rename first {taken}") is none
  expect refusal_of(edit state, "place third j {wanted}") == Refusal.name_taken("first")
  expect refusal_of(edit state, "rename second {wanted}") == Refusal.name_taken("first")
}

// The characters in some ranges, apart from those that no name may hold.
fn chars_in(ranges: [Int]) -> List<Char> {
  var found = List<Char>()
  for range in ranges.chunks(2) {
    for code in range[0]..=range[1] {
      if Char.of(u32(code)) is some(c) and not c.is_unsafe_to_print() { found.push(c) }
    }
  }

  found
}

fn chars_that_are(property: Str) -> List<Char> {
  chars_in(unicode.property_ranges(property) else panic("there's no such property"))
}

// Reads a list of codes and ranges, as README.md writes them.
fn listed(codes: Str) -> List<Char> {
  chars_in(codes.words().list().flat_map(word => {
    (first, last) = word.cut('-')
    [first, last else first].map(code => code.parse_digits(16) else panic("it's hexadecimal"))
  }))
}

const invisible_codes = """
  00AD 034F 115F-1160 17B4-17B5 180B-180F 200B-200D 2060-2065 206A-206F 3164 FE00-FE0F FEFF FFA0
  FFF0-FFFC 1BCA0-1BCA3 1D159 1D173-1D17A E0000-E0FFF
  """

const space_codes = "0020 00A0 1680 2000-200A 202F 205F 2800 3000"

const dash_codes = """
  002D 058A 05BE 1400 1806 2010-2015 2053 207B 208B 2212 2E17 2E1A 2E3A-2E3B 2E40 2E5D 301C 3030
  30A0 FE31-FE32 FE58 FE63 FF0D 10D6E 10EAD
  """

const quotation_mark_codes = """
  0022 0027 0060 00AB 00B4 00BB 02BB-02BC 0384 1FEF 1FFD 2018-201F 2032 2039-203A 2E42 300C-300F
  301D-301F FE41-FE44 FF02 FF07 FF40 FF62-FF63
  """

test "just the listed characters count as invisible, as spaces, as dashes and as quotation marks" {
  set_time_limit(120s)
  readings = Map.of(chars_that_are("Any"), c => (c, reading("a{c}b")))
  for (plain, codes) in [
    ("ab", invisible_codes),
    ("a b", space_codes),
    ("a-b", dash_codes),
    ("a'b", quotation_mark_codes),
  ] {
    wanted = reading(plain)
    expect readings.filter((_, found) => found == wanted).keys() == listed(codes)
  }
}

test "a name needs more than invisible characters and spaces" {
  var state = two_places()
  for c in listed(invisible_codes) + listed(space_codes) {
    for line in ["place third j {c}\u{a0}{c}", "rename second {c}\u{a0}{c}"] {
      expect refusal_of(edit state, line) is some(:bad_value(_))
    }
  }
}

test "no invisible character makes a name another name, wherever it is" {
  for c in listed(invisible_codes) {
    expect_same_name("Alte Hütte", "{c}Alte {c} Hu{c}\u{308}t{c}te {c}")
    for name in ["Rı\u{301}o", "Devil \u{301}s", "Devil´s"] {
      expect_same_name(name, name.char_list().map(it => "{c}{it}").join(""))
    }
  }
}

test "no kind of space, dash or quotation mark makes a name another name" {
  for c in chars_that_are("White_Space") + ['\u{2800}'] { expect_same_name("A B", "A{c}B") }
  for c in chars_that_are("Dash") { expect_same_name("A-B", "A{c}B") }
  for c in chars_that_are("Quotation_Mark") + "`´ʻʼ′".char_list() {
    expect_same_name("A's", "A{c}s")
  }
}

test "no case or other form of a letter makes a name another name" {
  for c in chars_that_are("Letter") {
    for form in [unicode.upper("{c}"), unicode.lower("{c}"), unicode.nfkd("{c}")] {
      if form != "{c}" { expect_same_name("A{c}a", "A{form}a") }
    }
  }

  expect_same_name("İznik", "iznik")
}

test "no way to spell an i makes a name another name, whatever its accents" {
  // The last is a mathematical dotless i.
  spellings = ["I", "ı", "İ", "i\u{307}", "ı\u{307}", "ı\u{200b}", "\u{1d6a4}"]
  marks = chars_that_are("Mark").map(c => "{c}")
  for accents in marks + ["\u{308}\u{301}", "\u{328}\u{301}", "\u{323}\u{302}"] {
    for i in spellings { expect_same_name("Ri{accents}o", "R{i}{accents}o") }
  }
}

test "case and spaces are evened out both before and after a character's form" {
  expect_same_name("ᾳ\u{ff9e}", "ΑΙ\u{ff9e}")
  expect_same_name("Devil \u{301}s", "Devil \u{2800}\u{301}s")
  expect_same_name("Hut™", "Huttm")
  expect_same_name("Hut ¨", "Hut¨")
  expect_same_name("6\u{2033} Rock", "6'' Rock")
}

test "names that a hiker can tell apart are allowed, and kept as they were typed" {
  // The Persian name has a non-joiner, and the Japanese one a variation selector.
  distinct = [
    "Hütte",
    "Hutte",
    "Rio",
    "Río",
    "Rı\u{300}o",
    "Riȯ",
    "Żar",
    "Zar",
    "Ober See",
    "Obersee",
    "Ober-See",
    "Km 1.2",
    "Km 12",
    "Devil’s",
    "Devils",
    "6\" Rock",
    "6\u{2033} Rock",
    "کوه\u{200c}ها",
    "葛\u{e0100}城山",
  ]

  var state = two_places()
  for at, name in distinct {
    expect refusal_of(edit state, "place p{at} j {name}") is none
    expect state.network.place(PlaceId("p{at}")).name == name
  }
}
