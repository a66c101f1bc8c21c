// Which names a place may be given, as the cartographer sees it.
import server/scenarios
import ./console { say, say_all, with_server }
import ./networks { with_four_plates }
import ./replies { bad_name, name_taken }

with scenarios

test "a name that shows nothing is refused" {
  with_server(() => {
    say_all(["junction a", "place hut a Hut"])
    expect say(each("place lake a \u{200b}", "rename hut \u{feff}")) == bad_name
  })
}

test "a name is up to 120 bytes, with no mark of direction, and a line separator is a space" {
  with_four_plates(() => {
    longest = "\u{e9}".repeat(60)
    expect say("rename inn {longest}") == "OK place inn: {longest}, at village"
    expect say("rename inn {longest}x") == bad_name
    expect say("rename inn Old\u{200f}Inn") == bad_name
    expect say("rename inn Old\u{2028}Mill") == "OK place inn: Old Mill, at village"
  })
}

test "two places can't have names that a hiker would take for the same" {
  with_server(() => {
    say_all(["junction a", "place hut a Hütte", "place lake a Lake"])
    expect say("place other a HU\u{308}TTE") == name_taken("hut")
    expect say("rename lake hütte") == name_taken("hut")
    say_all(["rename hut HÜTTE"])
  })
}

test "a pasted or capitalized copy of a name is refused, though its characters differ" {
  (first, second) = each(
    ("Adlerhütte", "Adler\u{ad}hütte"),
    ("Devil's Peak", "Devil\u{2019}s Peak"),
    ("Karl-Ludwig-Haus", "Karl\u{2011}Ludwig\u{2011}Haus"),
    ("Işık", "IŞIK"),
  )

  with_server(() => {
    say_all(["junction a", "junction b", "place hut a {first}", "place lake b Lake"])
    expect say("place other b {second}") == name_taken("hut")
    expect say("rename lake {second}") == name_taken("hut")
    expect say("rename hut {second}") == "OK place hut: {second}, at a"
  })
}

test "a copy of a name is refused if it spells an accented i with a dotless one" {
  with_four_plates(() => {
    pasted = "Rı\u{301}o Frı\u{301}o"
    say_all(["place rio top Río Frío", "place isle top Île"])
    expect say("place twin fork {pasted}") == name_taken("rio")
    expect say("rename inn {pasted}") == name_taken("rio")
    expect say("place twin fork ı\u{302}le") == name_taken("isle")
    say_all(["place plain fork Rio Frio"])
  })
}

test "a null notehead, an annotation mark or an object's placeholder is invisible in a name" {
  c = each("\u{1d159}", "\u{fff9}", "\u{fffa}", "\u{fffb}", "\u{fffc}")
  with_four_plates(() => {
    expect say("place blank top {c}") == bad_name
    expect say("place twin fork Eagle Hut{c}") == name_taken("hut")
    expect say("rename inn Eagle{c} Hut") == name_taken("hut")
    expect say("places").ends_with("OK 2 places")
  })
}
