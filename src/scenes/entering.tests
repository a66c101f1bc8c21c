// Entering junctions, paths and places, and looking at them.
import server/scenarios
import ./console { say, say_all, with_server }
import ./networks { with_valley }
import ./replies { bad_name }

with scenarios

test "a path's climb gives it a different time in each direction" {
  with_server(() => {
    say_all(["junction a", "junction b"])
    expect say("path p a b 4000") == "OK path p: a to b, 4000 m, up 0, down 0; 1 h out, 1 h back"
    expect say("climb p 600 0").ends_with("up 600, down 0; 2 h 30 min out, 1 h 42 min back")
    say_all(["length p 2000"])
    expect say("paths")
      == "  p: a to b, 2000 m, up 600, down 0; 2 h 15 min out, 1 h 27 min back\nOK 1 path"
  })
}

test "a path needs a new id, two known junctions and measures that are in range" {
  with_server(() => {
    say_all(["junction a", "junction b", "path p a b 1000000 100000 100000"])
    expect say("path p b a 5") == "ERR there is already a path p"
    expect say("path q a c 5") == "ERR there is no junction c"
    expect say("path q c a 5") == "ERR there is no junction c"
    expect say("path q a a 5") == "ERR a path joins two different junctions"
    for length in ["0", "-1", "1.5", "1000001", "99999999999999999999"] {
      expect say("path q a b {length}")
        == "ERR a length in metres is a whole number from 1 to 1000000"
    }

    expect say("climb p 0 100001") == "ERR a climb in metres is a whole number from 0 to 100000"
    expect say("climb q 1 1") == "ERR there is no path q"
  })
}

test "a junction can't be deleted while a path ends there" {
  with_server(() => {
    say_all(["junction a", "junction b", "path p a b 5"])
    expect say("delete junction b") == "ERR path p is still at that junction"
    say_all(["delete path p", "delete junction b"])
    expect say("junctions") == "  a\nOK 1 junction"
  })
}

test "a place is at a junction, and can be renamed or deleted" {
  with_server(() => {
    expect say("place hut a Eagle Hut") == "ERR there is no junction a"
    say_all(["junction a"])
    expect say("place hut a  Eagle \u{a0}Hut ") == "OK place hut: Eagle Hut, at a"
    expect say("place hut a Other Hut") == "ERR there is already a place hut"
    expect say("rename hut \u{1b}[2J") == bad_name
    expect say("rename hut Hut | Lake") == bad_name
    say_all(["rename hut Adlerhütte"])
    expect say("places") == "  hut: Adlerhütte, at a\nOK 1 place"
    expect say("delete junction a") == "ERR place hut is still at that junction"
    say_all(["delete place hut", "delete junction a"])
  })
}

test "a route lists each junction, with the time that's left" {
  with_valley(() => {
    expect say("route village hut") == """
        village by lane to fork, 2 h 25 min to go
        fork by ridge to saddle, 1 h 55 min to go
        saddle by steps to top, 40 min to go
      OK Eagle Hut is 2 h 25 min from village
      """
    expect say("route top bus").ends_with("OK Bus Stop is 1 h 50 min from top")
    expect say("route top hut") == "ERR place hut is at this junction"
    say_all(["junction island"])
    expect say("route island hut") == "ERR no open route leads from island to hut"
  })
}
