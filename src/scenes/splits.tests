// Splitting a path at a new junction.
import tasks
import server/scenarios
import ./console { Stop, read_back, restart, say, say_all, send, with_server }
import ./networks { with_four_plates, with_hill }
import ./replies { no_changes, one_overfull_arm, stale_trial, still_closed }

with scenarios

test "a split needs no visit, signs the new post, and leaves the approved wording alone" {
  with_hill(() => {
    approved = say("approved")
    say_all(["leave"])
    expect say("split ridge 500 bench crest") == """
        ridge: fork to bench, 500 m, up 75, down 0; 19 min out, 13 min back
        crest: bench to top, 1500 m, up 225, down 0; 57 min out, 39 min back
      OK split ridge at bench
      """
    restart(each(Stop.all))
    expect say("schedule") == """
        bench/crest to top: Eagle Hut 1 h
        fork/ridge to bench: Eagle Hut 1 h 15 min
        village/lane to fork: Eagle Hut 1 h 45 min
      OK 3 plates
      """
    expect say("approved") == approved and approved.ends_with("OK 2 approved plates")
  })
}

test "a split shares out the climb, and each part is timed by itself" {
  with_hill(() => {
    expect say("split forest 1333 glade pines") == """
        forest: fork to glade, 1333 m, up 116, down 16; 36 min out, 29 min back
        pines: glade to top, 2667 m, up 234, down 34; 1 h 11 min out, 58 min back
      OK split forest at glade
      """
    expect say("split lane 1999 gate step") == """
        lane: village to gate, 1999 m, up 0, down 0; 30 min out, 30 min back
        step: gate to fork, 1 m, up 0, down 0; 1 min out, 1 min back
      OK split lane at gate
      """
  })
}

test "a split passes the far end's room to the new path, and the new post has the standard" {
  with_hill(() => {
    say_all(["visit fork", "room ridge 2", "visit top", "room ridge 6"])
    say_all(["split ridge 500 bench crest"])
    expect say("show") == """
        here: Eagle Hut
        top/crest to bench, 0 of 6
        top/forest to fork, 0 of 4
      OK at post top
      """
    expect say("visit fork").contains("  fork/ridge to bench, 1 of 2\n")
    expect say("visit bench") == """
        bench/crest to top, 1 of 4
          Eagle Hut 1 h (hut, carried)
        bench/ridge to fork, 0 of 4
      OK at post bench
      """
  })
}

test "a split passes the far end's steers to the new path" {
  with_hill(() => {
    say_all(["steer hut lane forest", "visit top", "add inn", "steer inn forest"])
    say_all(["split forest 2000 glade pines"])
    expect say("steers") == """
        hut at fork by forest
        hut at village by lane
        inn at top by pines
      OK 3 steers
      """
    schedule = say("schedule")
    expect schedule.contains("  glade/forest to fork: Old Inn 1 h 15 min\n")
    expect schedule.contains("  glade/pines to top: Eagle Hut 55 min\n")
    expect schedule.contains("  top/pines to glade: Old Inn 2 h\n")
    expect schedule.ends_with("OK 6 plates")
  })
}

test "the new path can be deleted though a steered route takes it, which sets the steers aside" {
  with_four_plates(() => {
    say_all(["steer hut lane forest", "split forest 2000 glade pines"])
    expect say("delete path pines") == "OK deleted path pines"
    expect say("steers") == """
        hut at fork by forest, set aside
        hut at village by lane, set aside
      OK 2 steers
      """
    expect say("changes") == no_changes
  })
}

test "a split that's refused says why, and changes nothing" {
  with_hill(() => {
    say_all(["close lane"])
    before = read_back()
    for (line, why) in [
      ("split track 500 bench crest", "there is no path track"),
      ("split ridge 0 bench crest", "a length in metres is a whole number from 1 to 1000000"),
      (
        "split ridge 2000 bench crest",
        "path ridge is 2000 m long, and each part needs at least 1 m",
      ),
      (
        "split ridge 2001 bench crest",
        "path ridge is 2000 m long, and each part needs at least 1 m",
      ),
      ("split ridge 500 village crest", "there is already a junction village"),
      ("split ridge 500 fork crest", "there is already a junction fork"),
      ("split ridge 500 top crest", "there is already a junction top"),
      ("split ridge 500 bench lane", "there is already a path lane"),
      ("split ridge 500 bench ridge", "there is already a path ridge"),
      ("split ridge 500 bench Crest", "an id is 1 to 32 of a-z, 0-9 and -"),
      ("split ridge 500 bench", "usage: split PATH METRES JUNCTION NEW"),
    ] {
      expect say(line) == "ERR {why}"
    }

    expect read_back() == before
    expect say("changes") == no_changes
    say_all(["confirm"])
  })
}

test "a split makes a trial stale" {
  with_hill(() => {
    say_all(["close ridge", "split lane 1000 bridge meadow"])
    expect say("confirm") == stale_trial
    expect say("schedule") == """
        bridge/meadow to fork: Eagle Hut 1 h 30 min
        fork/ridge to top: Eagle Hut 1 h 15 min
        village/lane to bridge: Eagle Hut 1 h 45 min
      OK 3 plates
      """
  })
}

test "another path can join a split one at its new junction" {
  with_hill(() => {
    say_all(["split ridge 500 bench crest", "path stairs village bench 1000 75 0"])
    expect say("schedule") == """
        bench/crest to top: Eagle Hut 1 h
        village/stairs to bench: Eagle Hut 1 h 20 min
      OK 2 plates
      """
  })
}

test "both parts of a closed path stay closed, until each is reopened" {
  with_hill(() => {
    say_all(["visit top", "steer inn ridge", "close ridge", "confirm"])
    expect say("split ridge 500 bench crest") == """
        ridge: fork to bench, 500 m, up 75, down 0; 19 min out, 13 min back; closed
        crest: bench to top, 1500 m, up 225, down 0; 57 min out, 39 min back; closed
      OK split ridge at bench
      """
    say_all(["path stairs village bench 1000 75 0"])
    expect not say("schedule").contains("crest")
    expect say("delete path crest") == still_closed("crest")

    say_all(["reopen ridge", "confirm"])
    expect say("steers") == "  inn at top by crest, set aside\nOK 1 steer"
    say_all(["reopen crest", "confirm"])
    expect say("steers") == "  inn at top by crest\nOK 1 steer"
    expect say("schedule").contains("  bench/crest to top: Eagle Hut 1 h\n")
  })
}

test "a new post gets nothing from a deleted one that had its id" {
  with_hill(() => {
    say_all(["visit top", "room ridge 6", "add inn", "split ridge 1500 bench crest"])
    say_all(["delete path crest", "delete path forest", "delete place hut", "delete junction top"])
    say_all(["split ridge 500 top crest"])
    expect say("show")
      == "  top/crest to bench, 0 of 4\n  top/ridge to fork, 0 of 4\nOK at post top"
  })
}

test "the new post's standard room may be overfull, which stops the approval" {
  with_hill(() => {
    say_all(["place cross top Summit Cross", "add cross", "room lane 2", "standard 1"])
    say_all(["visit fork", "room ridge 2", "approve", "split ridge 500 bench crest"])
    expect say("approve") == """
        bench/crest to top, 2 of 1, overfull: Eagle Hut 1 h | Summit Cross 1 h
      {one_overfull_arm}
      """
  })
}

test "when two clients split a path at once, it's split twice or the later is refused" {
  with_hill(() => {
    (near, far) = simulate(
      only: [],
      () => tasks.all(
        () => say("split ridge 500 bench crest"),
        () => send("other", "split ridge 1500 cairn slabs"),
      ),
    )
    expect near.ends_with("OK split ridge at bench")
    if far.ends_with("OK split ridge at cairn") {
      expect say("paths").contains("  crest: bench to cairn, 1000 m, up 150, down 0;")
    } else {
      expect far == "ERR path ridge is 500 m long, and each part needs at least 1 m"
      expect not say("junctions").contains("cairn")
    }
  })
}

test "when a split races a closure of the same path, both parts are closed or neither is" {
  with_hill(() => {
    say_all(["close ridge"])
    (closure, split) = simulate(
      only: [],
      () => tasks.all(() => say("confirm"), () => send("other", "split ridge 500 bench crest")),
    )
    expect split.ends_with("OK split ridge at bench")
    expect say("paths").count("closed") == if closure.starts_with("OK") { 2 } else { 0 }
  })
}

test "help explains splitting" {
  with_server(() => {
    expect say("help").contains("  split PATH METRES JUNCTION NEW ")
  })
}
