// These tests run the real main on a simulated network, disk and clock.
import tasks
import server/scenarios { power_loss, set_disk_fault, start }
import ./scenes/comparing { expect_listings, is_trial, say_to_both }
import ./scenes/console { Stop, read_back, restart, say, say_all, send, with_server }
import ./scenes/model { Model }
import ./scenes/networks { with_hill, with_lakeside, with_valley }
import ./scenes/replies {
  no_changes, not_saved, not_visiting, one_overfull_arm, stale_trial, still_closed, unapproved_note,
  unknown_command,
}

with scenarios

// ## Steering

const both_steers = "  hut at fork by shore\n  hut at village by lane\nOK 2 steers"

const signed_by_the_lake = """
    fork/shore to lake: Eagle Hut 2 h 15 min
    lake/forest to top: Eagle Hut 2 h
    village/lane to fork: Eagle Hut 2 h 45 min
  OK 3 plates
  """

test "a steered name is signed along the chosen paths, and by the quickest way on from there" {
  with_lakeside(() => {
    steps = """
        village by lane to fork, 2 h 45 min to go
        fork by shore to lake, 2 h 15 min to go
        lake by forest to top, 2 h to go
      OK Eagle Hut is 2 h 45 min from village
      """
    expect say("steer hut lane shore") == "{steps}; the quickest way is 1 h 45 min"
    expect say("route village hut") == steps
    expect say("schedule") == signed_by_the_lake
    expect say("show").contains("    Eagle Hut 2 h 45 min (hut, added here, steered)\n")
    expect say("visit fork")
      .contains("  fork/shore to lake, 1 of 4\n    Eagle Hut 2 h 15 min (hut, carried, steered)\n")
    expect say("visit lake").contains("    Eagle Hut 2 h (hut, carried)\n")
    expect say("remove hut") == "ERR hut is carried through this post; remove it at village"
    restart(each(Stop.all))
    expect say("steers") == both_steers
    expect say("schedule") == signed_by_the_lake
  })
}

test "an earlier post may prefer a route that misses the steered one" {
  with_lakeside(() => {
    say_all(["visit fork"])
    expect say("steer hut shore")
      .ends_with("OK Eagle Hut is 2 h 15 min from fork; the quickest way is 1 h 15 min")
    expect say("schedule") == "  village/road to top: Eagle Hut 2 h 30 min\nOK 1 plate"
    expect say("remove hut") == "ERR hut isn't on this post"
    expect say("add hut") == "OK Eagle Hut is 2 h 15 min from fork, signed at 2 posts"
  })
}

test "a steer that can't be followed is refused whole, and says why" {
  with_lakeside(() => {
    say_all(["path gully fork top 500", "close gully", "confirm", "close road"])
    before = read_back()
    for (line, why) in [
      ("steer hut", "usage: steer PLACE PATH..."),
      ("steer inn lane", "there is no place inn"),
      ("steer hut lane track", "there is no path track"),
      ("steer hut shore", "path shore doesn't go on from village"),
      ("steer hut lane forest", "path forest doesn't go on from fork"),
      ("steer hut lane lane", "the walk comes to village twice"),
      ("steer hut lane shore jetty jetty", "the walk comes to lake twice"),
      ("steer hut road ridge", "place hut is at top, so the walk can't go on"),
      ("steer hut lane gully", "path gully is closed, so its steer would be set aside"),
    ] {
      expect say(line) == "ERR {why}"
    }

    expect say("steer hut lane shore jetty") == would_be_set_aside("village")
    say_all(["visit top"])
    expect say("steer hut ridge") == "ERR place hut is at top, so the walk can't go on"
    say_all(["leave"])
    expect say("steer hut road") == not_visiting
    expect say("steers") == "OK 0 steers"
    expect read_back() == before
    say_all(["confirm"])
  })
}

fn would_be_set_aside(post: Str) -> Text {
  "ERR the steer at {post} would be set aside; no open walk from there to hut obeys every steer"
}

test "a steer can't send hikers back to another, but can replace it" {
  with_lakeside(() => {
    say_all(["steer hut lane shore", "visit lake"])
    expect say("steer hut shore") == would_be_set_aside("lake")
    expect say("unsteer hut") == "ERR hut has no steer at this post"
    say_all(["visit fork"])
    expect say("steer hut ridge")
      .ends_with("OK Eagle Hut is 1 h 15 min from fork; the quickest way is 1 h 15 min")
    expect say("steers") == "  hut at fork by ridge\n  hut at village by lane\nOK 2 steers"
    expect say("changes") == no_changes
  })
}

test "steering one name relieves an overfull arm, and leaves the others where they were" {
  with_lakeside(() => {
    say_all(["place cross top Summit Cross", "add cross", "room lane 1"])
    expect say("check").ends_with(one_overfull_arm)
    say_all(["steer cross road"])
    expect say("approve") == "OK 3 plates approved"
    expect say("schedule") == """
        fork/ridge to top: Eagle Hut 1 h 15 min
        village/lane to fork: Eagle Hut 1 h 45 min
        village/road to top: Summit Cross 2 h 30 min
      OK 3 plates
      """

    say_all(["steer cross lane"])
    expect say("approve").ends_with(one_overfull_arm)
  })
}

const fork_warning = "  set aside: Eagle Hut at fork by shore"
const village_warning = "  set aside: Eagle Hut at village by lane"

test "a closure sets steers aside with a warning, and a reopening puts them back in force" {
  with_lakeside(() => {
    say_all(["steer hut lane shore", "approve"])
    expect say("close forest") == """
        put up fork/ridge to top
          now: Eagle Hut 1 h 15 min
        take down fork/shore to lake
          was: Eagle Hut 2 h 15 min
        take down lake/forest to top
          was: Eagle Hut 2 h
        replace village/lane to fork
          was: Eagle Hut 2 h 45 min
          now: Eagle Hut 1 h 45 min
      {fork_warning}
      {village_warning}
      OK closing forest would change 4 plates; confirm or cancel
      """
    say_all(["confirm"])
    expect say("check") == "{fork_warning}\n{village_warning}\nOK 2 plates ready to approve"
    expect say("approve") == "{fork_warning}\n{village_warning}\nOK 2 plates approved"
    expect say("show") == """
        village/lane to fork, 1 of 4
          Eagle Hut 1 h 45 min (hut, added here)
        village/road to top, 0 of 4
      {village_warning}
      OK at post village
      """

    reopening = say("reopen forest")
    expect reopening.ends_with("would change 4 plates; confirm or cancel")
    expect not reopening.contains("set aside") and not reopening.contains("note:")
    say_all(["confirm"])
    expect say("schedule") == signed_by_the_lake
  })
}

test "a steer beyond a closure stays in force" {
  with_lakeside(() => {
    say_all(["steer hut lane shore", "visit lake"])
    expect say("steer hut forest")
      .ends_with("OK Eagle Hut is 2 h from lake; the quickest way is 1 h 30 min")
    expect say("close shore").contains("{fork_warning}\n{village_warning}\n{unapproved_note}")
    say_all(["confirm"])
    expect say("steers") == """
        hut at fork by shore, set aside
        hut at lake by forest
        hut at village by lane, set aside
      OK 3 steers
      """
  })
}

test "a steer is refused if its way on is by one that's set aside, unless it replaces that" {
  with_lakeside(() => {
    say_all(["steer hut lane shore", "close shore", "confirm"])
    expect say("steer hut lane") == would_be_set_aside("village")
    say_all(["steer hut lane ridge"])
    expect not say("steers").contains("set aside")
  })
}

test "a steer needs no name, and its warning goes by place id, after the cut-off names" {
  with_lakeside(() => {
    say_all(["place cross top Summit Cross", "steer cross lane", "steer hut road"])
    expect not say("schedule").contains("Summit Cross")
    say_all(["close lane road", "confirm"])
    warnings = """
        cut off: no open route from village to Eagle Hut
        set aside: Summit Cross at village by lane
        set aside: Eagle Hut at village by road
      OK
      """
    expect say("check") == "{warnings} 0 plates ready to approve"
    expect say("show").ends_with("{warnings} at post village")
  })
}

test "a steer outlasts its name, and stays until it's unsteered or its place is deleted" {
  with_lakeside(() => {
    say_all(["steer hut lane shore"])
    expect say("delete path shore")
      == "ERR path shore has a steer for hut at fork; unsteer it first"
    say_all(["remove hut"])
    expect say("steers") == both_steers
    expect say("unsteer hut") == "OK removed 1 steer"
    expect say("steers") == "  hut at fork by shore\nOK 1 steer"
    expect say("unsteer hut all") == "OK removed 1 steer"
    expect say("unsteer hut all") == "ERR hut has no steers"
    say_all(["steer hut lane shore", "delete place hut"])
    expect say("steers") == "OK 0 steers"
    say_all(["delete path shore"])
  })
}

test "unsteering everywhere takes one place's steers, even those that are set aside" {
  with_lakeside(() => {
    say_all(["place all top Cairn", "steer all road", "steer hut lane shore"])
    say_all(["close shore", "confirm"])
    expect say("unsteer hut everywhere") == "ERR usage: unsteer PLACE [all]"
    expect say(each("unsteer inn", "unsteer inn all")) == "ERR there is no place inn"
    expect say("unsteer hut all") == "OK removed 2 steers"
    expect say("steers") == "  all at village by road\nOK 1 steer"
    expect say("unsteer all") == "OK removed 1 steer"
  })
}

test "a path's deletion is refused for its closure, and then for the first steer that's listed" {
  with_lakeside(() => {
    say_all(["place bus village Bus Stop", "steer hut lane shore", "visit lake", "steer bus shore"])
    say_all(["close shore", "confirm"])
    expect say("delete path shore") == still_closed("shore")
    expect say("delete path lane")
      == "ERR path lane has a steer for hut at village; unsteer it first"
    say_all(["reopen shore", "confirm"])
    expect say("delete path shore")
      == "ERR path shore has a steer for bus at lake; unsteer it first"
  })
}

test "steering and unsteering make a trial stale, and an unknown command ends their visit" {
  with_lakeside(() => {
    for line in [
      "steer hut lane", "unsteer hut", "steer hut lane", "unsteer hut all", "steer hut road",
    ] {
      say_all(["close ridge", line])
      expect say("confirm") == stale_trial
    }

    expect say("stere hut lane").ends_with(unknown_command)
    expect say("unsteer hut") == not_visiting
    expect say("steers") == "  hut at village by road\nOK 1 steer"
  })
}

test "help explains steering" {
  with_server(() => {
    expect say("help")
      .contains(each("  steer PLACE PATH... ", "  unsteer PLACE [all] ", "  steers "))
  })
}

test "when a deletion races a steer by the same path, only one succeeds" {
  with_lakeside(() => {
    (steering, deletion) = simulate(
      only: [],
      () => tasks.all(() => say("steer hut road"), () => send("other", "delete path road")),
    )
    if say("paths").contains("road") {
      expect say("steers") == "  hut at village by road\nOK 1 steer"
      expect deletion == "ERR path road has a steer for hut at village; unsteer it first"
    } else {
      expect say("steers") == "OK 0 steers"
      expect steering == "ERR there is no path road"
    }
  })
}

test "when two clients steer a name toward each other at once, one is refused" {
  with_lakeside(() => {
    posts = ["fork", "lake"]
    for post in posts { _ = send(post, "visit {post}") }
    replies = simulate(only: [], () => tasks.map(posts, post => send(post, "steer hut shore")))
    expect (replies[0] == would_be_set_aside("fork")) == replies[1].contains("\nOK ")
    expect (replies[1] == would_be_set_aside("lake")) == replies[0].contains("\nOK ")
    expect replies.count(reply => reply.contains("\nOK ")) == 1
  })
}

// ## Splitting a path

test "a split needs no visit, signs the new post, and leaves the approved wording alone" {
  with_hill(() => {
    approved = say("approved")
    say_all(["leave"])
    expect say("split ridge 500 bench crest") == """
        ridge: fork to bench, 500 m, up 75, down 0; 19 min out, 13 min back
        crest: bench to top, 1500 m, up 225, down 0; 57 min out, 39 min back
      OK split ridge at bench
      """
    restart(each(Stop.all))
    expect say("schedule") == """
        bench/crest to top: Eagle Hut 1 h
        fork/ridge to bench: Eagle Hut 1 h 15 min
        village/lane to fork: Eagle Hut 1 h 45 min
      OK 3 plates
      """
    expect say("approved") == approved and approved.ends_with("OK 2 approved plates")
  })
}

test "a split shares out the climb, and each part is timed by itself" {
  with_hill(() => {
    expect say("split forest 1333 glade pines") == """
        forest: fork to glade, 1333 m, up 116, down 16; 36 min out, 29 min back
        pines: glade to top, 2667 m, up 234, down 34; 1 h 11 min out, 58 min back
      OK split forest at glade
      """
    expect say("split lane 1999 gate step") == """
        lane: village to gate, 1999 m, up 0, down 0; 30 min out, 30 min back
        step: gate to fork, 1 m, up 0, down 0; 1 min out, 1 min back
      OK split lane at gate
      """
  })
}

test "a split passes the far end's room to the new path, and the new post has the standard" {
  with_hill(() => {
    say_all(["visit fork", "room ridge 2", "visit top", "room ridge 6"])
    say_all(["split ridge 500 bench crest"])
    expect say("show") == """
        here: Eagle Hut
        top/crest to bench, 0 of 6
        top/forest to fork, 0 of 4
      OK at post top
      """
    expect say("visit fork").contains("  fork/ridge to bench, 1 of 2\n")
    expect say("visit bench") == """
        bench/crest to top, 1 of 4
          Eagle Hut 1 h (hut, carried)
        bench/ridge to fork, 0 of 4
      OK at post bench
      """
  })
}

test "a split passes the far end's steers to the new path" {
  with_hill(() => {
    say_all(["steer hut lane forest", "visit top", "add inn", "steer inn forest"])
    say_all(["split forest 2000 glade pines"])
    expect say("steers") == """
        hut at fork by forest
        hut at village by lane
        inn at top by pines
      OK 3 steers
      """
    schedule = say("schedule")
    expect schedule.contains("  glade/forest to fork: Old Inn 1 h 15 min\n")
    expect schedule.contains("  glade/pines to top: Eagle Hut 55 min\n")
    expect schedule.contains("  top/pines to glade: Old Inn 2 h\n")
    expect schedule.ends_with("OK 6 plates")
  })
}

test "a split that's refused says why, and changes nothing" {
  with_hill(() => {
    say_all(["close lane"])
    before = read_back()
    for (line, why) in [
      ("split track 500 bench crest", "there is no path track"),
      ("split ridge 0 bench crest", "a length in metres is a whole number from 1 to 1000000"),
      (
        "split ridge 2000 bench crest",
        "path ridge is 2000 m long, and each part needs at least 1 m",
      ),
      (
        "split ridge 2001 bench crest",
        "path ridge is 2000 m long, and each part needs at least 1 m",
      ),
      ("split ridge 500 village crest", "there is already a junction village"),
      ("split ridge 500 fork crest", "there is already a junction fork"),
      ("split ridge 500 top crest", "there is already a junction top"),
      ("split ridge 500 bench lane", "there is already a path lane"),
      ("split ridge 500 bench ridge", "there is already a path ridge"),
      ("split ridge 500 bench Crest", "an id is 1 to 32 of a-z, 0-9 and -"),
      ("split ridge 500 bench", "usage: split PATH METRES JUNCTION NEW"),
    ] {
      expect say(line) == "ERR {why}"
    }

    expect read_back() == before
    expect say("changes") == no_changes
    say_all(["confirm"])
  })
}

test "a split makes a trial stale" {
  with_hill(() => {
    say_all(["close ridge", "split lane 1000 bridge meadow"])
    expect say("confirm") == stale_trial
    expect say("schedule") == """
        bridge/meadow to fork: Eagle Hut 1 h 30 min
        fork/ridge to top: Eagle Hut 1 h 15 min
        village/lane to bridge: Eagle Hut 1 h 45 min
      OK 3 plates
      """
  })
}

test "another path can join a split one at its new junction" {
  with_hill(() => {
    say_all(["split ridge 500 bench crest", "path stairs village bench 1000 75 0"])
    expect say("schedule") == """
        bench/crest to top: Eagle Hut 1 h
        village/stairs to bench: Eagle Hut 1 h 20 min
      OK 2 plates
      """
  })
}

test "both parts of a closed path stay closed, until each is reopened" {
  with_hill(() => {
    say_all(["visit top", "steer inn ridge", "close ridge", "confirm"])
    expect say("split ridge 500 bench crest") == """
        ridge: fork to bench, 500 m, up 75, down 0; 19 min out, 13 min back; closed
        crest: bench to top, 1500 m, up 225, down 0; 57 min out, 39 min back; closed
      OK split ridge at bench
      """
    say_all(["path stairs village bench 1000 75 0"])
    expect not say("schedule").contains("crest")
    expect say("delete path crest") == still_closed("crest")

    say_all(["reopen ridge", "confirm"])
    expect say("steers") == "  inn at top by crest, set aside\nOK 1 steer"
    say_all(["reopen crest", "confirm"])
    expect say("steers") == "  inn at top by crest\nOK 1 steer"
    expect say("schedule").contains("  bench/crest to top: Eagle Hut 1 h\n")
  })
}

test "a new post gets nothing from a deleted one that had its id" {
  with_hill(() => {
    say_all(["visit top", "room ridge 6", "add inn", "split ridge 1500 bench crest"])
    say_all(["delete path crest", "delete path forest", "delete place hut", "delete junction top"])
    say_all(["split ridge 500 top crest"])
    expect say("show")
      == "  top/crest to bench, 0 of 4\n  top/ridge to fork, 0 of 4\nOK at post top"
  })
}

test "the new post's standard room may be overfull, which stops the approval" {
  with_hill(() => {
    say_all(["place cross top Summit Cross", "add cross", "room lane 2", "standard 1"])
    say_all(["visit fork", "room ridge 2", "approve", "split ridge 500 bench crest"])
    expect say("approve") == """
        bench/crest to top, 2 of 1, overfull: Eagle Hut 1 h | Summit Cross 1 h
      {one_overfull_arm}
      """
  })
}

test "when two clients split a path at once, it's split twice or the later is refused" {
  with_hill(() => {
    (near, far) = simulate(
      only: [],
      () => tasks.all(
        () => say("split ridge 500 bench crest"),
        () => send("other", "split ridge 1500 cairn slabs"),
      ),
    )
    expect near.ends_with("OK split ridge at bench")
    if far.ends_with("OK split ridge at cairn") {
      expect say("paths").contains("  crest: bench to cairn, 1000 m, up 150, down 0;")
    } else {
      expect far == "ERR path ridge is 500 m long, and each part needs at least 1 m"
      expect not say("junctions").contains("cairn")
    }
  })
}

test "when a split races a closure of the same path, both parts are closed or neither is" {
  with_hill(() => {
    say_all(["close ridge"])
    (closure, split) = simulate(
      only: [],
      () => tasks.all(() => say("confirm"), () => send("other", "split ridge 500 bench crest")),
    )
    expect split.ends_with("OK split ridge at bench")
    expect say("paths").count("closed") == if closure.starts_with("OK") { 2 } else { 0 }
  })
}

test "help explains splitting" {
  with_server(() => {
    expect say("help").contains("  split PATH METRES JUNCTION NEW ")
  })
}

// ## Saving

test "a junction survives a power failure" {
  with_server(() => {
    expect say("junction a") == "OK junction a"
    power_loss()
    start([])
    expect send("later", "junctions") == "  a\nOK 1 junction"
  })
}

test "an edit that can't be saved is refused, and nobody sees it" {
  with_server(() => {
    set_disk_fault(:full)
    expect say("junction a") == not_saved
    expect say("junctions") == "OK 0 junctions"
  })
}

test "when two clients enter the same junction at once, only one succeeds" {
  with_server(() => {
    replies = simulate(only: [], () => tasks.map_index(2, i => send("client-{i}", "junction a")))
    expect replies.sorted() == ["ERR there is already a junction a", "OK junction a"]
  })
}

// These run many times, with a crash, a power loss or a bad disk at each write and sync in turn.
test "whatever fails, a closure is saved whole or not at all, and a confirmed one is kept" {
  with_valley(() => {
    say_all(["close ridge scree"])
    reply = simulate(() => say("confirm"))
    listing = send("later", "paths")
    expect listing.ends_with("OK 5 paths")
    expect listing.count("closed") == 2
      or (listing.count("closed") == 0 and not reply.starts_with("OK"))
  })
}

test "whatever fails, an approval is saved whole or not at all, and a confirmed one is kept" {
  with_valley(() => {
    say_all(["visit saddle", "add hut", "approve", "visit village", "add hut"])
    reply = simulate(() => say("approve"))
    listing = send("later", "approved")
    expect listing.ends_with("OK 3 approved plates")
      or (listing.ends_with("OK 1 approved plate") and not reply.starts_with("OK"))
  })
}

// ## Every kind of edit, when something fails

// The junction "spare" has no paths left, and still has a name that was added there.
const saved_network: List<Text> = [
  "junction village",
  "junction fork",
  "junction top",
  "junction spare",
  "path lane village fork 2000 0 0",
  "path ridge fork top 2000 300 0",
  "path forest fork top 4000 300 0",
  "path spur spare top 100 0 0",
  "path gully fork top 500 0 0",
  "place hut top Eagle Hut",
  "place bus village Bus Stop",
  "close gully",
  "visit spare",
  "add hut",
  "delete path spur",
  "visit fork",
  "add hut",
  "approve",
  "visit village",
  "add hut",
  "steer hut lane forest",
  "visit top",
  "steer bus forest",
  "room forest 6",
  "visit fork",
  "room ridge 2",
]

const saved_edits: List<Text> = [
  "junction shore",
  "path track village top 900 0 0",
  "length lane 3000",
  "climb ridge 900 20",
  "split forest 1333 glade pines",
  "split ridge 500 bench crest",
  "place well fork Old Well",
  "rename hut Ruin",
  "delete junction spare",
  "delete path ridge",
  "delete place hut",
  "add bus",
  "remove hut",
  "steer hut ridge",
  "unsteer hut",
  "unsteer hut all",
  "room lane 1",
  "room ridge 7",
  "room ridge standard",
  "standard 9",
  "close ridge lane",
  "reopen gully",
  "approve",
]

// These show what no listing does: which names are taken, what a deletion has forgotten, and which
// approved path a new one was split from.
const probes: List<Text> = [
  "place first top eagle hut",
  "place second top OLD WELL",
  "rename bus ruin",
  "junction spare",
  "path ridge fork top 10 0 0",
  "place hut top Tarn",
  "close crest",
]

// Hands `scenario` the line that makes the edit, and the model before and after it. That returns
// the model that the server should then agree with.
fn with_edit(line: Str, scenario: fn(Str, Model, Model) -> Model) {
  with_server(() => {
    var before = Model {}
    for earlier in saved_network {
      expect before.run(earlier)
      say_all(if is_trial(earlier) { [earlier, "confirm"] } else { [earlier] })
    }

    var after = copy before
    expect after.run(line) and after.everything() != before.everything()
    if is_trial(line) { say_all([line]) }
    var expected = scenario(if is_trial(line) { "confirm" } else { line }, before, after)
    expect_listings(expected)
    for probe in probes { say_to_both(edit expected, probe) }
    expect_listings(expected)
  })
}

test "each kind of edit is read back after the server stops" {
  stop = each(Stop.all)
  with_edit(each(saved_edits), (line, _, after) => {
    say_all([line])
    restart(stop)
    after
  })
}

test "each kind of edit leaves no trace if it can't be saved" {
  with_edit(each(saved_edits), (line, before, _) => {
    set_disk_fault(:full)
    expect say(line) == not_saved
    expect read_back() == before.everything()
    set_disk_fault(:ok)
    restart(:kill)
    before
  })
}

test "whatever fails, each kind of edit is saved whole or not at all, as its reply said" {
  with_edit(each(saved_edits), (line, before, after) => {
    reply = simulate(() => say(line))
    restart(:power_loss)
    if reply.lines().last()?.starts_with("OK ") == true { return after }
    if reply == not_saved { return before }
    if read_back() == after.everything() { after } else { before }
  })
}
