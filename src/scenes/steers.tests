// Steering a name along a chosen route.
import tasks
import server/scenarios
import ./console { Stop, read_back, restart, say, say_all, send, with_server }
import ./networks { with_lakeside }
import ./replies {
  no_changes, not_visiting, one_overfull_arm, stale_trial, still_closed, unapproved_note,
  unknown_command,
}

with scenarios

const both_steers = "  hut at fork by shore\n  hut at village by lane\nOK 2 steers"

const signed_by_the_lake = """
    fork/shore to lake: Eagle Hut 2 h 15 min
    lake/forest to top: Eagle Hut 2 h
    village/lane to fork: Eagle Hut 2 h 45 min
  OK 3 plates
  """

test "a steered name is signed along the chosen paths, and by the quickest way on from there" {
  with_lakeside(() => {
    steps = """
        village by lane to fork, 2 h 45 min to go
        fork by shore to lake, 2 h 15 min to go
        lake by forest to top, 2 h to go
      OK Eagle Hut is 2 h 45 min from village
      """
    expect say("steer hut lane shore") == "{steps}; the quickest way is 1 h 45 min"
    expect say("route village hut") == steps
    expect say("schedule") == signed_by_the_lake
    expect say("show").contains("    Eagle Hut 2 h 45 min (hut, added here, steered)\n")
    expect say("visit fork")
      .contains("  fork/shore to lake, 1 of 4\n    Eagle Hut 2 h 15 min (hut, carried, steered)\n")
    expect say("visit lake").contains("    Eagle Hut 2 h (hut, carried)\n")
    expect say("remove hut") == "ERR hut is carried through this post; remove it at village"
    restart(each(Stop.all))
    expect say("steers") == both_steers
    expect say("schedule") == signed_by_the_lake
  })
}

test "an earlier post may prefer a route that misses the steered one" {
  with_lakeside(() => {
    say_all(["visit fork"])
    expect say("steer hut shore")
      .ends_with("OK Eagle Hut is 2 h 15 min from fork; the quickest way is 1 h 15 min")
    expect say("schedule") == "  village/road to top: Eagle Hut 2 h 30 min\nOK 1 plate"
    expect say("remove hut") == "ERR hut isn't on this post"
    expect say("add hut") == "OK Eagle Hut is 2 h 15 min from fork, signed at 2 posts"
  })
}

test "a steer that can't be followed is refused whole, and says why" {
  with_lakeside(() => {
    say_all(["path gully fork top 500", "close gully", "confirm", "close road"])
    before = read_back()
    for (line, why) in [
      ("steer hut", "usage: steer PLACE PATH..."),
      ("steer inn lane", "there is no place inn"),
      ("steer hut lane track", "there is no path track"),
      ("steer hut shore", "path shore doesn't go on from village"),
      ("steer hut lane forest", "path forest doesn't go on from fork"),
      ("steer hut lane lane", "the walk comes to village twice"),
      ("steer hut lane shore jetty jetty", "the walk comes to lake twice"),
      ("steer hut road ridge", "place hut is at top, so the walk can't go on"),
      ("steer hut lane gully", "path gully is closed, so its steer would be set aside"),
    ] {
      expect say(line) == "ERR {why}"
    }

    expect say("steer hut lane shore jetty") == would_be_set_aside("village")
    say_all(["visit top"])
    expect say("steer hut ridge") == "ERR place hut is at top, so the walk can't go on"
    say_all(["leave"])
    expect say("steer hut road") == not_visiting
    expect say("steers") == "OK 0 steers"
    expect read_back() == before
    say_all(["confirm"])
  })
}

fn would_be_set_aside(post: Str) -> Text {
  "ERR the steer at {post} would be set aside; no open walk from there to hut obeys every steer"
}

test "a steer can't send hikers back to another, but can replace it" {
  with_lakeside(() => {
    say_all(["steer hut lane shore", "visit lake"])
    expect say("steer hut shore") == would_be_set_aside("lake")
    expect say("unsteer hut") == "ERR hut has no steer at this post"
    say_all(["visit fork"])
    expect say("steer hut ridge")
      .ends_with("OK Eagle Hut is 1 h 15 min from fork; the quickest way is 1 h 15 min")
    expect say("steers") == "  hut at fork by ridge\n  hut at village by lane\nOK 2 steers"
    expect say("changes") == no_changes
  })
}

test "steering one name relieves an overfull arm, and leaves the others where they were" {
  with_lakeside(() => {
    say_all(["place cross top Summit Cross", "add cross", "room lane 1"])
    expect say("check").ends_with(one_overfull_arm)
    say_all(["steer cross road"])
    expect say("approve") == "OK 3 plates approved"
    expect say("schedule") == """
        fork/ridge to top: Eagle Hut 1 h 15 min
        village/lane to fork: Eagle Hut 1 h 45 min
        village/road to top: Summit Cross 2 h 30 min
      OK 3 plates
      """

    say_all(["steer cross lane"])
    expect say("approve").ends_with(one_overfull_arm)
  })
}

const fork_warning = "  set aside: Eagle Hut at fork by shore"
const village_warning = "  set aside: Eagle Hut at village by lane"

test "a closure sets steers aside with a warning, and a reopening puts them back in force" {
  with_lakeside(() => {
    say_all(["steer hut lane shore", "approve"])
    expect say("close forest") == """
        put up fork/ridge to top
          now: Eagle Hut 1 h 15 min
        take down fork/shore to lake
          was: Eagle Hut 2 h 15 min
        take down lake/forest to top
          was: Eagle Hut 2 h
        replace village/lane to fork
          was: Eagle Hut 2 h 45 min
          now: Eagle Hut 1 h 45 min
      {fork_warning}
      {village_warning}
      OK closing forest would change 4 plates; confirm or cancel
      """
    say_all(["confirm"])
    expect say("check") == "{fork_warning}\n{village_warning}\nOK 2 plates ready to approve"
    expect say("approve") == "{fork_warning}\n{village_warning}\nOK 2 plates approved"
    expect say("show") == """
        village/lane to fork, 1 of 4
          Eagle Hut 1 h 45 min (hut, added here)
        village/road to top, 0 of 4
      {village_warning}
      OK at post village
      """

    reopening = say("reopen forest")
    expect reopening.ends_with("would change 4 plates; confirm or cancel")
    expect not reopening.contains("set aside") and not reopening.contains("note:")
    say_all(["confirm"])
    expect say("schedule") == signed_by_the_lake
  })
}

test "a steer beyond a closure stays in force" {
  with_lakeside(() => {
    say_all(["steer hut lane shore", "visit lake"])
    expect say("steer hut forest")
      .ends_with("OK Eagle Hut is 2 h from lake; the quickest way is 1 h 30 min")
    expect say("close shore").contains("{fork_warning}\n{village_warning}\n{unapproved_note}")
    say_all(["confirm"])
    expect say("steers") == """
        hut at fork by shore, set aside
        hut at lake by forest
        hut at village by lane, set aside
      OK 3 steers
      """
  })
}

test "a steer is refused if its way on is by one that's set aside, unless it replaces that" {
  with_lakeside(() => {
    say_all(["steer hut lane shore", "close shore", "confirm"])
    expect say("steer hut lane") == would_be_set_aside("village")
    say_all(["steer hut lane ridge"])
    expect not say("steers").contains("set aside")
  })
}

test "a steer needs no name, and its warning goes by place id, after the cut-off names" {
  with_lakeside(() => {
    say_all(["place cross top Summit Cross", "steer cross lane", "steer hut road"])
    expect not say("schedule").contains("Summit Cross")
    say_all(["close lane road", "confirm"])
    warnings = """
        cut off: no open route from village to Eagle Hut
        set aside: Summit Cross at village by lane
        set aside: Eagle Hut at village by road
      OK
      """
    expect say("check") == "{warnings} 0 plates ready to approve"
    expect say("show").ends_with("{warnings} at post village")
  })
}

test "a steer outlasts its name, and stays until it's unsteered or its place is deleted" {
  with_lakeside(() => {
    say_all(["steer hut lane shore"])
    expect say("delete path shore")
      == "ERR path shore has a steer for hut at fork; unsteer it first"
    say_all(["remove hut"])
    expect say("steers") == both_steers
    expect say("unsteer hut") == "OK removed 1 steer"
    expect say("steers") == "  hut at fork by shore\nOK 1 steer"
    expect say("unsteer hut all") == "OK removed 1 steer"
    expect say("unsteer hut all") == "ERR hut has no steers"
    say_all(["steer hut lane shore", "delete place hut"])
    expect say("steers") == "OK 0 steers"
    say_all(["delete path shore"])
  })
}

test "unsteering everywhere takes one place's steers, even those that are set aside" {
  with_lakeside(() => {
    say_all(["place all top Cairn", "steer all road", "steer hut lane shore"])
    say_all(["close shore", "confirm"])
    expect say("unsteer hut everywhere") == "ERR usage: unsteer PLACE [all]"
    expect say(each("unsteer inn", "unsteer inn all")) == "ERR there is no place inn"
    expect say("unsteer hut all") == "OK removed 2 steers"
    expect say("steers") == "  all at village by road\nOK 1 steer"
    expect say("unsteer all") == "OK removed 1 steer"
  })
}

test "a path's deletion is refused for its closure, and then for the first steer that's listed" {
  with_lakeside(() => {
    say_all(["place bus village Bus Stop", "steer hut lane shore", "visit lake", "steer bus shore"])
    say_all(["close shore", "confirm"])
    expect say("delete path shore") == still_closed("shore")
    expect say("delete path lane")
      == "ERR path lane has a steer for hut at village; unsteer it first"
    say_all(["reopen shore", "confirm"])
    expect say("delete path shore")
      == "ERR path shore has a steer for bus at lake; unsteer it first"
  })
}

test "steering and unsteering make a trial stale, and an unknown command ends their visit" {
  with_lakeside(() => {
    for line in [
      "steer hut lane", "unsteer hut", "steer hut lane", "unsteer hut all", "steer hut road",
    ] {
      say_all(["close ridge", line])
      expect say("confirm") == stale_trial
    }

    expect say("stere hut lane").ends_with(unknown_command)
    expect say("unsteer hut") == not_visiting
    expect say("steers") == "  hut at village by road\nOK 1 steer"
  })
}

test "help explains steering" {
  with_server(() => {
    expect say("help")
      .contains(each("  steer PLACE PATH... ", "  unsteer PLACE [all] ", "  steers "))
  })
}

test "when a deletion races a steer by the same path, only one succeeds" {
  with_lakeside(() => {
    (steering, deletion) = simulate(
      only: [],
      () => tasks.all(() => say("steer hut road"), () => send("other", "delete path road")),
    )
    if say("paths").contains("road") {
      expect say("steers") == "  hut at village by road\nOK 1 steer"
      expect deletion == "ERR path road has a steer for hut at village; unsteer it first"
    } else {
      expect say("steers") == "OK 0 steers"
      expect steering == "ERR there is no path road"
    }
  })
}

test "when two clients steer a name toward each other at once, one is refused" {
  with_lakeside(() => {
    posts = ["fork", "lake"]
    for post in posts { _ = send(post, "visit {post}") }
    replies = simulate(only: [], () => tasks.map(posts, post => send(post, "steer hut shore")))
    expect (replies[0] == would_be_set_aside("fork")) == replies[1].contains("\nOK ")
    expect (replies[1] == would_be_set_aside("lake")) == replies[0].contains("\nOK ")
    expect replies.count(reply => reply.contains("\nOK ")) == 1
  })
}
