// Approving the schedule, and following its plates through later edits.
import tasks
import server/scenarios
import ./console { Stop, indented_lines, restart, say, say_all, send }
import ./networks { with_four_plates, with_hill, with_valley }
import ./replies { no_changes, one_overfull_arm }

with scenarios

test "an arm holds four names, and a fifth is reported and stops the approval" {
  with_valley(() => {
    say_all(["visit village"])
    for id in ["a", "b", "c", "d"] { say_all(["place {id} fork {id}", "add {id}"]) }
    expect say("check") == "OK 1 plate ready to approve"
    expect say("approved") == "OK 0 approved plates"
    expect say("approve") == "OK 1 plate approved"
    approved = say("approved")

    say_all(["place e fork e", "add e"])
    expect say(each("check", "approve")) == """
        village/lane to fork, 5 of 4, overfull: a 30 min | b 30 min | c 30 min | d 30 min | e 30 min
      {one_overfull_arm}
      """
    expect say("approved") == approved
  })
}

test "carried names count against an arm's own room" {
  with_valley(() => {
    say_all(["place pass saddle Pass", "visit village", "add hut", "add pass"])
    expect say("room ridge 1") == "ERR path ridge doesn't end at this post"
    say_all(["visit saddle", "room ridge 1", "check", "visit fork", "room ridge 1"])
    expect say("check").starts_with("  fork/ridge to saddle, 2 of 1, overfull: Pass")
    say_all(["room ridge standard", "check", "standard 1"])
    expect say("approve").ends_with("ERR can't be approved with 2 overfull arms")
    expect say("standard 0") == "ERR an arm's room is a whole number from 1 to 20"
  })
}

test "a path that's entered again has standard arms" {
  with_valley(() => {
    say_all(["visit top", "room steps 9", "delete path steps", "path steps saddle top 5"])
    expect say("show").contains("top/steps to saddle, 0 of 4")
  })
}

test "the approved wording stays until the next approval replaces all of it" {
  with_valley(() => {
    say_all(["visit saddle", "add hut", "approve", "rename hut Ruin", "remove hut", "add lake"])
    expect say("approved") == "  saddle/steps to top: Eagle Hut 40 min\nOK 1 approved plate"
    say_all(["approve"])
    expect say("approved") == "  saddle/scree to shore: Blue Lake 55 min\nOK 1 approved plate"
  })
}

test "an approval takes in what another client has edited since the check" {
  with_four_plates(() => {
    expect say("check") == "OK 4 plates ready to approve"
    expect send("other", "delete place inn") == "OK deleted place inn"
    expect say("approve") == "OK 2 plates approved"
  })
}

test "the changes are the plates whose wording differs from the approved one" {
  with_valley(() => {
    say_all(["visit saddle", "add hut", "add lake", "approve", "length steps 990"])
    expect say("changes") == no_changes

    say_all(["length steps 2000", "remove lake", "visit fork", "add bus"])
    expect say("changes") == """
        put up fork/lane to village
          now: Bus Stop 30 min
        take down saddle/scree to shore
          was: Blue Lake 55 min
        replace saddle/steps to top
          was: Eagle Hut 40 min
          now: Eagle Hut 45 min
      OK 3 plates changed since the last approval
      """
  })
}

test "an approval that races an addition never takes in an overfull arm" {
  with_valley(() => {
    say_all(["standard 1", "visit village", "add hut"])
    (verdict, _) =
      simulate(only: [], () => tasks.all(() => send("boss", "approve"), () => say("add lake")))
    approved = say("approved")
    expect not approved.contains("Blue Lake")
    expect approved.contains("Eagle Hut") == (verdict == "OK 3 plates approved")
  })
}

// ## The approved plates, after later edits

const four_plates = """
    fork/lane to village: Old Inn 30 min
    fork/ridge to top: Eagle Hut 1 h 15 min
    top/ridge to fork: Old Inn 1 h 25 min
    village/lane to fork: Eagle Hut 1 h 45 min
  OK 4 approved plates
  """

test "after a split, the changes leave out the plates at its ends that are still right" {
  with_four_plates(() => {
    say_all(["split lane 1000 bridge meadow"])
    listed = """
        put up bridge/lane to village
          now: Old Inn 15 min
        put up bridge/meadow to fork
          now: Eagle Hut 1 h 30 min
      OK 2 plates changed since the last approval
      """
    expect say("changes") == listed
    restart(each(Stop.all))
    expect say("changes") == listed
    expect say("approved") == four_plates
    expect say("approve") == "OK 6 plates approved"
    expect say("changes") == no_changes
  })
}

test "a plate that a split changes is replaced, under the name that its arm has today" {
  with_four_plates(() => {
    say_all(["split lane 333 gate meadow"])
    expect say("changes") == """
        replace fork/meadow to gate
          was: Old Inn 30 min
          now: Old Inn 35 min
        put up gate/lane to village
          now: Old Inn 5 min
        put up gate/meadow to fork
          now: Eagle Hut 1 h 45 min
        replace village/lane to gate
          was: Eagle Hut 1 h 45 min
          now: Eagle Hut 1 h 50 min
      OK 4 plates changed since the last approval
      """
  })
}

test "an arm stays the same arm through a second split" {
  with_four_plates(() => {
    say_all(["split lane 1000 bridge meadow", "split meadow 500 stile field"])
    expect indented_lines(say("changes")).filter(line => not line.starts_with(" ")) == [
      "put up bridge/lane to village",
      "put up bridge/meadow to stile",
      "put up stile/field to fork",
      "put up stile/meadow to bridge",
    ]

    say_all(["visit top", "remove inn"])
    expect say("changes") == """
        put up bridge/meadow to stile
          now: Eagle Hut 1 h 30 min
        take down fork/field to stile
          was: Old Inn 30 min
        put up stile/field to fork
          now: Eagle Hut 1 h 25 min
        take down top/ridge to fork
          was: Old Inn 1 h 25 min
      OK 4 plates changed since the last approval
      """
  })
}

test "a deleted part's plate comes down under its approved name, unless that path is entered again" {
  with_four_plates(() => {
    say_all(["split lane 1000 bridge meadow", "delete path lane", "delete path meadow"])
    expect say("changes") == """
        take down fork/lane to village
          was: Old Inn 30 min
        take down fork/ridge to top
          was: Eagle Hut 1 h 15 min
        take down top/ridge to fork
          was: Old Inn 1 h 25 min
        take down village/lane to fork
          was: Eagle Hut 1 h 45 min
      OK 4 plates changed since the last approval
      """

    say_all([each("path lane village fork 2000", "path lane fork village 2000")])
    expect say("changes") == no_changes
    expect say("close forest") == "OK closing forest would change 0 plates; confirm or cancel"
  })
}

test "a plate stays on a part that's left, even if its approved path is entered again" {
  with_four_plates(() => {
    say_all(["split lane 1000 bridge meadow", "delete path lane", "path lane village fork 2000"])
    expect say("changes") == """
        put up fork/lane to village
          now: Old Inn 30 min
        take down fork/meadow to bridge
          was: Old Inn 30 min
      OK 2 plates changed since the last approval
      """
    say_all(["delete path meadow"])
    expect say("changes") == no_changes
  })
}

test "if a split gives an arm a deleted arm's name, that one's plate comes down first" {
  with_four_plates(() => {
    say_all(["delete path ridge", "delete path forest", "delete place hut", "delete junction top"])
    say_all(["split lane 1000 top ridge", "visit fork", "add inn", "length ridge 2000"])
    expect say("changes").starts_with("""
        take down fork/ridge to top
          was: Eagle Hut 1 h 15 min
        replace fork/ridge to top
          was: Old Inn 30 min
          now: Old Inn 45 min
      """)
  })
}

test "a trial has no note if a split has only renamed an arm" {
  with_hill(() => {
    say_all(["remove hut", "place well fork Well", "add well", "approve"])
    say_all(["split lane 1999 gate step", "delete place well", "place well gate Well", "add well"])
    expect say("schedule") == "  village/lane to gate: Well 30 min\nOK 1 plate"
    expect say("changes") == no_changes
    expect say("close forest") == "OK closing forest would change 0 plates; confirm or cancel"
  })
}

fn four_plates_with_warnings(arms: [Str]) -> Text {
  warnings = arms.map(arm => "  leads onto a closed path: {arm}\n").join("")
  four_plates.replace("OK ", "{warnings}OK ")
}

const ridge_arms: [Str] = ["fork/ridge to top", "top/ridge to fork"]

test "the approved plates warn of a closed path, from its confirmed closure to its reopening" {
  with_four_plates(() => {
    say_all(["close ridge"])
    expect say("approved") == four_plates
    say_all(["confirm"])
    restart(each(Stop.all))
    expect say("approved") == four_plates_with_warnings(ridge_arms)
    say_all(["reopen ridge"])
    expect say("approved") == four_plates_with_warnings(ridge_arms)
    say_all(["confirm"])
    expect say("approved") == four_plates
  })
}

test "an approved plate warns of a closed part of its path, until the next approval" {
  with_four_plates(() => {
    say_all(["split ridge 500 bench crest", "close {each("crest", "ridge")}", "confirm"])
    restart(each(Stop.all))
    expect say("approved") == four_plates_with_warnings(ridge_arms)
    say_all(["approve"])
    expect say("approved").lines().map(line => "{line.cut(':').0}") == [
      "  fork/forest to top",
      "  fork/lane to village",
      "  top/forest to fork",
      "  village/lane to fork",
      "OK 4 approved plates",
    ]
  })
}

test "an approved plate warns of a closed middle part, even once the other parts are deleted" {
  with_four_plates(() => {
    say_all(["split ridge 500 bench crest", "split crest 500 cairn slabs"])
    say_all(["close crest", "confirm", "delete path ridge", "delete path slabs"])
    expect say("approved") == four_plates_with_warnings(ridge_arms)
  })
}

test "an approved plate warns of its path that's entered again, and not of another with that id" {
  with_four_plates(() => {
    say_all(["split ridge 500 bench crest", "delete path ridge", "delete path crest"])
    say_all(["path ridge village top 900", "path crest bench top 900"])
    say_all(["close ridge crest forest", "confirm"])
    expect say("approved") == four_plates

    say_all(["reopen ridge", "confirm", "delete path ridge", "path ridge top fork 900"])
    say_all(["close ridge", "confirm"])
    expect say("approved") == four_plates_with_warnings(ridge_arms)
  })
}

test "a closed path that's a part of one approved path, and also another, is warned of for both" {
  with_four_plates(() => {
    say_all(["delete path ridge", "delete path forest", "delete place hut", "delete junction top"])
    say_all(["split lane 1000 top ridge", "close ridge", "confirm"])
    expect say("approved") == four_plates_with_warnings([
      "fork/lane to village",
      "fork/ridge to top",
      "top/ridge to fork",
      "village/lane to fork",
    ])
  })
}

test "when an approval races a split, the plates are followed from whichever it approved" {
  with_four_plates(() => {
    (verdict, _) = simulate(
      only: [],
      () => tasks.all(() => send("boss", "approve"), () => say("split lane 1000 bridge meadow")),
    )
    is_split_approved = verdict == "OK 6 plates approved"
    expect say("changes").count("put up") == if is_split_approved { 0 } else { 2 }

    say_all(["close meadow", "confirm"])
    warned = indented_lines(say("approved")).filter_map(line => {
      line.strip_prefix("leads onto a closed path: ").map(arm => "{arm}")
    })

    expect warned
      == if is_split_approved {
        ["bridge/meadow to fork", "fork/meadow to bridge"]
      } else {
        ["fork/lane to village", "village/lane to fork"]
      }
  })
}
