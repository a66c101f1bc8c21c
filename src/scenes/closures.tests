// Trying and confirming closures and reopenings.
import tasks
import server/scenarios { set_disk_fault, wait }
import ./console { Stop, restart, say, say_all, send }
import ./networks { with_hill, with_valley }
import ./replies {
  no_changes, no_trial, not_saved, one_overfull_arm, stale_trial, still_closed, unapproved_note,
}

with scenarios

test "a trial lists the plates to change, and only its confirmation changes them" {
  with_valley(() => {
    say_all(["visit village", "add hut", "add lake", "approve"])
    listed = """
        replace fork/meadow to shore
          was: Blue Lake 30 min
          now: Blue Lake 30 min | Eagle Hut 2 h 25 min
        take down fork/ridge to saddle
          was: Eagle Hut 1 h 55 min
        put up shore/scree to saddle
          now: Eagle Hut 1 h 55 min
        replace village/lane to fork
          was: Blue Lake 1 h | Eagle Hut 2 h 25 min
          now: Blue Lake 1 h | Eagle Hut 2 h 55 min
      OK
      """
    expect say("close ridge") == "{listed} closing ridge would change 4 plates; confirm or cancel"
    expect say("changes") == no_changes
    expect send("other", "confirm") == no_trial

    expect say("confirm") == "OK confirmed closing ridge"
    expect say("changes") == "{listed} 4 plates changed since the last approval"
    expect say("paths").contains("51 min back; closed\n  scree:")
    expect say("reopen ridge").contains(unapproved_note)
  })
}

test "a closure that overfills an arm can be confirmed, but not approved" {
  with_valley(() => {
    say_all(["standard 1", "visit fork", "add hut", "add lake"])
    expect say("close ridge").contains("  fork/meadow to shore, 2 of 1, overfull: Blue Lake")
    say_all(["confirm"])
    expect say("approve").ends_with(one_overfull_arm)
  })
}

test "a name that's cut off is reported, and returns when the paths reopen" {
  with_valley(() => {
    say_all(["visit village", "add hut"])
    signed = say("schedule")
    warning = "  cut off: no open route from village to Eagle Hut"
    expect say("close ridge scree ridge")
      .contains("{warning}\n{unapproved_note}\nOK closing ridge, scree would change 3")
    say_all(["confirm"])
    expect say("approve") == "{warning}\nOK 0 plates approved"
    say_all(["reopen scree ridge", "confirm"])
    expect say("schedule") == signed
  })
}

test "a trial warns of unapproved wording even if the last approval had no plates" {
  with_valley(() => {
    say_all(["visit village", "add hut", "approve", "close lane", "confirm"])
    expect say("approve").ends_with("OK 0 plates approved")
    say_all(["reopen lane", "confirm"])
    expect say("changes").ends_with("OK 3 plates changed since the last approval")
    expect say("close ridge").contains(unapproved_note)
  })
}

test "a trial can't be confirmed once anyone has edited the network" {
  with_valley(() => {
    _ = send("other", "visit village")
    for line in ["add hut", "climb scree 900 0", "room lane 1", "delete path ridge"] {
      say_all(["close ridge"])
      _ = send("other", line)
      expect say("confirm") == stale_trial
      expect not say("paths").contains("closed")
    }
  })
}

test "a trial can still be confirmed after an approval, a refused edit or a failed save" {
  with_valley(() => {
    say_all(["visit village", "add hut", "close ridge"])
    expect send("other", "approve") == "OK 3 plates approved"
    expect send("other", "junction top") == "ERR there is already a junction top"
    expect send("other", "close scree").ends_with("confirm or cancel")
    set_disk_fault(:full)
    expect say("confirm") == not_saved
    set_disk_fault(:ok)
    wait(1m)
    expect say("confirm") == "OK confirmed closing ridge"
    expect say("paths").count("closed") == 1
  })
}

test "a trial ends when it's canceled or confirmed, or another is attempted" {
  with_valley(() => {
    expect say("reopen lane") == "ERR path lane is already open"
    for line in ["cancel", "close lane nowhere", "close Lane", "reopen lane", "confirm"] {
      say_all(["close ridge"])
      _ = say(line)
      expect say("confirm") == no_trial
      expect say("cancel") == no_trial
    }

    expect say("paths").count("closed") == 1
  })
}

test "when two clients confirm different closures at once, one has to try again" {
  with_valley(() => {
    paths = ["ridge", "scree"]
    for path in paths { _ = send(path, "close {path}") }
    replies = simulate(only: [], () => tasks.map(paths, path => send(path, "confirm")))
    expect replies.count(reply => reply.starts_with("OK confirmed")) == 1
    expect replies.count(reply => reply == stale_trial) == 1
    expect say("paths").count("closed") == 1
  })
}

test "a closed path can be corrected but not deleted, even after a restart" {
  with_hill(() => {
    say_all(["close ridge", "confirm"])
    expect say("delete path ridge") == still_closed("ridge")
    expect say("schedule") == """
        fork/forest to top: Eagle Hut 1 h 50 min
        village/lane to fork: Eagle Hut 2 h 20 min
      OK 2 plates
      """

    restart(each(Stop.all))
    expect say("delete path ridge") == still_closed("ridge")
    expect say("length ridge 2000")
      == "OK path ridge: fork to top, 2000 m, up 300, down 0; 1 h 15 min out, 51 min back; closed"
    expect say("climb ridge 0 0").ends_with("up 0, down 0; 30 min out, 30 min back; closed")
  })
}

test "a path can't be deleted until its reopening is confirmed" {
  with_hill(() => {
    say_all(["close ridge", "confirm", "reopen ridge"])
    expect say("delete path ridge") == still_closed("ridge")
    expect say("confirm") == "OK confirmed reopening ridge"
    expect say("delete path ridge") == "OK deleted path ridge"
  })
}

test "a path can be deleted while its closure is only being tried" {
  with_hill(() => {
    say_all(["close ridge"])
    expect say("delete path ridge") == "OK deleted path ridge"
    expect say("confirm") == stale_trial
  })
}

test "when a deletion races a closure of the same path, only one succeeds" {
  with_hill(() => {
    say_all(["close ridge"])
    replies = simulate(
      only: [],
      () => tasks.all(() => say("confirm"), () => send("other", "delete path ridge")),
    )
    if say("paths").contains("ridge") {
      expect replies == ("OK confirmed closing ridge", still_closed("ridge"))
    } else {
      expect replies == (stale_trial, "OK deleted path ridge")
    }
  })
}
