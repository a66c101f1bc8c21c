// What a connection does with good, bad and unknown lines.
import server/scenarios { checkpoint, close, send_sigterm, wait, write_bytes }
import ../protocol { Verb }
import ./console { read_back, say, say_all, send, with_server }
import ./networks { with_four_plates, with_hill }
import ./replies { bad_id, no_trial, not_utf8, not_visiting, unknown_command }

with scenarios

test "a bad first line closes the connection, and the lines after it aren't run" {
  with_server(() => {
    reply = write_bytes("stranger", "HELO\njunction a\n", 1s)
    expect reply.bytes() == "{unknown_command}\n" and reply.is_closed()
    expect say("junctions") == "OK 0 junctions"
  })
}

test "later typing mistakes are explained, and blank lines are ignored" {
  with_server(() => {
    expect say("\n help \r").contains("  junction ID ")
    expect say("juncton a") == unknown_command
    expect say("junction") == "ERR usage: junction ID"
    expect say("junction A") == bad_id
    expect write_bytes("cartographer", [0xff, '\n'], 1s).bytes() == "{not_utf8}\n"

    goodbye = write_bytes("cartographer", "quit\n", 1s)
    expect goodbye.bytes() == "OK goodbye\n" and goodbye.is_closed()
  })
}

test "a line that's too long is refused" {
  with_server(() => { expect say("x".repeat(5_000)) == "ERR the line is too long" })
}

test "a last line that has no line ending isn't run" {
  with_four_plates(() => {
    _ = write_bytes("other", "junction last", 1s)
    close("other")
    wait(1s)
    expect say("junctions").ends_with("OK 3 junctions")
  })
}

test "a shutdown doesn't wait for an idle client" {
  with_server(() => {
    expect say("junction a") == "OK junction a"
    since = checkpoint()
    send_sigterm()
    expect since.exit_codes() == [0]
    expect checkpoint().at - since.at < 1000
  })
}

// ## Unknown commands

test "after a misspelled visit, no name is added at the post before" {
  with_hill(() => {
    say_all(["remove hut"])
    expect say("vist fork") == "  left post village\n{unknown_command}"
    expect say("add hut") == not_visiting
    expect say("schedule") == "OK 0 plates"
    say_all(["visit fork"])
    expect say("add hut") == "OK Eagle Hut is 1 h 15 min from fork, signed at 1 post"
  })
}

test "after a misspelled closure, the trial before can't be confirmed" {
  with_hill(() => {
    say_all(["close lane"])
    expect say("clos ridge") == "  left post village\n  canceled the trial\n{unknown_command}"
    expect say("clos ridge") == unknown_command
    expect say("confirm") == no_trial
    expect not say("paths").contains("closed")
  })
}

test "a first word that's in capitals, or isn't UTF-8, ends the visit or the trial" {
  with_hill(() => {
    say_all(["leave", "close ridge"])
    expect say("Confirm") == "  canceled the trial\n{unknown_command}"
    say_all(["visit fork"])
    expect write_bytes("cartographer", [0xff, 0xfe, '\n'], 1s).bytes()
      == "  left post fork\n{not_utf8}\n"
  })
}

// Words that come close to a command, as a slip or a paste can leave them.
fn misspellings(command: Str) -> List<List<u8>> {
  [
    concat([command[1..]]),
    concat([command, "x"]),
    concat([command.upper_ascii()]),
    concat([command[..1].upper_ascii(), command[1..]]),
    concat(["\u{feff}", command]),
    concat([command, "\u{a0}fork"]),
    concat([command, [0xff]]),
  ]
}

test "any misspelling of any command ends the visit and the trial, and says which there were" {
  is_visiting = each(true, false)
  trial = each("", "close ridge", "reopen forest")
  is_stale = each(true, false)
  with_hill(() => {
    say_all(["close forest", "confirm", "leave"])
    before = read_back()
    for word in Verb.all.flat_map(verb => misspellings(verb.name)) {
      var ended = ""
      if is_visiting {
        say_all(["visit fork"])
        ended.add("  left post fork\n")
      }

      if not trial.is_empty() {
        say_all([trial])
        ended.add("  canceled the trial\n")
      }

      if is_stale { say_all(["standard 4"]) }
      refusal = if word.utf8() is none { not_utf8 } else { unknown_command }
      expect write_bytes("cartographer", concat([" ", word, " ridge\n"]), 1s).bytes()
        == "{ended}{refusal}\n"
      for line in ["add hut", "remove hut", "room ridge 1", "steer hut ridge", "unsteer hut all"] {
        expect say(line) == not_visiting
      }

      expect say("confirm") == no_trial
    }

    expect read_back() == before
  })
}

test "a blank line, a refused command or another client's typo ends nothing" {
  with_hill(() => {
    say_all(["close ridge"])
    expect say("\n \t\r\nadd nobody") == "ERR there is no place nobody"
    expect say("path x") == "ERR usage: path ID FROM TO METRES [UP DOWN]"
    expect write_bytes("cartographer", concat(["add ", [0xff, '\n']]), 1s).bytes() == "{not_utf8}\n"
    expect send("other", "help").ends_with("OK help")
    expect send("other", "clos lane") == unknown_command
    expect say("show").ends_with("OK at post village")
    expect say("confirm") == "OK confirmed closing ridge"
  })
}
