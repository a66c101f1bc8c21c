// What survives a stop, a crash or a bad disk.
import tasks
import server/scenarios { power_loss, set_disk_fault, start }
import ./comparing { expect_listings, is_trial, say_to_both }
import ./console { Stop, read_back, restart, say, say_all, send, with_server }
import ./model { Model }
import ./networks { with_valley }
import ./replies { not_saved }

with scenarios

test "a junction survives a power failure" {
  with_server(() => {
    expect say("junction a") == "OK junction a"
    power_loss()
    start([])
    expect send("later", "junctions") == "  a\nOK 1 junction"
  })
}

test "an edit that can't be saved is refused, and nobody sees it" {
  with_server(() => {
    set_disk_fault(:full)
    expect say("junction a") == not_saved
    expect say("junctions") == "OK 0 junctions"
  })
}

test "when two clients enter the same junction at once, only one succeeds" {
  with_server(() => {
    replies = simulate(only: [], () => tasks.map_index(2, i => send("client-{i}", "junction a")))
    expect replies.sorted() == ["ERR there is already a junction a", "OK junction a"]
  })
}

// These run many times, with a crash, a power loss or a bad disk at each write and sync in turn.
test "whatever fails, a closure is saved whole or not at all, and a confirmed one is kept" {
  with_valley(() => {
    say_all(["close ridge scree"])
    reply = simulate(() => say("confirm"))
    listing = send("later", "paths")
    expect listing.ends_with("OK 5 paths")
    expect listing.count("closed") == 2
      or (listing.count("closed") == 0 and not reply.starts_with("OK"))
  })
}

test "whatever fails, an approval is saved whole or not at all, and a confirmed one is kept" {
  with_valley(() => {
    say_all(["visit saddle", "add hut", "approve", "visit village", "add hut"])
    reply = simulate(() => say("approve"))
    listing = send("later", "approved")
    expect listing.ends_with("OK 3 approved plates")
      or (listing.ends_with("OK 1 approved plate") and not reply.starts_with("OK"))
  })
}

// ## Every kind of edit, when something fails

// The junction "spare" has no paths left, and still has a name that was added there.
const saved_network: List<Text> = [
  "junction village",
  "junction fork",
  "junction top",
  "junction spare",
  "path lane village fork 2000 0 0",
  "path ridge fork top 2000 300 0",
  "path forest fork top 4000 300 0",
  "path spur spare top 100 0 0",
  "path gully fork top 500 0 0",
  "place hut top Eagle Hut",
  "place bus village Bus Stop",
  "close gully",
  "visit spare",
  "add hut",
  "delete path spur",
  "visit fork",
  "add hut",
  "approve",
  "visit village",
  "add hut",
  "steer hut lane forest",
  "visit top",
  "steer bus forest",
  "room forest 6",
  "visit fork",
  "room ridge 2",
]

const saved_edits: List<Text> = [
  "junction shore",
  "path track village top 900 0 0",
  "length lane 3000",
  "climb ridge 900 20",
  "split forest 1333 glade pines",
  "split ridge 500 bench crest",
  "place well fork Old Well",
  "rename hut Ruin",
  "delete junction spare",
  "delete path ridge",
  "delete place hut",
  "add bus",
  "remove hut",
  "steer hut ridge",
  "unsteer hut",
  "unsteer hut all",
  "room lane 1",
  "room ridge 7",
  "room ridge standard",
  "standard 9",
  "close ridge lane",
  "reopen gully",
  "approve",
]

// These show what no listing does: which names are taken, what a deletion has forgotten, and which
// approved path a new one was split from.
const probes: List<Text> = [
  "place first top eagle hut",
  "place second top OLD WELL",
  "rename bus ruin",
  "junction spare",
  "path ridge fork top 10 0 0",
  "place hut top Tarn",
  "close crest",
]

// Hands `scenario` the line that makes the edit, and the model before and after it. That returns
// the model that the server should then agree with.
fn with_edit(line: Str, scenario: fn(Str, Model, Model) -> Model) {
  with_server(() => {
    var before = Model {}
    for earlier in saved_network {
      expect before.run(earlier)
      say_all(if is_trial(earlier) { [earlier, "confirm"] } else { [earlier] })
    }

    var after = copy before
    expect after.run(line) and after.everything() != before.everything()
    if is_trial(line) { say_all([line]) }
    var expected = scenario(if is_trial(line) { "confirm" } else { line }, before, after)
    expect_listings(expected)
    for probe in probes { say_to_both(edit expected, probe) }
    expect_listings(expected)
  })
}

test "each kind of edit is read back after the server stops" {
  stop = each(Stop.all)
  with_edit(each(saved_edits), (line, _, after) => {
    say_all([line])
    restart(stop)
    after
  })
}

test "each kind of edit leaves no trace if it can't be saved" {
  with_edit(each(saved_edits), (line, before, _) => {
    set_disk_fault(:full)
    expect say(line) == not_saved
    expect read_back() == before.everything()
    set_disk_fault(:ok)
    restart(:kill)
    before
  })
}

test "whatever fails, each kind of edit is saved whole or not at all, as its reply said" {
  with_edit(each(saved_edits), (line, before, after) => {
    reply = simulate(() => say(line))
    restart(:power_loss)
    if reply.lines().last()?.starts_with("OK ") == true { return after }
    if reply == not_saved { return before }
    if read_back() == after.everything() { after } else { before }
  })
}
