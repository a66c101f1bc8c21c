// These tests run the real main on a simulated network, disk and clock.
import tasks
import server/scenarios { checkpoint, power_loss, send_sigterm, set_disk_fault, start, write_bytes }

with scenarios

fn with_server(scenario: fn()) { scenarios.run(main, settings: ["--port", "8090"], scenario) }

// Sends a line on the named connection, which stays open. The reply is empty if there wasn't one.
fn send(connection: Str, line: Str) -> Text {
  write_bytes(connection, "{line}\n", 10s).bytes().utf8_lossy().trim_end()
}

fn say(line: Str) -> Text { send("cartographer", line) }

// ## The connection

test "a bad first line closes the connection, and the lines after it aren't run" {
  with_server(() => {
    reply = write_bytes("stranger", "HELO\njunction a\n", 1s)
    expect reply.bytes() == "ERR unknown command; try help\n" and reply.is_closed()
    expect say("junctions") == "OK 0 junctions"
  })
}

test "later typing mistakes are explained, and blank lines are ignored" {
  with_server(() => {
    expect say("\n help \r").contains("  junction ID ")
    expect say("juncton a") == "ERR unknown command; try help"
    expect say("junction") == "ERR usage: junction ID"
    expect say("junction A") == "ERR an id is 1 to 32 of a-z, 0-9 and -"
    expect write_bytes("cartographer", [0xff, '\n'], 1s).bytes() == "ERR a command is UTF-8 text\n"

    goodbye = write_bytes("cartographer", "quit\n", 1s)
    expect goodbye.bytes() == "OK goodbye\n" and goodbye.is_closed()
  })
}

test "a line that's too long is refused" {
  with_server(() => { expect say("x".repeat(5_000)) == "ERR the line is too long" })
}

test "a shutdown doesn't wait for an idle client" {
  with_server(() => {
    expect say("junction a") == "OK junction a"
    since = checkpoint()
    send_sigterm()
    expect since.exit_codes() == [0]
    expect checkpoint().at - since.at < 1000
  })
}

// ## Saving

test "a junction survives a power failure" {
  with_server(() => {
    expect say("junction a") == "OK junction a"
    power_loss()
    start([])
    expect send("later", "junctions") == "  a\nOK 1 junction"
  })
}

test "an edit that can't be saved is refused, and nobody sees it" {
  with_server(() => {
    set_disk_fault(:full)
    expect say("junction a") == "ERR not saved; try again later"
    expect say("junctions") == "OK 0 junctions"
  })
}

test "when two clients enter the same junction at once, only one succeeds" {
  with_server(() => {
    replies = simulate(only: [], () => tasks.map_index(2, i => send("client-{i}", "junction a")))
    expect replies.sorted() == ["ERR there is already a junction a", "OK junction a"]
  })
}
