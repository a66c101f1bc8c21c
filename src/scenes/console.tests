// Runs the real main on a simulated network, disk and clock, and talks to it as a client would.
import server/scenarios { close, kill, power_loss, send_sigterm, start, write_bytes }
import ../main
import ./model

pub fn with_server(scenario: fn()) {
  scenarios.run(main.main, settings: ["--port", "8090"], scenario)
}

// Sends a line on the named connection, which stays open. The reply is empty if there wasn't one.
pub fn send(connection: Str, line: Str) -> Text {
  write_bytes(connection, "{line}\n", 10s).bytes().utf8_lossy().trim_end()
}

pub fn say(line: Str) -> Text { send("cartographer", line) }

pub fn say_all(lines: [Str]) {
  for line in lines {
    expect say(line).lines().last() is some(last) and last.starts_with("OK ")
  }
}

pub fn indented_lines(reply: Str) -> List<Text> {
  reply.lines().filter_map(line => line.strip_prefix("  ").map(rest => "{rest}"))
}

// Reads all that the server holds, from a new connection.
pub fn read_back() -> List<Text> {
  visits = indented_lines(send("reader", "junctions")).map(post => "visit {post}")
  lines = (model.queries + visits).flat_map(query => {
    reply = send("reader", query)
    expect reply.lines().last()?.starts_with("OK ") == true or query == "check"
    [query] + indented_lines(reply)
  })

  close("reader")
  lines
}

pub type Stop = kill | power_loss | sigterm

pub fn restart(stop: Stop) {
  match stop {
    :kill => kill()
    :power_loss => power_loss()
    :sigterm => send_sigterm()
  }

  close("cartographer")
  start([])
}
