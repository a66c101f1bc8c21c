// A reply is any number of indented lines, and then one that begins with OK or ERR.
import tasks
import server/listener

const piece_size = 64 << 10

pub data Reply { is_ok: Bool, summary: Text, lines: List<Text> }

pub fn ok(summary: Str, take lines: List<Text> = []) -> Reply {
  Reply { is_ok: true, summary, lines }
}

pub fn refused(summary: Str, take lines: List<Text> = []) -> Reply {
  Reply { is_ok: false, summary, lines }
}

pub fn Reply.last_line(self) -> Text {
  if @is_ok { "OK {@summary}\n" } else { "ERR {@summary}\n" }
}

// A long reply goes in pieces, so that it isn't held twice and doesn't hold up other clients.
pub fn Reply.send(self, edit connection: listener.Connection) {
  var piece = ""
  for line in @lines {
    piece.add("  {line}\n")
    if piece.size >= piece_size {
      connection.send(piece)
      piece.clear()
      if not tasks.yield_now() { fail listener.EndReason.aborted }
    }
  }

  connection.send(piece + @last_line())
}
