// A reply is any number of indented lines, and then one that begins with OK or ERR.

pub data Reply { is_ok: Bool, summary: Text, lines: List<Text> }

pub fn ok(summary: Str, take lines: List<Text> = []) -> Reply {
  Reply { is_ok: true, summary, lines }
}

pub fn refused(summary: Str, take lines: List<Text> = []) -> Reply {
  Reply { is_ok: false, summary, lines }
}

pub fn Reply.encode(self) -> Text {
  var text = ""
  for line in @lines { text.add("  {line}\n") }
  text.add(if @is_ok { "OK {@summary}\n" } else { "ERR {@summary}\n" })
  text
}
