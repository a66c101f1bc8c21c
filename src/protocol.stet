// Parses a line into a request.
import ./refusal { Refusal }
import ./values { Id }

pub type Request = change(Edit) | query(Query) | help | quit

pub type Edit = add_junction(id: Id)

pub type Query = junctions

table Verb  | arguments: Str | purpose: Str {
  junction  | "ID"           | "enter a junction, which has one post"
  junctions | ""             | "list the junctions"
  help      | ""             | "list the commands"
  quit      | ""             | "close the connection"
}

fn Verb.form(self) -> Text { "{@name} {@arguments}".trim_end() }

pub fn help() -> List<Text> {
  Verb.all.map(verb => "{verb.form().pad_end(36)}{verb.purpose}")
}

pub fn parse(line: [u8]) -> Request {
  text = line.utf8() else fail Refusal.bad_value("a command is UTF-8 text")
  words = text.words().list()
  verb = Verb.from_name(words.first() else "") else fail Refusal.unknown_command
  match (verb, words[1..]) {
    (:junction, [id]) => :change(:add_junction(parse_id(id)))
    (:junctions, []) => :query(:junctions)
    (:help, []) => :help
    (:quit, []) => :quit
    else => fail Refusal.usage(verb.form())
  }
}

fn parse_id(word: Str) -> Id {
  Id.of(word) else fail Refusal.bad_value("an id is 1 to {values.max_id_size} of a-z, 0-9 and -")
}
