// Parses a line into a request.
import unicode
import ./names
import ./network { Climb, Closure, Place, Split, Status, TrailPath }
import ./refusal { Refusal }
import ./values { Height, Item, JunctionId, Length, Name, PathId, PlaceId, Room }

pub type Request =
  | change(Edit)
  | query(Query)
  | visit(post: JunctionId)
  | change_post(PostEdit)
  | show
  | leave
  | approve
  | try_out(Closure)
  | confirm
  | cancel
  | help
  | quit

pub type Edit =
  | add_junction(id: JunctionId)
  | add_path(id: PathId, path: TrailPath)
  | set_length(path: PathId, length: Length)
  | set_climb(path: PathId, climb: Climb)
  | split(Split)
  | add_place(id: PlaceId, place: Place)
  | rename_place(id: PlaceId, name: Name)
  | set_standard_room(room: Room)
  | delete(Item)

pub type PostEdit =
  | add(place: PlaceId)
  | remove(place: PlaceId)
  | steer(place: PlaceId, paths: List<PathId>)
  | unsteer(place: PlaceId)
  | unsteer_everywhere(place: PlaceId)
  | set_room(path: PathId, room: Room?)

pub type Query =
  | junctions
  | paths
  | places
  | steers
  | route(from: JunctionId, place: PlaceId)
  | schedule
  | check
  | approved
  | changes

pub table Verb | arguments: Str                | purpose: Str {
  junction     | "ID"                          | "enter a junction, which has one post"
  path         | "ID FROM TO METRES [UP DOWN]" | "enter a path between two junctions"
  climb        | "PATH UP DOWN"                | "set a path's ascent and descent, from FROM to TO"
  length       | "PATH METRES"                 | "correct a path's length"
  split        | "PATH METRES JUNCTION NEW"    | "end a path at a new junction, and enter the rest as NEW"
  place        | "ID JUNCTION NAME"            | "enter a place of interest at a junction"
  rename       | "PLACE NAME"                  | "change a place's name"
  delete       | "junction|path|place ID"      | "take something out of the network"
  junctions    | ""                            | "list the junctions"
  paths        | ""                            | "list the paths, with the time in each direction"
  places       | ""                            | "list the places"
  steers       | ""                            | "list the steers, and say which are set aside"
  route        | "JUNCTION PLACE"              | "show the way to a place, as it would be signed"
  visit        | "JUNCTION"                    | "go to a post, to edit it"
  add          | "PLACE"                       | "at a post: sign a place from here on"
  remove       | "PLACE"                       | "at a post: take back a name that was added here"
  steer        | "PLACE PATH..."               | "at a post: send a place along these paths, in order"
  unsteer      | "PLACE [all]"                 | "at a post: remove a place's steer here, or everywhere"
  room         | "PATH COUNT|standard"         | "at a post: set how many destinations fit on one arm"
  show         | ""                            | "at a post: show its arms"
  leave        | ""                            | "at a post: stop editing it"
  standard     | "COUNT"                       | "set how many fit on every other arm"
  schedule     | ""                            | "list the wording of every plate"
  check        | ""                            | "report overfull arms, cut-off names and set-aside steers"
  changes      | ""                            | "list the plates that differ from the approved ones"
  approve      | ""                            | "approve the schedule, unless an arm is overfull"
  approved     | ""                            | "list the plates as they were last approved"
  close        | "PATH..."                     | "try a closure, and list the plates that it would change"
  reopen       | "PATH..."                     | "try a reopening in the same way"
  confirm      | ""                            | "carry out the trial"
  cancel       | ""                            | "drop the trial"
  help         | ""                            | "list the commands"
  quit         | ""                            | "close the connection"
}

fn Verb.form(self) -> Text { "{@name} {@arguments}".trim_end() }

pub fn help() -> List<Text> {
  Verb.all.map(verb => "{verb.form().pad_end(36)}{verb.purpose}")
}

pub fn verb_of(line: [u8]) -> Verb? { Verb.from_name(try line.words().first()?.utf8()) }

pub fn parse(line: [u8]) -> Request {
  text = line.utf8() else fail Refusal.bad_value("a command is UTF-8 text")
  words = text.words().list()
  verb = verb_of(line) else fail Refusal.unknown_command
  match (verb, words[1..]) {
    (:junction, [id]) => :change(:add_junction(junction_id(id)))
    (:path, [id, from, to, length]) =>
      :change(:add_path(path_id(id), parse_path(from, to, length, Climb { up: 0, down: 0 })))
    (:path, [id, from, to, length, up, down]) =>
      :change(:add_path(path_id(id), parse_path(from, to, length, parse_climb(up, down))))
    (:climb, [path, up, down]) => :change(:set_climb(path_id(path), parse_climb(up, down)))
    (:length, [path, length]) => :change(:set_length(path_id(path), parse_length(length)))
    (:split, [path, metres, junction, new_path]) => :change(:split(Split {
      path: path_id(path),
      metres: parse_length(metres),
      junction: junction_id(junction),
      new_path: path_id(new_path),
    }))
    (:place, [id, junction, _, ..]) => {
      place = Place { name: parse_name(words[3..]), junction: junction_id(junction) }
      :change(:add_place(place_id(id), place))
    }
    (:rename, [id, _, ..]) => :change(:rename_place(place_id(id), parse_name(words[2..])))
    (:delete, ["junction", id]) => :change(:delete(:junction(junction_id(id))))
    (:delete, ["path", id]) => :change(:delete(:path(path_id(id))))
    (:delete, ["place", id]) => :change(:delete(:place(place_id(id))))
    (:junctions, []) => :query(:junctions)
    (:paths, []) => :query(:paths)
    (:places, []) => :query(:places)
    (:steers, []) => :query(:steers)
    (:route, [from, place]) => :query(:route(junction_id(from), place_id(place)))
    (:visit, [post]) => :visit(junction_id(post))
    (:add, [place]) => :change_post(:add(place_id(place)))
    (:remove, [place]) => :change_post(:remove(place_id(place)))
    (:steer, [place, _, ..]) =>
      :change_post(:steer(place_id(place), words[2..].map(path => path_id(path))))
    (:unsteer, [place]) => :change_post(:unsteer(place_id(place)))
    (:unsteer, [place, "all"]) => :change_post(:unsteer_everywhere(place_id(place)))
    (:room, [path, "standard"]) => :change_post(:set_room(path_id(path), none))
    (:room, [path, count]) => :change_post(:set_room(path_id(path), parse_room(count)))
    (:show, []) => :show
    (:leave, []) => :leave
    (:standard, [count]) => :change(:set_standard_room(parse_room(count)))
    (:schedule, []) => :query(:schedule)
    (:check, []) => :query(:check)
    (:changes, []) => :query(:changes)
    (:approve, []) => :approve
    (:approved, []) => :query(:approved)
    (:close, [_, ..]) => :try_out(parse_closure(words[1..], :closed))
    (:reopen, [_, ..]) => :try_out(parse_closure(words[1..], :open))
    (:confirm, []) => :confirm
    (:cancel, []) => :cancel
    (:help, []) => :help
    (:quit, []) => :quit
    else => fail Refusal.usage(verb.form())
  }
}

fn junction_id(word: Str) -> JunctionId { JunctionId.of(word) else fail bad_id() }
fn path_id(word: Str) -> PathId { PathId.of(word) else fail bad_id() }
fn place_id(word: Str) -> PlaceId { PlaceId.of(word) else fail bad_id() }

fn bad_id() -> Refusal {
  :bad_value("an id is 1 to {values.max_id_size} of a-z, 0-9 and -")
}

fn parse_name(words: [Str]) -> Name {
  // The line was only split at ASCII spaces, and a pasted name may have other kinds.
  typed = unicode.words(words.join(" ")).join(" ")
  if Name.of(typed) is some(name) and not names.reading(name).is_empty() { return name }
  fail Refusal.bad_value("a name is 1 to {values.max_name_size} bytes of printable text, without |")
}

fn parse_path(from: Str, to: Str, length: Str, climb: Climb) -> TrailPath {
  if from == to { fail Refusal.same_ends }
  TrailPath { from: junction_id(from), to: junction_id(to), length: parse_length(length), climb }
}

fn parse_closure(words: [Str], status: Status) -> Closure {
  var paths = List<PathId>()
  for word in words { paths.push_unique(path_id(word)) }
  Closure { paths, status }
}

fn parse_climb(up: Str, down: Str) -> Climb {
  Climb { up: parse_height(up), down: parse_height(down) }
}

fn parse_length(word: Str) -> Length {
  parse_number(word, "a length in metres", 1, values.max_length)
}

fn parse_height(word: Str) -> Height {
  parse_number(word, "a climb in metres", 0, values.max_height)
}

fn parse_room(word: Str) -> Room { parse_number(word, "an arm's room", 1, values.max_room) }

fn parse_number(word: Str, what: Str, low: Int, high: Int) -> Int {
  claim if succeeds { low <= result <= high }

  if word.parse_digits(10) is some(number) and low <= number <= high { return number }
  fail Refusal.bad_value("{what} is a whole number from {low} to {high}")
}
