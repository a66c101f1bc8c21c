// A slow, plain version of the console, which shares no code with the server. It's given the same
// lines, and says which are accepted and what the listings should be.

pub data Trail { from: Text, to: Text, metres: Int, up: Int, down: Int, is_open: Bool = true }
pub data Site { name: Text, junction: Text }

// A post, a trail and the junction at its other end.
pub type Arm = (Text, Text, Text)

// The minutes and the names on each arm, in order.
pub type Plates = Map<Arm, List<(Int, Text)>>

pub data Model {
  junctions: Set<Text> = Set(),
  trails: Map<Text, Trail> = Map(),
  places: Map<Text, Site> = Map(),
  added: Set<(Text, Text)> = Set(),  // Each is a place and a post.
  standard: Int = 4,
  approved: Plates = Map(),
  visiting: Text = "",
}

// ## Routes

data Way { seconds: Int, first_trail: Text, toward: Text }

fn Trail.other_end(self, junction: Str) -> Text? {
  if junction == @from { @to } else if junction == @to { @from } else { none }
}

fn Trail.seconds_from(self, junction: Str) -> Int {
  (up, down) = if junction == @from { (@up, @down) } else { (@down, @up) }

  // These count 12,000ths of an hour.
  (level, vertical) = (@metres * 3, up * 40 + down * 24)
  doubled = if level > vertical { 2 * level + vertical } else { 2 * vertical + level }
  (doubled * 3_600).ceil_div(24_000)
}

// Tries every walk that doesn't pass a junction twice.
fn Model.best_way(self, from: Text, goal: Text, passed: List<Text> = []) -> Way? {
  if from == goal { return none }
  var ways = List<Way>()
  for id, trail in @trails {
    toward = trail.other_end(from) else continue
    if not trail.is_open or passed.has(toward) { continue }
    rest = if toward == goal {
      0
    } else {
      @best_way(toward, goal, passed + [from])?.seconds else continue
    }

    ways.push(Way { seconds: trail.seconds_from(from) + rest, first_trail: id, toward })
  }

  ways.min_by(way => (way.seconds, way.first_trail[..]))
}

fn Model.plates(self) -> Plates {
  var plates: Plates = Map()
  for (place, start) in @added {
    site = @places[place]
    var post = copy start
    while @best_way(post, site.junction) is some(way) {
      edit lines = plates.get_or_insert((post, way.first_trail, way.toward), [])
      lines.push_unique((way.seconds.ceil_div(60).round_up(5), site.name))
      lines.sort()
      post = way.toward
    }
  }

  plates
}

fn Model.overfull(self, plates: Plates) -> List<Arm> {
  plates.keys().sorted().filter(arm => plates[arm].size > @standard)
}

// ## Commands

fn number(word: Str) -> Int { word.to_int() else panic("the tests send whole numbers") }

// Returns whether the line is accepted. A closure is confirmed at once.
pub fn Model.run(edit self, line: Str) -> Bool {
  words = line.words().map(word => "{word}")
  match words {
    ["junction", id] => return @junctions.add(id)
    ["path", id, from, to, metres, up, down] => {
      if @trails.has(id) or from == to or not @junctions.has(from) or not @junctions.has(to) {
        return false
      }

      @trails[id] = Trail { from, to, metres: number(metres), up: number(up), down: number(down) }
    }
    ["place", id, junction, ..] => {
      name = words[3..].join(" ")
      if @places.has(id) or not @junctions.has(junction) or @is_taken(name) { return false }
      @places[id] = Site { name, junction }
    }
    ["standard", count] => @standard = number(count)
    ["visit", post] => {
      @visiting = post
      return @junctions.has(post)
    }
    ["add", place] => {
      site = @places.get(place) else return false
      return @best_way(@visiting, site.junction) is not none and @added.add((place, @visiting))
    }
    ["remove", place] => return @added.swap_remove((place, @visiting))
    ["approve"] => {
      plates = @plates()
      if not @overfull(plates).is_empty() { return false }
      @approved = plates
    }
    ["close" | "reopen", id] => {
      edit trail = @trails.get(id) else return false
      if trail.is_open != (words[0] == "close") { return false }
      trail.is_open = not trail.is_open
    }
    else => panic("the model has no such command")
  }

  true
}

fn Model.is_taken(self, name: Str) -> Bool {
  @places.any((_, site) => site.name.equals_no_case_ascii(name))
}

// ## Listings

// The indented lines of the reply to a command that only reads.
pub fn Model.listing(self, query: Str) -> List<Text> {
  match query {
    "junctions" => @junctions.keys().sorted()
    "paths" => @trails.keys().sorted().map(id => "{id}: {@trails[id].text()}")
    "places" =>
      @places.keys().sorted().map(id => "{id}: {@places[id].name}, at {@places[id].junction}")
    "schedule" => plate_lines(@plates())
    "approved" => plate_lines(@approved)
    "changes" => change_lines(@approved, @plates())
    "check" => @problem_lines()
    else => panic("the model has no such listing")
  }
}

// What a trial lists, if it would turn this model into `after`, and how many plates it changes.
pub fn Model.trial(self, after: Model) -> (List<Text>, Int) {
  (was, now) = (@plates(), after.plates())
  var lines = change_lines(was, now) + after.problem_lines()
  if not @approved.is_empty() and @approved != was {
    lines.push("note: this compares with wording that isn't approved yet; see changes")
  }

  (lines, changed_arms(was, now).size)
}

fn Model.problem_lines(self) -> List<Text> {
  plates = @plates()
  var lines = @overfull(plates).map(arm => {
    "{arm_text(arm)}, {plates[arm].size} of {@standard}, overfull: {wording(plates[arm])}"
  })

  for (place, post) in @added.keys().sorted() {
    site = @places[place]
    if @best_way(post, site.junction) is none {
      lines.push("cut off: no open route from {post} to {site.name}")
    }
  }

  lines
}

fn plate_lines(plates: Plates) -> List<Text> {
  plates.keys().sorted().map(arm => "{arm_text(arm)}: {wording(plates[arm])}")
}

fn changed_arms(was: Plates, now: Plates) -> List<Arm> {
  Set.of(was.keys() + now.keys()).keys().sorted().filter(arm => was.get(arm) != now.get(arm))
}

fn change_lines(was: Plates, now: Plates) -> List<Text> {
  var lines = List<Text>()
  for arm in changed_arms(was, now) {
    work = if not was.has(arm) { "put up" } else if now.has(arm) { "replace" } else { "take down" }
    lines.push("{work} {arm_text(arm)}")
    if was.get(arm) is some(plate) { lines.push("  was: {wording(plate)}") }
    if now.get(arm) is some(plate) { lines.push("  now: {wording(plate)}") }
  }

  lines
}

fn Trail.text(self) -> Text {
  out = time_text(@seconds_from(@from).ceil_div(60))
  back = time_text(@seconds_from(@to).ceil_div(60))
  status = if @is_open { "" } else { "; closed" }
  "{@from} to {@to}, {@metres} m, up {@up}, down {@down}; {out} out, {back} back{status}"
}

fn arm_text(arm: Arm) -> Text { "{arm.0}/{arm.1} to {arm.2}" }

fn wording(plate: [(Int, Text)]) -> Text {
  plate.map(((minutes, name)) => "{name} {time_text(minutes)}").join(" | ")
}

fn time_text(minutes: Int) -> Text {
  var text = ""
  if minutes >= 60 { text.add(" {minutes / 60} h") }
  if minutes % 60 > 0 { text.add(" {minutes % 60} min") }
  text.trim()
}
