// A slow, plain version of the console, which shares no code with the server. It's given the same
// lines, and says which are accepted and what the listings should be.

pub data Trail { from: Text, to: Text, metres: Int, up: Int, down: Int, is_open: Bool = true }
pub data Site { name: Text, junction: Text }

// A post, a trail and the junction at its other end.
pub type Arm = (Text, Text, Text)

// The minutes and the names on an arm, in order.
pub type Plate = List<(Int, Text)>

pub type Plates = Map<Arm, Plate>

pub data Model {
  junctions: Set<Text> = Set(),
  trails: Map<Text, Trail> = Map(),
  places: Map<Text, Site> = Map(),
  added: Set<(Text, Text)> = Set(),         // Each is a place and a post.
  steers: Map<(Text, Text), Text> = Map(),  // Each is a trail, by place and post.
  standard: Int = 4,
  rooms: Map<(Text, Text), Int> = Map(),  // By post and trail.
  approved: Plates = Map(),
  // The post and the trail that each approved plate hangs at, unless that trail was deleted.
  hung: Map<Arm, (Text, Text)> = Map(),
  // Each is an approved plate, and a trail that's the whole or a part of the one it was made for.
  made_for: Set<(Arm, Text)> = Set(),
  visiting: Text = "",
}

// ## Routes

data Way { seconds: Int, first_trail: Text, toward: Text }

pub fn Trail.other_end(self, junction: Str) -> Text? {
  if junction == @from { @to } else if junction == @to { @from } else { none }
}

fn Trail.seconds_from(self, junction: Str) -> Int {
  (up, down) = if junction == @from { (@up, @down) } else { (@down, @up) }

  // These count 12,000ths of an hour.
  (level, vertical) = (@metres * 3, up * 40 + down * 24)
  doubled = if level > vertical { 2 * level + vertical } else { 2 * vertical + level }
  (doubled * 3_600).ceil_div(24_000)
}

// Tries every walk that doesn't pass a junction twice, and obeys the place's steers at these posts.
fn Model.best_way(self, from: Text, place: Text, steered: [Text], passed: List<Text> = []) -> Way? {
  goal = @places[place].junction
  if from == goal { return none }
  var ways = List<Way>()
  for id, trail in @trails {
    toward = trail.other_end(from) else continue
    if not trail.is_open or passed.has(toward) { continue }
    if steered.has(from) and @steers[(place, from)] != id { continue }
    rest = if toward == goal {
      0
    } else {
      @best_way(toward, place, steered, passed + [from])?.seconds else continue
    }

    ways.push(Way { seconds: trail.seconds_from(from) + rest, first_trail: id, toward })
  }

  ways.min_by(way => (way.seconds, way.first_trail[..]))
}

// The posts where a place's steer is in force.
fn Model.in_force(self, place: Text) -> List<Text> {
  posts = @steers.keys().filter(key => key.0 == place).map(key => key.1)
  posts.filter(post => @best_way(post, place, posts) is not none)
}

fn Model.signed_way(self, from: Text, place: Text) -> Way? {
  @best_way(from, place, @in_force(place))
}

fn Model.plates(self) -> Plates {
  var plates: Plates = Map()
  for (place, start) in @added {
    site = @places[place]
    var post = copy start
    while @signed_way(post, place) is some(way) {
      edit lines = plates.get_or_insert((post, way.first_trail, way.toward), [])
      lines.push_unique((way.seconds.ceil_div(60).round_up(5), site.name))
      lines.sort()
      post = way.toward
    }
  }

  plates
}

fn Model.room(self, arm: Arm) -> Int { @rooms.get((arm.0, arm.1)) else @standard }

fn Model.overfull(self, plates: Plates) -> List<Arm> {
  plates.keys().sorted().filter(arm => plates[arm].size > @room(arm))
}

// ## The approved plates

// A trail with an approved id and ends is the approved trail. Its arms get their plates, unless a
// plate hangs elsewhere or the arm has another.
fn Model.recognize_trails(edit self) {
  for arm in @approved.keys() {
    (post, id, toward) = arm
    if @trails.get(id)?.other_end(post) != toward { continue }
    @made_for.add((arm, id))
    if not @hung.has(arm) and not @hung.values().has((post, id)) { @hung[arm] = (post, id) }
  }
}

fn Model.arm_at(self, post: Text, id: Text) -> Arm {
  (post, id, @trails[id].other_end(post) else panic("the trail ends at that post"))
}

// Walks round the posts with the working schedule. Returns the lines for each plate to change.
fn Model.work_to_do(self) -> List<List<Text>> {
  working = @plates()
  var jobs = List<(Arm, List<Text>)>()
  for arm, plate in @approved {
    if not @hung.has(arm) { jobs.push((arm, job_lines(arm, plate, none))) }
  }

  for id, trail in @trails {
    for post in [trail.from, trail.to] {
      arm = @arm_at(post, id)
      found = @hung.keys().first_where(it => @hung[it] == (post, id)).map(it => @approved[it])
      if found != working.get(arm) { jobs.push((arm, job_lines(arm, found, working.get(arm)))) }
    }
  }

  jobs.sorted_by(job => job.0).map(job => job.1)
}

// ## Commands

fn number(word: Str) -> Int { word.to_int() else panic("the tests send whole numbers") }

// Returns whether the line is accepted. A closure is confirmed at once.
pub fn Model.run(edit self, line: Str) -> Bool {
  words = line.words().map(word => "{word}")
  match words {
    ["junction", id] => return @junctions.add(id)
    ["path", id, from, to, metres, up, down] => {
      if @trails.has(id) or from == to or not @junctions.has(from) or not @junctions.has(to) {
        return false
      }

      @trails[id] = Trail { from, to, metres: number(metres), up: number(up), down: number(down) }
      @recognize_trails()
    }
    ["length", id, metres] => {
      edit trail = @trails.get(id) else return false
      trail.metres = number(metres)
    }
    ["climb", id, up, down] => {
      edit trail = @trails.get(id) else return false
      (trail.up, trail.down) = (number(up), number(down))
    }
    ["split", id, metres, junction, new_id] => return @split(id, number(metres), junction, new_id)
    ["place", id, junction, ..] => {
      name = words[3..].join(" ")
      if @places.has(id) or not @junctions.has(junction) or @is_taken(name, id) { return false }
      @places[id] = Site { name, junction }
    }
    ["rename", id, ..] => {
      name = words[2..].join(" ")
      if not @places.has(id) or @is_taken(name, id) { return false }
      @places[id].name = name
    }
    ["delete", "junction", id] => {
      if not @contents_of(id).is_empty() { return false }
      @added.retain(((_, post)) => post != id)
      return @junctions.swap_remove(id)
    }
    ["delete", "path", id] => {
      if @trails.get(id)?.is_open == false { return false }
      if @steers.values().has(id) { return false }
      @rooms.retain((arm, _) => arm.1 != id)
      if @trails.swap_remove(id) is none { return false }
      @hung.retain((_, spot) => spot.1 != id)
      @made_for.retain(((_, trail)) => trail != id)
      @recognize_trails()
    }
    ["delete", "place", id] => {
      @added.retain(((place, _)) => place != id)
      @steers.retain((key, _) => key.0 != id)
      return @places.swap_remove(id) is not none
    }
    ["standard", count] => @standard = number(count)
    ["visit", post] => {
      @visiting = post
      return @junctions.has(post)
    }
    ["add", place] => {
      if not @places.has(place) { return false }
      return @signed_way(@visiting, place) is not none and @added.add((place, @visiting))
    }
    ["remove", place] => return @added.swap_remove((place, @visiting))
    ["steer", place, ..] => return @steer(place, words[2..])
    ["unsteer", place] => return @steers.swap_remove((place, @visiting)) is not none
    ["unsteer", place, "all"] => {
      if not @junctions.has(@visiting) or not @steers.any((key, _) => key.0 == place) {
        return false
      }

      @steers.retain((key, _) => key.0 != place)
    }
    ["room", id, count] => {
      if @trails.get(id)?.other_end(@visiting) is none { return false }
      _ = @rooms.swap_remove((@visiting, id))
      if count != "standard" { @rooms[(@visiting, id)] = number(count) }
    }
    ["approve"] => {
      plates = @plates()
      if not @overfull(plates).is_empty() { return false }
      @approved = plates
      @hung.clear()
      @made_for.clear()
      @recognize_trails()
    }
    ["close" | "reopen", ..] => {
      is_opening = words[0] == "reopen"
      if not words[1..].all(id => @trails.get(id)?.is_open == not is_opening) { return false }
      for id in words[1..] { @trails[id].is_open = is_opening }
    }
    ["vist" | "clos", ..] => {
      @visiting = ""
      return false
    }
    else => panic("the model has no such command")
  }

  true
}

fn Model.split(edit self, id: Text, metres: Int, junction: Text, new_id: Text) -> Bool {
  Trail { from, to, metres: total, up, down, is_open } = copy (@trails.get(id) else return false)
  if metres < 1 or total - metres < 1 or @junctions.has(junction) or @trails.has(new_id) {
    return false
  }

  (kept_up, kept_down) = ((up * metres).floor_div(total), (down * metres).floor_div(total))
  @junctions.add(junction)
  @trails[id] = Trail { from, to: junction, metres, up: kept_up, down: kept_down, is_open }
  @trails[new_id] = Trail {
    from: junction,
    to,
    metres: total - metres,
    up: up - kept_up,
    down: down - kept_down,
    is_open,
  }

  if @rooms.swap_remove((to, id)) is some(room) { @rooms[(to, new_id)] = room }
  for place in @places.keys() {
    if @steers.get((place, to)) == id { @steers[(place, to)] = new_id }
  }

  for arm in @approved.keys() {
    if @hung.get(arm) == (to, id) { @hung[arm] = (to, new_id) }
    if @made_for.has((arm, id)) { @made_for.add((arm, new_id)) }
  }

  @recognize_trails()
  true
}

fn Model.steer(edit self, place: Text, trails: [Text]) -> Bool {
  site = @places.get(place) else return false
  var walked: List<Text> = [@visiting], tried = copy self
  for at, id in trails {
    tried.steers[(place, walked[at])] = id
    next = @trails.get(id)?.other_end(walked[at]) else return false
    walked.push(next)
  }

  left = walked[..trails.size]
  if Set.of(walked).size < walked.size or left.has(site.junction) { return false }
  if not left.all(post => tried.in_force(place).has(post)) { return false }
  @steers = tried.steers
  true
}

fn Model.is_taken(self, name: Str, wanted_for: Str) -> Bool {
  @places.any((id, site) => id != wanted_for and site.name.equals_no_case_ascii(name))
}

// What's at a junction, each as "path ID" or "place ID".
pub fn Model.contents_of(self, junction: Str) -> List<Text> {
  trails = @trails.keys().filter(id => @trails[id].other_end(junction) is not none)
  places = @places.keys().filter(id => @places[id].junction == junction)
  trails.map(id => "path {id}") + places.map(id => "place {id}")
}

// ## Listings

pub const queries: List<Text> = [
  "junctions", "paths", "places", "steers", "schedule", "check", "changes", "approved",
]

// Each query and each visit, followed by what it lists.
pub fn Model.everything(self) -> List<Text> {
  queries.flat_map(query => [query] + @listing(query))
    + @junctions.keys().sorted().flat_map(post => ["visit {post}"] + @view(post))
}

// The indented lines of the reply to a command that only reads.
pub fn Model.listing(self, query: Str) -> List<Text> {
  match query {
    "junctions" => @junctions.keys().sorted()
    "paths" => @trails.keys().sorted().map(id => "{id}: {@trails[id].text()}")
    "places" =>
      @places.keys().sorted().map(id => "{id}: {@places[id].name}, at {@places[id].junction}")
    "steers" => @steers.keys().sorted().map(((place, post)) => {
      status = if @in_force(place).has(post) { "" } else { ", set aside" }
      "{place} at {post} by {@steers[(place, post)]}{status}"
    })
    "schedule" => plate_lines(@plates())
    "approved" => plate_lines(@approved) + @closed_path_lines()
    "changes" => @work_to_do().flat_map(lines => lines)
    "check" => @problem_lines()
    else => panic("the model has no such listing")
  }
}

// The indented lines of the reply to a visit.
fn Model.view(self, post: Text) -> List<Text> {
  plates = @plates()
  places = @places.keys().sorted()
  here = places.filter(id => @places[id].junction == post)
  var lines = here.map(id => "here: {@places[id].name}")
  for id in @trails.keys().sorted() {
    arm: Arm = (post, id, @trails[id].other_end(post) else continue)
    plate = plates.get(arm) else []
    warning = if plate.size > @room(arm) { ", overfull" } else { "" }
    lines.push("{arm_text(arm)}, {plate.size} of {@room(arm)}{warning}")
    for (minutes, name) in plate {
      place = places.first_where(it => @places[it].name == name) else panic("it's a place's name")
      origin = if @added.has((place, post)) { "added here" } else { "carried" }
      steered = if @in_force(place).has(post) { ", steered" } else { "" }
      lines.push("  {name} {time_text(minutes)} ({place}, {origin}{steered})")
    }
  }

  lines
    + @cut_off_lines().filter(line => line.contains(" from {post} to "))
    + @set_aside_lines().filter(line => line.contains(" at {post} by "))
}

// The whole reply to a steer that was accepted.
pub fn Model.steered_reply(self, place: Text) -> Text {
  var text = "", post = copy @visiting
  while @signed_way(post, place) is some(way) {
    text.add("  {post} by {way.first_trail} to {way.toward}, {signed_text(way)} to go\n")
    post = way.toward
  }

  signed = @signed_way(@visiting, place) else panic("the steer is in force")
  quickest = @best_way(@visiting, place, []) else panic("the steered way is open")
  text.add("OK {@places[place].name} is {signed_text(signed)} from {@visiting}")
  "{text}; the quickest way is {signed_text(quickest)}"
}

// What a trial lists, if it would turn this model into `after`, and how many plates it changes.
pub fn Model.trial(self, after: Model) -> (List<Text>, Int) {
  (was, now) = (@plates(), after.plates())
  var lines = change_lines(was, now) + after.problem_lines()
  if not @listing("changes").is_empty() {
    lines.push("note: this compares with wording that isn't approved yet; see changes")
  }

  (lines, changed_arms(was, now).size)
}

fn Model.problem_lines(self) -> List<Text> {
  plates = @plates()
  overfull = @overfull(plates).map(arm => {
    "{arm_text(arm)}, {plates[arm].size} of {@room(arm)}, overfull: {wording(plates[arm])}"
  })

  overfull + @cut_off_lines() + @set_aside_lines()
}

fn Model.cut_off_lines(self) -> List<Text> {
  var lines = List<Text>()
  for (place, post) in @added.keys().sorted() {
    site = @places[place]
    if @best_way(post, place, []) is none {
      lines.push("cut off: no open route from {post} to {site.name}")
    }
  }

  lines
}

fn Model.set_aside_lines(self) -> List<Text> {
  aside = @steers.keys().sorted().filter(((place, post)) => not @in_force(place).has(post))
  aside.map(key => "set aside: {@places[key.0].name} at {key.1} by {@steers[key]}")
}

fn Model.closed_path_lines(self) -> List<Text> {
  warned = @approved.keys().sorted().filter(arm => {
    @trails.any((id, trail) => not trail.is_open and @made_for.has((arm, id)))
  })

  warned.map(arm => "leads onto a closed path: {arm_text(arm)}")
}

fn plate_lines(plates: Plates) -> List<Text> {
  plates.keys().sorted().map(arm => "{arm_text(arm)}: {wording(plates[arm])}")
}

fn changed_arms(was: Plates, now: Plates) -> List<Arm> {
  Set.of(was.keys() + now.keys()).keys().sorted().filter(arm => was.get(arm) != now.get(arm))
}

fn change_lines(was: Plates, now: Plates) -> List<Text> {
  changed_arms(was, now).flat_map(arm => job_lines(arm, was.get(arm), now.get(arm)))
}

fn job_lines(arm: Arm, was: Plate?, now: Plate?) -> List<Text> {
  work = if was is none { "put up" } else if now is none { "take down" } else { "replace" }
  var lines: List<Text> = ["{work} {arm_text(arm)}"]
  if was is some(plate) { lines.push("  was: {wording(plate)}") }
  if now is some(plate) { lines.push("  now: {wording(plate)}") }
  lines
}

fn Trail.text(self) -> Text {
  out = time_text(@seconds_from(@from).ceil_div(60))
  back = time_text(@seconds_from(@to).ceil_div(60))
  status = if @is_open { "" } else { "; closed" }
  "{@from} to {@to}, {@metres} m, up {@up}, down {@down}; {out} out, {back} back{status}"
}

fn arm_text(arm: Arm) -> Text { "{arm.0}/{arm.1} to {arm.2}" }

fn wording(plate: [(Int, Text)]) -> Text {
  plate.map(((minutes, name)) => "{name} {time_text(minutes)}").join(" | ")
}

fn signed_text(way: Way) -> Text { time_text(way.seconds.ceil_div(60).round_up(5)) }

fn time_text(minutes: Int) -> Text {
  var text = ""
  if minutes >= 60 { text.add(" {minutes / 60} h") }
  if minutes % 60 > 0 { text.add(" {minutes % 60} min") }
  text.trim()
}
