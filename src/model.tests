// A slow, plain version of the schedule, which shares no code with the server.

pub data Trail { id: Text, from: Int, to: Int, metres: Int, up: Int, down: Int, is_open: Bool }

// Junction n has the id "jn", and one place, whose id and name are both "pn".
pub const junction_count = 6

pub data Model {
  trails: List<Trail> = [],
  added: Set<(Int, Int)> = Set(),  // Each is a post and a place.
}

data Way { minutes: Int, first_trail: Text, toward: Int }

// The tests' measures come to an even number of minutes, so nothing here is rounded.
fn Trail.minutes_from(self, junction: Int) -> Int {
  (up, down) = if junction == @from { (@up, @down) } else { (@down, @up) }
  (level, vertical) = (@metres * 60 / 4_000, up * 60 / 300 + down * 60 / 500)
  if level > vertical { level + vertical / 2 } else { vertical + level / 2 }
}

// Tries every walk that doesn't pass a junction twice.
fn Model.best_way(self, from: Int, place: Int, passed: List<Int> = []) -> Way? {
  var ways = List<Way>()
  for trail in @trails {
    if not trail.is_open or (from != trail.from and from != trail.to) { continue }
    toward = trail.from + trail.to - from
    if passed.has(toward) { continue }
    rest = if toward == place {
      0
    } else {
      @best_way(toward, place, passed + [from])?.minutes else continue
    }

    ways.push(Way { minutes: trail.minutes_from(from) + rest, first_trail: trail.id, toward })
  }

  ways.min_by(way => (way.minutes, way.first_trail[..]))
}

pub fn Model.can_add(self, post: Int, place: Int) -> Bool {
  post != place and not @added.has((post, place)) and @best_way(post, place) is not none
}

// The wording on each arm, as the console writes both.
pub fn Model.plates(self) -> Map<Text, Text> {
  var lines = Map<Text, List<(Int, Int)>>()
  for (start, place) in @added {
    var post = start
    while post != place and @best_way(post, place) is some(way) {
      arm = "j{post}/{way.first_trail} to j{way.toward}"
      lines.get_or_insert(arm, []).push_unique((way.minutes.round_up(5), place))
      post = way.toward
    }
  }

  Map.of(
    lines.keys(),
    arm => (arm, lines[arm].sorted().map(((minutes, place)) => line(place, minutes)).join(" | ")),
  )
}

fn line(place: Int, minutes: Int) -> Text {
  var text = "p{place}"
  if minutes >= 60 { text.add(" {minutes / 60} h") }
  if minutes % 60 > 0 { text.add(" {minutes % 60} min") }
  text
}
