// Walking times, and how they're written on a plate.
import ./values { Height, Length }

// Every walk takes some time, which is what keeps a quickest route from going in a circle.
pub type Seconds = u32 where it >= 1

// Any number of metres takes an even number of ticks, at each of the three speeds.
const ticks_per_hour = 24_000

spec fn exact_ticks(length: Int, up: Int, down: Int) -> Int {
  level = length * (ticks_per_hour / 4_000)
  vertical = up * (ticks_per_hour / 300) + down * (ticks_per_hour / 500)
  if level >= vertical { level + vertical / 2 } else { vertical + level / 2 }
}

// The time by DIN 33466: 4 km an hour on the level, and 300 m up or 500 m down an hour. The longer
// of the level and the vertical time counts in full, and the shorter by half.
pub fn seconds(length: Length, up: Height, down: Height) -> Seconds {
  // A climb never makes a walk quicker than it would be on the level.
  claim result * 4_000 >= length * 3_600

  // It's the exact time, rounded up to a second.
  claim (result - 1) * ticks_per_hour
    < exact_ticks(length, up, down) * 3_600
    <= result * ticks_per_hour

  // These are in tenths of a second, so that they're exact.
  level = length * 36_000 / 4_000
  vertical = up * 36_000 / 300 + down * 36_000 / 500
  u32((2 * max(level, vertical) + min(level, vertical)).ceil_div(20))
}

// Rounds a time up to five minutes.
pub fn signed_minutes(walk_seconds: Int) -> Int {
  claim walk_seconds <= result * 60 < walk_seconds + 300
  claim result % 5 == 0

  walk_seconds.ceil_div(300) * 5
}

pub fn wording(minutes: Int) -> Text {
  match (minutes / 60, minutes % 60) {
    (0, rest) => "{rest} min"
    (hours, 0) => "{hours} h"
    (hours, rest) => "{hours} h {rest} min"
  }
}

expect seconds(4_000, 0, 0) == 3_600
expect seconds(4_000, 600, 0) == 9_000
expect seconds(8_000, 0, 500) == 9_000
expect seconds(4_000, 300, 500) == 9_000
expect seconds(1, 0, 0) == 1
expect seconds(values.max_length, values.max_height, values.max_height) == 2_370_000

expect [1, 300, 301].map(walk => signed_minutes(walk)) == [5, 5, 10]
expect [55, 60, 125].map(minutes => wording(minutes)) == ["55 min", "1 h", "2 h 5 min"]
