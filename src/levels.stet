// Chooses the depths at which contours are drawn. They're whole micrometres, so multiples are
// exact.
import ./grid { Micrometres }

pub type Millimetres = Decimal(3)
pub type Interval = Int where it >= 1

pub const limit = 1_000

pub data TooMany { count: Int }

pub fn between(low: Micrometres, high: Micrometres, interval: Interval) -> List<Micrometres> {
  // It's refused just when the first level has a thousand more above it.
  claim fails == ((low.ceil_div(interval) + 1_000) * interval <= high)
  claim if succeeds { result.size <= 1_000 }
  claim if succeeds {
    every level in result { level % interval == 0 and low <= level <= high }
  }

  claim if succeeds {
    every i in 0..result.size {
      every j in i + 1..result.size { result[i] < result[j] }
    }
  }

  claim if succeeds {
    every level in low..=high {
      if level % interval == 0 { result.has(level) }
    }
  }

  first = low.ceil_div(interval)
  last = high.floor_div(interval)

  // They're counted before they're listed, since there may be too many to hold.
  count = max(last - first + 1, 0)
  if count > limit { fail TooMany { count } }

  levels: List<Micrometres> = List.filled_by(count, i => (first + i) * interval)
  prove every level in low..=high {
    if level % interval == 0 {
      first <= level / interval <= last and levels[level / interval - first] == level
    }
  }

  levels
}

// Gives a depth in millimetres, with its sign.
pub fn depth_text(depth: Int) -> Text {
  if depth > 0 { "+{length_text(depth)}" } else { length_text(depth) }
}

pub fn length_text(micrometres: Int) -> Text {
  Millimetres.units(micrometres).text().without_trailing_zeros()
}

expect between(-250, 199, 100) == [-200, -100, 0, 100]
expect between(-200, 200, 200) == [-200, 0, 200]
expect between(1, 99, 100).is_empty()
expect between(-5, 5, Int.max_value()) == [0]
expect between(-(1 << 61), 1 << 61, 1) fails TooMany { count: 4_611_686_018_427_387_905 }

expect [100_000, -2_500, 1, 0].map(depth_text) == ["+100", "-2.5", "+0.001", "0"]
