// Lays out the chart of how long each patch was searched, in the order that they were walked.
import ./findings { Visit, median_ms }
import ./point { Point }
import ./route { Shore }

pub const height = 240.0

// Room for the times on the left, the signs above the bars and the shores' names below.
pub const left = 36.0
const top = 18.0
pub const floor = height - 28.0

pub data Chart { width: F64, bar_count: Int, top_seconds: Int }

// The scale fits nineteen patches in twenty, so that one long stare doesn't flatten the rest. It's
// an even number of seconds, so that the line halfway up is at a whole one.
pub fn Chart.new(visits: [Visit], width: F64) -> Chart {
  times = visits.map(visit => Int(visit.answer.ms)).sorted()
  tall = times.get(times.size * 19 / 20) else 0
  Chart { width, bar_count: max(visits.size, 1), top_seconds: 2 * (tall / 2000 + 1) }
}

pub fn Chart.bar_width(self) -> F64 { (@width - left) / F64(@bar_count) }

// The left edge of a patch's bar.
pub fn Chart.x_of(self, position: Int) -> F64 { left + F64(position) * @bar_width() }

// A time that's off the scale stops at the top.
pub fn Chart.y_of(self, ms: Int) -> F64 {
  floor - (floor - top) * min(F64(ms) / F64(@top_seconds) / 1000.0, 1.0)
}

pub fn Chart.tip_of(self, visit: Visit) -> Point {
  Point { x: @x_of(visit.position) + @bar_width() / 2.0, y: @y_of(Int(visit.answer.ms)) }
}

// The bars of one shore, which are those from `first` to just before `end`.
pub data Stretch { shore: Shore, first: Int, end: Int, giving_up_ms: Int? }

pub fn stretches(visits: [Visit]) -> List<Stretch> {
  Shore.all.filter_map(shore => {
    here = visits.filter(visit => visit.patch.shore == shore)
    first = (try here.first()).position
    giving_up_ms = median_ms(here.filter(visit => visit.outcome == :clear))
    Stretch { shore, first, end: first + here.size, giving_up_ms }
  })
}
