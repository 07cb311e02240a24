// Lays out the charts of search times: a survey's, patch by patch, and the record's, survey by
// survey.
import ./findings { Visit }
import ./giving_up
import ./median
import ./point { Point }
import ./route { Shore }

pub const height = 240.0

// Room for the times on the left, the signs above the bars and the shores' names below.
pub const left = 36.0
const top = 18.0
pub const floor = height - 28.0

pub data Chart { width: F64, bar_count: Int, top_seconds: Int }

pub fn Chart.new(visits: [Visit], width: F64) -> Chart {
  fitting(visits.map(visit => Int(visit.answer.ms)), visits.size, width)
}

// The scale fits nineteen times in twenty, so that one long stare doesn't flatten the rest. It's
// an even number of seconds, so that the line halfway up is at a whole one.
pub fn fitting(times: [Int], bar_count: Int, width: F64) -> Chart {
  tall = times.sorted().get(times.size * 19 / 20) else 0
  Chart { width, bar_count: max(bar_count, 1), top_seconds: 2 * (tall / 2000 + 1) }
}

pub fn Chart.bar_width(self) -> F64 { (@width - left) / F64(@bar_count) }

// The left edge of a patch's bar.
pub fn Chart.x_of(self, position: Int) -> F64 { left + F64(position) * @bar_width() }

// A time that's off the scale stops at the top.
pub fn Chart.y_of(self, ms: Int) -> F64 {
  floor - (floor - top) * min(F64(ms) / F64(@top_seconds) / 1000.0, 1.0)
}

pub fn Chart.point_at(self, position: Int, ms: Int) -> Point {
  Point { x: @x_of(position) + @bar_width() / 2.0, y: @y_of(ms) }
}

pub fn Chart.tip_of(self, visit: Visit) -> Point { @point_at(visit.position, Int(visit.answer.ms)) }

// Which bars, counting from 1, have their numbers written below them. They're the first, and as
// many round ones as have room.
pub fn Chart.numbers(self) -> List<Int> {
  var step = 1
  while step <= @bar_count and F64(step) * @bar_width() < 44.0 {
    step = if "{step}".starts_with("2") { step / 2 * 5 } else { step * 2 }
  }

  List.filled_by(@bar_count, i => i + 1).filter(number => number == 1 or number % step == 0)
}

// The bars of one shore, which are those from `first` to just before `end`.
pub data Stretch { shore: Shore, first: Int, end: Int, giving_up_ms: Int? }

pub fn stretches(visits: [Visit]) -> List<Stretch> {
  Shore.all.filter_map(shore => {
    here = visits.filter(visit => visit.patch.shore == shore)
    first = (try here.first()).position
    giving_up_ms = median.of(giving_up.times_on(here, shore))
    Stretch { shore, first, end: first + here.size, giving_up_ms }
  })
}
