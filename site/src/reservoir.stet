// The lie of the land, for the map. The route runs clockwise round the bed, starting from the dam.
import math { tau }
import ./point { Point }
import ./route { Length, Shore }

pub const width = 800.0
pub const height = 640.0

const middle = Point { x: 400.0, y: 315.0 }

// The stretch that each shore takes up, in turns from the dam.
table stretch(shore: Shore) -> (F64, F64) {
  :landing => (0.04, 0.17)
  :flats   => (0.21, 0.48)
  :reach   => (0.52, 0.78)
  :village => (0.82, 0.96)
}

// A point that's `turn` of the way round. `out` is 0 in the middle, and 1 at the old waterline.
pub fn at(turn: F64, out: F64) -> Point {
  angle = tau * (turn + 0.25)
  bays = 0.07 * (3.0 * angle + 0.6).sin()
    + 0.05 * (5.0 * angle + 2.2 * out).sin()
    + 0.015 * (11.0 * angle + 5.0 * out).sin()
  middle + Point { x: 335.0 * angle.cos(), y: 255.0 * angle.sin() } * (out * (1.0 + bays))
}

pub fn contour(out: F64) -> List<Point> { List.filled_by(181, step => at(F64(step) / 180.0, out)) }

pub fn along(shore: Shore, share: F64, out: F64) -> Point {
  (from, to) = stretch(shore)
  at(from + (to - from) * share, out)
}

// Where each patch of a survey lies, in the order that they're walked.
pub fn patch_places(length: Length) -> List<Point> {
  Shore.all.flat_map(shore => {
    count = length.patches_on(shore)
    List.filled_by(count, step => patch_place(shore, step, count))
  })
}

// A shore with many patches is walked in a zigzag, so that they fit.
fn patch_place(shore: Shore, step: Int, count: Int) -> Point {
  rows = if count > 60 { 3 } else if count > 20 and shore.ground == :rich { 2 } else { 1 }
  along(shore, (F64(step) + 0.5) / F64(count), 0.9 - 0.06 * F64(step % rows))
}
