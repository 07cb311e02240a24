// Random numbers and shapes, for whatever is generated.
import math { tau }
import random { Rng }
import ./point { Point, polar }

pub fn between(edit rng: Rng, low: F64, high: F64) -> F64 { low + (high - low) * rng.float() }
pub fn angle(edit rng: Rng) -> F64 { tau * rng.float() }

pub fn in_square(edit rng: Rng, side: F64) -> Point {
  Point { x: side * rng.float(), y: side * rng.float() }
}

// A line of `steps` steps, which veers by up to `veer` radians at each.
pub fn wander(
  edit rng: Rng,
  from: Point,
  heading: F64,
  steps: Int,
  stride: F64,
  veer: F64,
) -> List<Point> {
  var line: List<Point> = [from], at = from, toward = heading
  for _ in 0..steps {
    toward += between(edit rng, -veer, veer)
    at += polar(toward, stride)
    line.push(at)
  }

  line
}

// The corners of an uneven oval.
pub fn lump(edit rng: Rng, middle: Point, radius: F64) -> List<Point> {
  (corners, tilt, squash) = (rng.between(6, 9), angle(edit rng), between(edit rng, 0.4, 0.95))
  var line = List<Point>()
  for i in 0..corners {
    around = tau * (F64(i) + between(edit rng, -0.3, 0.3)) / F64(corners)
    corner = polar(around, radius * between(edit rng, 0.8, 1.0))
    line.push(middle + Point { x: corner.x, y: corner.y * squash }.turned(tilt))
  }

  line
}
