// The edge between some overlapping shapes and the ground. A shape is a closed line, and covers
// each point that it winds round.
import math { pi }
import ./point { Point, polar }

// A step of a line is judged by the points that are this far to each side of its middle.
const hair = 0.001

// A round end or corner turns by at most this many radians at a time.
const sharpest_turn = 0.4

// The shape that a round pen paints along a line. It goes out along one side and back the other.
pub fn round(line: [Point], width: F64) -> List<Point> {
  shape = one_side(line, width / 2.0) + one_side(line.reversed(), width / 2.0)
  shape + [shape[0]]
}

fn one_side(line: [Point], radius: F64) -> List<Point> {
  var side = List<Point>()
  for i in 1..line.size {
    heading = (line[i] - line[i - 1]).angle()
    turn = if i + 1 < line.size { (line[i + 1] - line[i]).turned(-heading).angle() } else { pi }
    corners = 1 + ((turn.abs() / sharpest_turn).floor().to_int() else panic("a line isn't finite"))
    bend = turn / F64(corners)
    for corner in 0..corners {
      outward = heading - pi / 2.0 + bend * (F64(corner) + 0.5)
      side.push(line[i] + polar(outward, radius / (bend / 2.0).cos()))
    }
  }

  side
}

// The steps along the shapes' lines that have a shape on one side and ground on the other. Where
// two shapes share an edge, it's the first one's, so it counts once.
pub fn of(shapes: [List<Point>]) -> List<List<Point>> {
  var steps = List<List<Point>>()
  for index, shape in shapes {
    for i in 1..shape.size {
      stops = cut(shape[i - 1], shape[i], shapes)
      aside = polar((shape[i] - shape[i - 1]).angle() + pi / 2.0, hair)
      for j in 1..stops.size {
        middle = stops[j - 1].toward(stops[j], 0.5)
        sides = [middle + aside, middle - aside].map(point => first_over(shapes, point))
        if sides.has(none) and sides.has(index) { steps.push(stops[j - 1..j + 1]) }
      }
    }
  }

  steps
}

// The ends of a straight step, and between them each place where a shape's line meets it.
fn cut(from: Point, to: Point, shapes: [List<Point>]) -> List<Point> {
  along = to - from
  var shares: List<F64> = [0.0, 1.0]
  for shape in shapes {
    var before = 0.0
    for i, point in shape {
      across = (point.x - from.x) * along.y - (point.y - from.y) * along.x
      if i > 0 and before * across <= 0.0 and before != across {
        meeting = shape[i - 1].toward(point, before / (before - across))
        share = (meeting - from).dot(along) / along.dot(along)
        if 0.0 < share < 1.0 { shares.push(share) }
      }

      before = across
    }
  }

  shares.sort_with((a, b) => a < b)
  shares.map(share => from.toward(to, share))
}

pub fn covers(shapes: [List<Point>], point: Point) -> Bool { first_over(shapes, point) is not none }

fn first_over(shapes: [List<Point>], point: Point) -> Size? {
  shapes.find_where(shape => winds_round(shape, point))
}

fn winds_round(shape: [Point], point: Point) -> Bool {
  var turns = 0
  for i in 1..shape.size {
    if (shape[i - 1].y > point.y) == (shape[i].y > point.y) { continue }
    (from, to) = (shape[i - 1], shape[i])
    if from.toward(to, (point.y - from.y) / (to.y - from.y)).x > point.x {
      turns += if to.y > from.y { 1 } else { -1 }
    }
  }

  turns != 0
}
