// A line here is a list of points, joined by straight steps.
import math { tau }
import ./point { Point, polar }

const steps_in_curve = 10
const steps_in_circle = 32

// Reads a path in the source, written as SVG writes one. It may use M, L, Q and Z, and needs a
// space round every letter and number.
pub fn path(text: Str) -> List<Point> {
  words = text.words().list()
  var line = List<Point>(), rest = words[..]
  while not rest.is_empty() {
    match rest {
      ["M" | "L", x, y, ..] => {
        line.push(read_point(x, y))
        rest = rest[3..]
      }
      ["Q", bend_x, bend_y, x, y, ..] => {
        line.append(curve(line[line.size - 1], read_point(bend_x, bend_y), read_point(x, y)))
        rest = rest[5..]
      }
      ["Z"] => return line + [line[0]]
      else => panic("a path has a step that can't be read")
    }
  }

  line
}

fn read_point(x: Str, y: Str) -> Point {
  (some(across), some(down)) = (x.to_float(), y.to_float()) else panic("a path has a bad number")
  Point { x: across, y: down }
}

// The points of a quadratic curve, apart from its first.
fn curve(from: Point, bend: Point, to: Point) -> List<Point> {
  List.filled_by(steps_in_curve, step => {
    share = F64(step + 1) / F64(steps_in_curve)
    from.toward(bend, share).toward(bend.toward(to, share), share)
  })
}

pub fn circle(x: F64, y: F64, radius: F64) -> List<Point> {
  List.filled_by(steps_in_circle + 1, step => {
    Point { x, y } + polar(tau * F64(step) / F64(steps_in_circle), radius)
  })
}

fn length(line: [Point]) -> F64 {
  var total = 0.0
  for i in 1..line.size { total += line[i - 1].distance_to(line[i]) }
  total
}

// Returns `count` points that are evenly spaced along the lines, as if those were laid end to end.
pub fn spread(lines: [List<Point>], count: Size) -> List<Point> {
  claim result.size == count

  var total = 0.0
  for line in lines { total += length(line) }
  List.filled_by(count, i => point_along(lines, total * (F64(i) + 0.5) / F64(count)))
}

fn point_along(lines: [List<Point>], distance: F64) -> Point {
  var left = distance
  for line in lines {
    for i in 1..line.size {
      step = line[i - 1].distance_to(line[i])
      if left < step { return line[i - 1].toward(line[i], left / step) }
      left -= step
    }
  }

  panic("the lines are shorter than that")
}
