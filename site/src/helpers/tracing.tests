// A slow model of an outline, traced as a person would: by finding where the thing stops and the
// ground begins. It shares no geometry with the code that it checks.
import ../burial { Specimen }
import ../drawings { Part }
import ../lines
import ../point { Point }
import ../pose { Pose }
import ../things { Thing }

// A short piece of the edge between a thing and the ground.
pub data Step { middle: Point, length: F64 }

// How far a point is outside all of the parts. It's negative on the thing.
pub fn clearance(parts: [Part], point: Point) -> F64 {
  parts.map(part => clearance_from(part, point)).min() else panic("a drawing has no parts")
}

fn clearance_from(part: Part, point: Point) -> F64 {
  var nearest = 1000.0, winding = 0
  for i in 1..part.line.size {
    (from, to) = (part.line[i - 1] - point, part.line[i] - point)
    if from == to { continue }
    along = to - from
    share = (-from.dot(along) / along.dot(along)).clamp(0.0, 1.0)
    nearest = min(nearest, from.toward(to, share).length())
    turn = from.x * to.y - from.y * to.x
    if from.y <= 0.0 < to.y and turn > 0.0 { winding += 1 }
    if to.y <= 0.0 < from.y and turn < 0.0 { winding -= 1 }
  }

  if part.width > 0.0 {
    nearest - part.width / 2.0
  } else if winding != 0 {
    -nearest
  } else {
    nearest
  }
}

// The grid is offset, so that none of its corners is exactly on an edge.
pub fn trace_round(thing: Thing) -> List<Step> {
  trace_in(drawings.of(thing).parts, Point { x: -64.013, y: -64.007 }, 128.0)
}

// Quarters each square that the edge may cross, until the edge is nearly straight in it.
fn trace_in(parts: [Part], corner: Point, side: F64) -> List<Step> {
  corners =
    [(0.0, 0.0), (side, 0.0), (side, side), (0.0, side)].map(((x, y)) => corner + Point { x, y })
  if clearance(parts, corner.toward(corners[2], 0.5)).abs() > 0.71 * side { return [] }
  if side > 0.5 {
    return corners.flat_map(other => trace_in(parts, corner.toward(other, 0.5), side / 2.0))
  }

  gaps = corners.map(point => clearance(parts, point))
  var crossings = List<Point>()
  for (i, j) in [(0, 1), (1, 2), (2, 3), (3, 0)] {
    if (gaps[i] < 0.0) != (gaps[j] < 0.0) {
      crossings.push(corners[i].toward(corners[j], gaps[i] / (gaps[i] - gaps[j])))
    }
  }

  crossings.chunks(2).map(ends => {
    Step { middle: ends[0].toward(ends[1], 0.5), length: ends[0].distance_to(ends[1]) }
  })
}

// The point of a drawing that ends up at this offset from the middle of the thing.
pub fn in_drawing(pose: Pose, offset: Point) -> Point {
  offset.turned(-F64(pose.turn).to_radians()) * (100.0 / F64(pose.size))
}

// Whether a point of the specimen's drawing is out of the mud.
pub fn shows(specimen: Specimen, point: Point) -> Bool {
  specimen.pose.height(specimen.pose.place(point)) >= F64(specimen.mud_level)
}

// The percentage of a traced outline, by length, that's out of the mud.
pub fn percent_showing(specimen: Specimen, outline: [Step]) -> F64 {
  var showing = 0.0, whole = 0.0
  for step in outline {
    whole += step.length
    if shows(specimen, step.middle) { showing += step.length }
  }

  100.0 * showing / whole
}

test "a tracing has the inside of a ring, and no line with the thing on both sides" {
  ring = Part { line: lines.circle(0.0, 0.0, 10.0), tone: :main, width: 4.0 }
  square = Part { line: lines.path("M 0 0 L 10 0 L 10 10 L 0 10 Z"), tone: :main }
  beside = Part { line: lines.path("M 5 0 L 20 0 L 20 10 L 5 10 Z"), tone: :main }
  corner = Point { x: -32.013, y: -32.007 }
  expect 125.0 < trace_in([ring], corner, 64.0).sum(step => step.length) < 126.0
  expect 59.0 < trace_in([square, beside], corner, 64.0).sum(step => step.length) <= 60.0
}
