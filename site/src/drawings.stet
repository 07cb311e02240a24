// The drawing of each thing, about 100 long and centered on the origin. The same parts are measured
// for burial and painted, so the two can't drift apart.
import ./edge
import ./lines { circle, path }
import ./point { Point }
import ./things { Thing }

// No drawing goes farther than this from the origin.
const reach = 60

pub type Tone = main | trim | dark | pale

// A part is filled if its width is 0, and is otherwise a line of that width. A detail lies on other
// parts, and has no shadow or shading of its own. Little dirt sticks to a clean part.
pub data Part {
  line: List<Point>,
  tone: Tone,
  width: F64 = 0.0,
  is_detail: Bool = false,
  is_clean: Bool = false,
}

// features.stet marks the feature that gives each drawing away, so move its points with the parts.
pub data Drawing { parts: List<Part> }

// The whole edge between the thing and the ground, with the edges of its holes.
pub fn Drawing.outline(self) -> List<List<Point>> { edge.of(@shapes()) }

// The points of a square grid that lie on the thing.
pub fn Drawing.inside(self, spacing: Int) -> List<Point> {
  (shapes, steps) = (@shapes(), reach / spacing)
  var points = List<Point>()
  for row in -steps..=steps {
    for column in -steps..=steps {
      point = Point { x: F64(column * spacing), y: F64(row * spacing) }
      if edge.covers(shapes, point) { points.push(point) }
    }
  }

  points
}

fn Drawing.shapes(self) -> List<List<Point>> {
  @parts.map(part => if part.width == 0.0 { part.line } else { edge.round(part.line, part.width) })
}

fn solid(line: [Point], tone: Tone = :main) -> Part { Part { line, tone } }
fn rod(width: F64, line: [Point], tone: Tone = :main) -> Part { Part { line, tone, width } }
fn panel(line: [Point], tone: Tone) -> Part { Part { line, tone, is_detail: true } }

fn seam(width: F64, line: [Point], tone: Tone = :dark) -> Part {
  Part { line, tone, width, is_detail: true }
}

fn clean(part: Part) -> Part { Part { ..part, is_clean: true } }

const door = path("M -8.5 -4 L -8.5 10 L 16 10 L 17 -4 Z")

pub fn of(thing: Thing) -> Drawing { Drawing { parts: parts_of(thing) } }

fn parts_of(thing: Thing) -> List<Part> {
  match thing {
    :key => [
      rod(8, circle(-32, 0, 14)),
      rod(8, path("M -18 0 L 48 0")),
      rod(5, path("M -9 -7 L -9 7")),
      solid(path("M 22 2 L 46 2 L 46 23 L 38 23 L 38 13 L 31 13 L 31 23 L 22 23 Z")),
    ]
    :padlock => [
      rod(10, path("M -21 0 L -21 -20 Q -21 -42 0 -42 Q 21 -42 21 -20 L 21 0"), tone: :trim),
      solid(path("M -34 -6 L 34 -6 L 34 34 Q 34 44 24 44 L -24 44 Q -34 44 -34 34 Z")),
      panel(circle(0, 13, 7), :dark),
      panel(path("M -3 15 L 3 15 L 6 33 L -6 33 Z"), :dark),
    ]
    :watch => [
      rod(5, circle(0, -39, 10)),
      rod(12, path("M 0 -29 L 0 -20")),
      solid(circle(0, 13, 37)),
      panel(circle(0, 13, 29), :pale),
      seam(4, path("M -14 3 L 0 13 L 19 -2")),
      seam(3, path("M 0 -14 L 0 -9")),
      seam(3, path("M 22 13 L 27 13")),
      seam(3, path("M 0 35 L 0 40")),
      seam(3, path("M -22 13 L -27 13")),
    ]
    :spectacles => [
      rod(4, path("M -41 10 L -47 5 L -28 -26 Q -21 -34 -15 -24")),
      rod(4, path("M 41 10 L 47 5 L 28 -26 Q 21 -34 15 -24")),
      panel(circle(-24, 14, 17), :trim),
      panel(circle(24, 14, 17), :trim),
      rod(5, circle(-24, 14, 17)),
      rod(5, circle(24, 14, 17)),
      rod(5, path("M -8 10 Q 0 1 8 10")),
    ]
    :horseshoe => [
      solid(path("""
        M -14 -44 L -36 -44 L -34 -34 Q -48 -8 -42 14 Q -32 47 0 47 Q 32 47 42 14
        Q 48 -8 34 -34 L 36 -44 L 14 -44 L 17 -32 Q 29 -8 24 9 Q 18 28 0 28 Q -18 28 -24 9
        Q -29 -8 -17 -32 Z
        """)),
      panel(circle(-33, -10, 3), :dark),
      panel(circle(-32, 12, 3), :dark),
      panel(circle(-19, 31, 3), :dark),
      panel(circle(33, -10, 3), :dark),
      panel(circle(32, 12, 3), :dark),
      panel(circle(19, 31, 3), :dark),
    ]
    :scissors => [
      solid(path("M -26 -14 L 6 -4 L 50 21 Q 20 17 -4 4 L -28 -8 Z"), tone: :trim),
      solid(path("M -26 14 L 6 4 L 50 -21 Q 20 -17 -4 -4 L -28 8 Z"), tone: :trim),
      rod(6, circle(-35, -17, 11)),
      rod(6, circle(-35, 17, 11)),
      panel(circle(0, 0, 2.5), :dark),
    ]
    :spanner => [
      rod(7, circle(-39, 0, 9)),
      solid(path("""
        M -31 -6 L 18 -6 Q 24 -19 37 -18 Q 47 -17 51 -8 L 35 -8 L 30 0 L 35 8 L 51 8
        Q 47 17 37 18 Q 24 19 18 6 L -31 6 Z
        """)),
      seam(2.5, path("M -20 0 L 12 0")),
    ]
    :duck => [
      solid(path("M 34 -28 Q 44 -22 52 -25 Q 49 -11 32 -13 Z"), tone: :trim),
      solid(path("""
        M -48 -10 Q -30 6 -2 -4 Q -10 -16 -6 -28 Q 0 -43 16 -42 Q 36 -40 37 -22
        Q 37 -10 28 -3 Q 44 8 39 24 Q 33 40 0 40 Q -46 40 -48 -10 Z
        """)),
      panel(circle(22, -27, 3.5), :dark),
      seam(3, path("M -24 12 Q -14 32 14 20")),
    ]
    :fork => [
      solid(path("""
        M -50 0 Q -50 -8 -38 -7 L 4 -3 Q 12 -3 18 -13 L 25 -13 L 25 13 L 18 13 Q 12 3 4 3 L -38 7
        Q -50 8 -50 0 Z
        """)),
      rod(4, path("M 24 -11 L 49 -11")),
      rod(4, path("M 24 0 L 50 0")),
      rod(4, path("M 24 11 L 49 11")),
      seam(1.5, path("M -42 0 L -16 0")),
    ]
    :bottle => [
      solid(path("""
        M -45 -15 L 4 -15 Q 14 -15 22 -6 L 43 -5 L 43 -7 L 50 -7 L 50 7 L 43 7 L 43 5
        L 22 6 Q 14 15 4 15 L -45 15 Q -50 15 -50 10 L -50 -10 Q -50 -15 -45 -15 Z
        """)),
      panel(path("M -32 -14 L -4 -14 L -4 14 L -32 14 Z"), :trim),
      seam(2, path("M 2 -9 Q 12 -9 18 -3 L 38 -2"), tone: :pale),
    ]
    :boot => [
      solid(path("""
        M -36 -44 L 2 -44 Q -3 -14 2 6 Q 14 17 32 19 Q 46 22 46 38 L -2 38 L -14 34
        L -14 41 L -35 41 Q -38 20 -32 4 Q -33 -20 -36 -44 Z
        """)),
      seam(5, path("M -33 37 L -16 37 L -15 31 L -1 35 L 43 35")),
      seam(5, path("M -33 -39 L -1 -39"), tone: :trim),
      seam(2, path("M 22 19 Q 16 25 18 32")),
    ]
    :teapot => [
      rod(6, path("M -26 -10 Q -50 -20 -47 2 Q -44 16 -28 19")),
      solid(path("M 22 4 Q 34 4 36 -8 Q 38 -20 52 -20 Q 45 -14 45 -4 Q 43 22 20 24 Z")),
      solid(circle(-2, -31, 5), tone: :trim),
      solid(path("""
        M -20 -18 Q -2 -36 16 -18 Q 32 -8 30 10 Q 28 26 16 33 L -20 33 Q -32 26 -34 10
        Q -36 -8 -20 -18 Z
        """)),
      seam(2, path("M -20 -17 Q -2 -13 16 -17")),
      seam(6, path("M -30 6 Q -2 14 26 6"), tone: :trim),
    ]
    :anchor => [
      rod(4, circle(0, -42, 7)),
      rod(7, path("M 0 -34 L 0 42")),
      rod(6, path("M -19 -24 L 19 -24"), tone: :trim),
      rod(7, path("M -35 16 Q -26 41 0 43 Q 26 41 35 16")),
      solid(path("M -39 2 L -22 18 L -43 24 Z")),
      solid(path("M 39 2 L 22 18 L 43 24 Z")),
    ]
    :sword => [
      solid(path("M -24 -4.5 L 42 -4 L 52 0 L 42 4 L -24 4.5 Z")),
      seam(1.2, path("M -22 0 L 38 0")),
      rod(6, path("M -44 0 L -26 0"), tone: :trim),
      rod(5, path("M -22 -15 Q -28 0 -22 15"), tone: :trim),
      solid(circle(-47, 0, 5), tone: :trim),
    ]
    :guitar => [
      solid(path("""
        M -51 0 Q -51 -21 -34 -21 Q -26 -21 -21 -15 Q -18 -12 -13 -15 Q 3 -20 3 0
        Q 3 20 -13 15 Q -18 12 -21 15 Q -26 21 -34 21 Q -51 21 -51 0 Z
        """)),
      rod(6, path("M 3 0 L 40 0"), tone: :trim),
      solid(path("M 38 -4 L 51 -5.5 L 51 5.5 L 38 4 Z")),
      seam(6, path("M -8 0 L 3 0"), tone: :trim),
      clean(panel(circle(-16, 0, 6), :dark)),
      seam(3, path("M -36 -7 L -36 7")),
      seam(0.7, path("M -36 -1.5 L 44 -1.5"), tone: :pale),
      seam(0.7, path("M -36 1.5 L 44 1.5"), tone: :pale),
    ]
    :bicycle => [
      rod(3.5, circle(-31, 11, 19), tone: :trim),
      rod(3.5, circle(31, 11, 19), tone: :trim),
      rod(3.5, path("M -14 -15 L -31 11 L -4 13 L 22 -14 L -14 -15")),
      rod(3.5, path("M -4 13 L -16 -22")),
      rod(3.5, path("M 31 11 L 19 -25 L 10 -27")),
      rod(5, path("M -22 -24 L -11 -23"), tone: :trim),
      panel(circle(-4, 13, 4), :trim),
    ]
    :car => [
      solid(
        path("M -50 12 Q -52 -2 -38 -4 Q -30 -22 -8 -22 Q 12 -22 21 -6 Q 46 -5 49 4 L 50 12 Z")
      ),
      clean(panel(path("M -31 -5 Q -25 -17 -10 -18 L -10 -5 Z"), :trim)),
      clean(panel(path("M -7 -18 Q 8 -17 15 -5 L -7 -5 Z"), :trim)),
      clean(panel(door, :main)),
      clean(seam(1.4, door)),
      clean(seam(1.6, path("M -5 -1 L -1 -1"), tone: :pale)),
      panel(circle(45, 2, 2.5), :pale),
      rod(3, path("M 44 11 L 51 11"), tone: :pale),
      rod(3, path("M -44 11 L -51 11"), tone: :pale),
      clean(solid(circle(-29, 13, 9), tone: :dark)),
      clean(solid(circle(30, 13, 9), tone: :dark)),
      clean(panel(circle(-29, 13, 4.5), :pale)),
      clean(panel(circle(30, 13, 4.5), :pale)),
    ]
  }
}
