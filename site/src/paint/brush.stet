// The few strokes that every picture is made of.
import browser
import math { tau }
import ../point { Point }
import ./color { Color }

pub type Pen = CanvasRenderingContext2D

// Everything is lit from the top left, so shadows fall this way.
pub const away_from_sun = Point { x: 0.6, y: 0.8 }

// Sizes a canvas in pixels, and returns a pen that counts `units` across it.
pub fn prepare(canvas: HTMLCanvasElement, width: Int, height: Int, units: F64) -> Pen? {
  canvas.width = width
  canvas.height = height
  pen = try canvas.get_context("2d")
  pen.scale(F64(width) / units, F64(width) / units)
  pen.line_cap = :round
  pen.line_join = :round
  pen
}

// A square canvas that isn't on the page.
pub fn scratch(pixels: Int, units: F64) -> Pen? {
  prepare(document.create_element("canvas"), pixels, pixels, units)
}

pub fn trace(pen: Pen, line: [Point], shift: Point = Point {}) {
  pen.begin_path()
  for point in line { pen.line_to(point.x + shift.x, point.y + shift.y) }
}

// Traces a closed shape, whose corners curve for this share of each side.
pub fn trace_rounded(pen: Pen, corners: [Point], rounding: F64, shift: Point = Point {}) {
  pen.begin_path()
  for i, corner in corners {
    from = corner.toward(corners[(i + corners.size - 1) % corners.size], rounding) + shift
    to = corner.toward(corners[(i + 1) % corners.size], rounding) + shift
    pen.line_to(from.x, from.y)
    pen.quadratic_curve_to(corner.x + shift.x, corner.y + shift.y, to.x, to.y)
  }

  pen.close_path()
}

pub fn trace_circle(pen: Pen, middle: Point, radius: F64) {
  pen.begin_path()
  pen.arc(middle.x, middle.y, radius, 0, tau)
}

pub fn fill(pen: Pen, style: Str) {
  pen.fill_style = style
  pen.fill()
}

pub fn stroke(pen: Pen, style: Str, width: F64) {
  pen.stroke_style = style
  pen.line_width = width
  pen.stroke()
}

// Fills what's been traced with a blend from one style to another.
pub fn fill_blend(pen: Pen, from: Point, to: Point, first: Str, last: Str) {
  blend = pen.create_linear_gradient(from.x, from.y, to.x, to.y)
  blend.add_color_stop(0, first)
  blend.add_color_stop(1, last)
  pen.fill_style = blend
  pen.fill()
}

// A round smudge that fades out at its edge.
pub fn smudge(pen: Pen, middle: Point, radius: F64, paint: Color, alpha: F64) {
  blend = pen.create_radial_gradient(middle.x, middle.y, radius * 0.3, middle.x, middle.y, radius)
  blend.add_color_stop(0, paint.css(alpha: alpha))
  blend.add_color_stop(1, paint.css(alpha: 0.0))
  trace_circle(pen, middle, radius)
  pen.fill_style = blend
  pen.fill()
}

// The sign for a find, on the map and the chart.
pub fn paint_find(pen: Pen, middle: Point, radius: F64) {
  trace_circle(pen, middle, radius)
  stroke(pen, color.shadow.css(), radius / 2.0)
  fill(pen, color.found.css())
}

// The sign for a miss is a cross, so that it isn't told by color alone.
pub fn paint_miss(pen: Pen, middle: Point, radius: F64) {
  for (paint, width) in [(color.shadow, radius), (color.missed, radius * 0.6)] {
    for arm in [Point { x: radius, y: radius } * 0.8, Point { x: radius, y: -radius } * 0.8] {
      trace(pen, [middle - arm, middle + arm])
      stroke(pen, paint.css(), width)
    }
  }
}
