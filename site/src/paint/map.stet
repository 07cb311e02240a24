// Paints the drained reservoir from above, and the route round it.
import browser
import random
import ../at_random
import ../findings { Visit }
import ../lines { path }
import ../point { Point }
import ../reservoir { along, contour }
import ../route { Length, Shore }
import ./brush { Pen, away_from_sun, fill, stroke, trace }
import ./color { mud, rgb, shadow, sunlight, wet_mud }
import ./grain

const grass = rgb(0x4a5536)
const water = rgb(0x5d8589)

fn prepare(canvas: HTMLCanvasElement) -> Pen? { brush.prepare(canvas, 1400, 1120, reservoir.width) }

pub fn paint_land(canvas: HTMLCanvasElement) {
  pen = prepare(canvas) else return
  paint_hills(pen)
  paint_bed(pen)
  paint_river(pen)
  paint_landmarks(pen)
  grain.cover(pen, reservoir.width, 0.0, strength: 0.45)
  for shore in Shore.all { paint_name(pen, shore) }
}

fn paint_hills(pen: Pen) {
  pen.fill_style = (grass * 0.7).css()
  pen.fill_rect(0, 0, reservoir.width, reservoir.height)
  for step in 0..6 {
    trace(pen, contour(1.66 - 0.11 * F64(step)))
    fill(pen, (grass * (0.75 + 0.06 * F64(step))).css())
  }

  var rng = random.new(2)
  for _ in 0..900 {
    turn = rng.float()
    if (turn * 44.0).sin() + (turn * 19.0).sin() < at_random.between(edit rng, -1.2, 0.8) {
      continue
    }

    tree = reservoir.at(turn, at_random.between(edit rng, 1.07, 1.6))
    radius = at_random.between(edit rng, 3.5, 8.0)
    brush.trace_circle(pen, tree + away_from_sun * 2.5, radius)
    fill(pen, shadow.css(alpha: 0.4))
    brush.trace_circle(pen, tree, radius)
    fill(pen, (grass * at_random.between(edit rng, 0.7, 1.25)).css())
  }
}

// The water left a ring at each level as it fell, and the mud is darker where it went last.
fn paint_bed(pen: Pen) {
  for step in 0..11 {
    trace(pen, contour(1.0 - 0.075 * F64(step)))
    fill(
      pen,
      if step == 0 {
        mud.toward(sunlight, 0.35).css()
      } else {
        mud.toward(wet_mud, 0.09 * F64(step)).css()
      },
    )
    stroke(pen, shadow.css(alpha: 0.16), 1.2)
  }
}

fn paint_river(pen: Pen) {
  river = path("""
    M 440 -10 Q 400 40 415 90 Q 440 150 395 190 Q 350 235 400 280 Q 440 330 395 380
    Q 360 430 400 470 Q 425 505 400 560 Q 385 610 410 650
    """)
  for (width, paint) in [(11.0, wet_mud * 0.8), (5.0, water)] {
    trace(pen, river)
    stroke(pen, paint.css(), width)
  }

  trace(pen, contour(0.13))
  fill(pen, water.css())
}

fn paint_landmarks(pen: Pen) {
  pen.line_cap = :butt
  paint_raised(pen, List.filled_by(13, i => reservoir.at(F64(i - 6) * 0.006, 1.0)), 0xcfc8b8, 14.0)
  paint_raised(pen, [along(:landing, 0.5, 1.08), along(:landing, 0.5, 0.94)], 0x6b4a2c, 11.0)
  paint_raised(
    pen,
    [along(:reach, 0.42, 2.0), along(:reach, 0.45, 1.2), along(:reach, 0.4, 0.95)],
    0x8b857a,
    7.0,
  )
  for i in 0..7 {
    corner = along(:village, 0.05 + 0.14 * F64(i), if i % 2 == 0 { 0.74 } else { 0.66 })
    walls =
      path("M -6 4 L -6 -5 L 7 -5 L 7 5 L 0 5").map(point => corner + point.turned(F64(i) * 1.4))
    paint_raised(pen, walls, 0xcfc8b8, 2.5)
  }
}

fn paint_raised(pen: Pen, line: [Point], hex: Int, width: F64) {
  trace(pen, line, shift: away_from_sun * 2.5)
  stroke(pen, shadow.css(alpha: 0.5), width)
  trace(pen, line)
  stroke(pen, rgb(hex).css(), width)
}

table name_place(shore: Shore) -> Point {
  :landing => Point { x: 285.0, y: 440.0 }
  :flats   => Point { x: 268.0, y: 250.0 }
  :reach   => Point { x: 535.0, y: 272.0 }
  :village => Point { x: 515.0, y: 392.0 }
}

fn paint_name(pen: Pen, shore: Shore) {
  at = name_place(shore)
  pen.font = "italic 25px Georgia, 'Liberation Serif', serif"
  pen.text_align = :center
  pen.line_width = 5
  pen.stroke_style = shadow.css(alpha: 0.55)
  pen.stroke_text(shore.title, at.x, at.y)
  pen.fill_style = color.of_ground(shore.ground).toward(sunlight, 0.3).css()
  pen.fill_text(shore.title, at.x, at.y)
}

// A dot for each patch. Misses look like any other patch that's been passed, until they're
// revealed.
pub fn paint_route(canvas: HTMLCanvasElement, length: Length, visits: [Visit], shows_misses: Bool) {
  pen = prepare(canvas) else return
  places = reservoir.patch_places(length)
  for position, place in places {
    brush.trace_circle(pen, place, 3.0)
    fill(pen, if position < visits.size { sunlight.css() } else { shadow.css(alpha: 0.5) })
  }

  for visit in visits {
    if visit.outcome == :found { brush.paint_find(pen, places[visit.position], 7.0) }
    if visit.outcome.is_miss() and shows_misses {
      brush.paint_miss(pen, places[visit.position], 8.0)
    }
  }

  if not shows_misses and places.get(visits.size) is some(here) {
    brush.trace_circle(pen, here, 12.0)
    stroke(pen, shadow.css(), 8.0)
    stroke(pen, color.flag.css(), 4.5)
  }
}
