// Paints a lost thing, either as it lies in the mud or once it's been washed.
import browser
import random
import ../at_random
import ../burial { Specimen }
import ../drawings { Part, Tone }
import ../point { Point, polar }
import ../pose { Pose }
import ../target { Target }
import ../things { Thing }
import ./brush { Pen, away_from_sun, fill, stroke }
import ./color { Color, mud, rgb, shadow, sunlight, wet_mud }

// How far the colors of a buried thing have gone toward the mud's, and those of its clean parts.
const grime = 0.56
const light_grime = 0.08

const fade_steps = 12

// The width of a part's lit edge, and of its shaded one.
const bevel = 0.8

// A thing's main color, and the color of its trim.
table colors_of(thing: Thing) -> (Int, Int) {
  :key        => (0xb8923c, 0xb8923c)
  :padlock    => (0xa8742f, 0x7d8284)
  :watch      => (0xb8923c, 0xb8923c)
  :spectacles => (0x5b3620, 0xa9c0bd)
  :horseshoe  => (0x80492c, 0x80492c)
  :scissors   => (0x8c3b2a, 0x66727a)
  :spanner    => (0x7a8488, 0x7a8488)
  :duck       => (0xd2a72e, 0xc25e22)
  :fork       => (0x66727a, 0x66727a)
  :bottle     => (0x3c6b4a, 0xcfc29b)
  :boot       => (0x44593f, 0x7f8a63)
  :teapot     => (0x5c7b91, 0xd8d2bf)
  :anchor     => (0x5d6468, 0x80492c)
  :sword      => (0x5f6c76, 0x9a7429)
  :guitar     => (0xb0722f, 0x4a3020)
  :bicycle    => (0x9c3c2b, 0x3a3733)
  :car        => (0x5c8a88, 0xb9cfcc)
}

fn color_of(thing: Thing, tone: Tone) -> Color {
  match tone {
    :main => rgb(colors_of(thing).0)
    :trim => rgb(colors_of(thing).1)
    :dark => rgb(0x2a2420)
    :pale => rgb(0xe6dfc9)
  }
}

// Paints the washed thing to fill a square canvas.
pub fn paint_washed(canvas: HTMLCanvasElement, thing: Thing, pixels: Int) {
  pen = brush.prepare(canvas, pixels, pixels, 116.0) else return
  pen.translate(58, 58)
  paint_drawing(pen, Pose { thing, size: 100, turn: 0, rise: 0, ripple: 0 }, 0.0)
}

// The object is painted on a layer of its own, so that mud can be put on it and nowhere else.
pub fn paint_buried(pen: Pen, target: Target, pixels_per_unit: F64) {
  specimen = target.specimen
  half = F64(specimen.pose.size) * 0.7
  layer =
    brush.scratch((2.0 * half * pixels_per_unit).to_int_clamped(1, 4096), 2.0 * half) else return
  layer.translate(half, half)
  paint_drawing(layer, specimen.pose, grime)
  weather(layer, specimen.pose)
  wipe(layer, specimen.pose)
  sink(layer, specimen)

  corner = target.at.point() - Point { x: half, y: half }
  pen.draw_image(layer.canvas, corner.x, corner.y, 2.0 * half, 2.0 * half)
}

fn paint_drawing(pen: Pen, pose: Pose, dirt: F64) {
  parts = drawings.of(pose.thing).parts
  for part in parts {
    if not part.is_detail { paint_shadow(pen, pose, part) }
  }

  for part in parts { paint_part(pen, pose, part, dirt) }
}

// The shadow is a little larger than its part, so the outline reads on the sunny side too.
fn paint_shadow(pen: Pen, pose: Pose, part: Part) {
  brush.trace(pen, part.line.map(point => pose.place(point)), shift: away_from_sun * 0.9)
  stroke(pen, wet_mud.toward(shadow, 0.7).css(), part.width * pose.scale() + 4.4)
}

// A part's lit and shaded edges are inside it, so that the picture has the outline that's measured.
fn paint_part(pen: Pen, pose: Pose, part: Part, dirt: F64) {
  paint = color_of(pose.thing, part.tone).toward(mud * 0.85, dirt)
  (line, width) = (part.line.map(point => pose.place(point)), part.width * pose.scale())
  (lit, shaded) = (paint.toward(sunlight, 0.3).css(), (paint * 0.65).css())
  brush.trace(pen, line)
  if part.is_detail {
    if width == 0.0 { fill(pen, paint.css()) } else { stroke(pen, paint.css(), width) }
  } else if width == 0.0 {
    fill(pen, lit)
    pen.save()
    for (offset, style) in [(bevel, shaded), (-bevel, paint.css())] {
      pen.clip()
      brush.trace(pen, line, shift: away_from_sun * offset)
      fill(pen, style)
    }

    pen.restore()
  } else {
    stroke(pen, shaded, width)
    brush.trace(pen, line, shift: away_from_sun * (-bevel / 2.0))
    stroke(pen, lit, width - bevel)
    brush.trace(pen, line)
    stroke(pen, paint.css(), width - 2.0 * bevel)
  }
}

// Adds the shading that a stone has, and thin smears of dirt that the shape shows through.
fn weather(layer: Pen, pose: Pose) {
  var rng = random.new(pose.ripple)
  layer.global_composite_operation = :source_atop
  reach = away_from_sun * 40.0 * pose.scale()
  brush.trace_circle(layer, Point {}, F64(pose.size))
  brush.fill_blend(layer, reach * -1.0, reach, sunlight.css(alpha: 0.08), shadow.css(alpha: 0.22))
  for i in 0..22 {
    middle = polar(at_random.angle(edit rng), at_random.between(edit rng, 0.0, 50.0) * pose.scale())
    radius = at_random.between(edit rng, 5.0, 14.0) * pose.scale()
    brush.smudge(layer, middle, radius, if i % 2 == 0 { mud } else { wet_mud }, 0.3)
  }
}

// Paints the clean parts again, over the smears.
fn wipe(layer: Pen, pose: Pose) {
  for part in drawings.of(pose.thing).parts {
    if part.is_clean { paint_part(layer, pose, part, light_grime) }
  }
}

// Coats what's below the mud line, and then fades that into the ground.
fn sink(layer: Pen, specimen: Specimen) {
  level = F64(specimen.mud_level)
  layer.global_composite_operation = :source_atop
  brush.trace(layer, specimen.pose.mud_line(level))
  stroke(layer, wet_mud.css(alpha: 0.5), 3.0)
  trace_below(layer, specimen.pose, level)
  fill(layer, mud.css(alpha: 0.72))

  layer.global_composite_operation = :destination_out
  for step in 0..fade_steps {
    trace_below(layer, specimen.pose, level - 1.0 - 2.0 * F64(step))
    fill(layer, shadow.css(alpha: 1.0 / F64(fade_steps - step)))
  }
}

fn trace_below(layer: Pen, pose: Pose, level: F64) {
  edge = pose.mud_line(level)
  downhill = pose.uphill() * -500.0
  brush.trace(layer, edge + [edge[edge.size - 1] + downhill, edge[0] + downhill])
}
