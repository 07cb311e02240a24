// Paints a patch's mud, and the clutter on it.
import browser
import ../cracks { Plate }
import ../point { Point, polar }
import ../scenery { Branch, Print, Scenery, Stone }
import ../target { side }
import ./brush { Pen, away_from_sun, fill, fill_blend, smudge, stroke }
import ./color { mud, shadow, sunlight, wet_mud }

// Stones come in the colors of rust, brass and glass too, so that color alone gives nothing away.
const stone_colors = [
  0x77746c, 0x5d6264, 0x8d8572, 0x84553a, 0x4a4843, 0xa39c88, 0x5c6a55, 0x94793f, 0x6f6556,
]

const wood_colors = [0x4d3a28, 0x5a5044, 0x3b342c, 0x9a8c74, 0x5e422c]
const stain_colors = [0x4e3f2d, 0x5a4a35, 0xc4b392, 0x5f6238, 0xb5a17c, 0x7d5a38]

pub fn paint(pen: Pen, scenery: Scenery) {
  pen.fill_style = wet_mud.toward(shadow, 0.55).css()
  pen.fill_rect(0, 0, side, side)
  for plate in scenery.plates { paint_plate(pen, plate) }
  for line in scenery.hairlines { paint_groove(pen, line, 0.8) }
  for stain in scenery.stains {
    smudge(pen, stain.middle, stain.radius, color.pick(stain_colors, stain.tint), 0.3)
  }

  for print in scenery.prints { paint_print(pen, print) }
  for stone in scenery.stones { paint_stone(pen, stone) }
  for branch in scenery.branches { paint_branch(pen, branch) }
}

// A plate curls up as it dries, so its rim catches the sun and its hollow is shaded on that side.
fn paint_plate(pen: Pen, plate: Plate) {
  tone = mud.toward(sunlight, 0.12 * plate.shade)
  brush.trace(pen, plate.line, shift: away_from_sun * 1.2)
  fill(pen, wet_mud.css())
  brush.trace(pen, plate.line, shift: away_from_sun * -0.5)
  fill(pen, tone.toward(sunlight, 0.32).css())
  brush.trace(pen, plate.line, shift: away_from_sun * 0.5)
  reach = away_from_sun * 45.0
  fill_blend(
    pen,
    plate.middle - reach,
    plate.middle + reach,
    (tone * 0.93).css(),
    (tone * 1.05).css(),
  )
}

fn paint_groove(pen: Pen, line: [Point], width: F64) {
  brush.trace(pen, line, shift: away_from_sun * width)
  stroke(pen, sunlight.css(alpha: 0.2), width)
  brush.trace(pen, line)
  stroke(pen, shadow.css(alpha: 0.38), width)
}

fn paint_print(pen: Pen, print: Print) {
  for (splay, length) in [(-0.7, 11.0), (0.0, 13.0), (0.7, 11.0), (3.1, 6.0)] {
    paint_groove(pen, [print.at, print.at + polar(print.heading + splay, length)], 1.7)
  }
}

fn paint_stone(pen: Pen, stone: Stone) {
  tone = color.pick(stone_colors, stone.tint).toward(mud, 0.35)
  if stone.radius > 7.0 {
    smudge(pen, stone.middle + away_from_sun * 3.0, stone.radius * 1.35, wet_mud, 0.5)
  }

  // An object has a dark rim and some straight edges, so stones need those too.
  trace_stone(pen, stone, 0.8 + stone.radius / 16.0)
  fill(pen, shadow.css(alpha: 0.55))
  if stone.radius > 7.0 {
    stroke(pen, wet_mud.toward(shadow, 0.5).css(alpha: 0.7), 2.0 + stone.radius / 14.0)
  }

  trace_stone(pen, stone, -0.7)
  fill(pen, tone.toward(sunlight, 0.35).css())

  trace_stone(pen, stone, 0.0)
  reach = away_from_sun * stone.radius
  fill_blend(
    pen,
    stone.middle - reach,
    stone.middle + reach,
    (tone * 1.25).css(),
    (tone * 0.62).css(),
  )
  if stone.radius > 7.0 { paint_silt(pen, stone) }
}

fn trace_stone(pen: Pen, stone: Stone, offset: F64) {
  rounding = if stone.is_shard { 0.06 } else { 0.35 }
  brush.trace_rounded(pen, stone.line, rounding, shift: away_from_sun * offset)
}

// The low end of a large stone sinks into the mud, as an object's does.
fn paint_silt(pen: Pen, stone: Stone) {
  low_end = polar(stone.sunk_toward, stone.radius)
  brush.trace_rounded(pen, stone.line.map(corner => stone.middle.toward(corner, 1.28)), 0.2)
  fill_blend(
    pen,
    stone.middle,
    stone.middle + low_end * 0.7,
    mud.css(alpha: 0.0),
    (mud * 0.94).css(alpha: 0.92),
  )
}

fn paint_branch(pen: Pen, branch: Branch) {
  tone = color.pick(wood_colors, branch.tint).toward(mud, 0.25)
  for limb in branch.limbs {
    stroke_tapered(
      pen,
      limb.line,
      away_from_sun * (0.6 + limb.width / 6.0),
      wet_mud.toward(shadow, 0.4).css(),
      limb.width + 2.5,
    )
  }

  for limb in branch.limbs {
    stroke_tapered(pen, limb.line, Point {}, tone.css(), limb.width)
    stroke_tapered(
      pen,
      limb.line,
      away_from_sun * (-limb.width / 4.0),
      tone.toward(sunlight, 0.22).css(),
      limb.width / 3.0,
    )
  }
}

fn stroke_tapered(pen: Pen, line: [Point], shift: Point, style: Str, width: F64) {
  for i in 1..line.size {
    brush.trace(pen, line[i - 1..i + 1], shift: shift)
    stroke(pen, style, width * (1.0 - 0.5 * F64(i) / F64(line.size)))
  }
}
