// Paints a patch, or a close-up of its object.
import browser
import ../plan { Patch }
import ../point { Point }
import ../scenery { Scenery }
import ../target { side }
import ./brush
import ./grain
import ./ground
import ./object

pub fn paint(canvas: HTMLCanvasElement, patch: Patch, pixels: Int) {
  paint_square(canvas, patch, pixels, Point {}, F64(side))
}

// The close-up is centered on the object, as nearly as the patch's edges allow.
pub fn paint_close_up(canvas: HTMLCanvasElement, patch: Patch, pixels: Int) {
  hidden = patch.target else return
  span = F64(hidden.specimen.pose.size) + 70.0
  corner = hidden.bounds().middle() - Point { x: span, y: span } / 2.0
  room = F64(side) - span
  paint_square(
    canvas,
    patch,
    pixels,
    Point { x: corner.x.clamp(0.0, room), y: corner.y.clamp(0.0, room) },
    span,
  )
}

fn paint_square(canvas: HTMLCanvasElement, patch: Patch, pixels: Int, corner: Point, span: F64) {
  pen = brush.prepare(canvas, pixels, pixels, span) else return
  pen.translate(-corner.x, -corner.y)
  scenery = Scenery(patch.seed, patch.target)
  ground.paint(pen, scenery)

  // The object comes after the clutter, so only its own mud can cover it.
  if patch.target is some(hidden) { object.paint_buried(pen, hidden, F64(pixels) / span) }
  grain.cover(pen, F64(side), scenery.grain_turn)
}
