// Paints a whole patch.
import browser
import ../plan { Patch }
import ../scenery { Scenery }
import ../target { side }
import ./brush
import ./grain
import ./ground
import ./object

pub fn paint(canvas: HTMLCanvasElement, patch: Patch, pixels: Int) {
  pen = brush.prepare(canvas, pixels, pixels, F64(side)) else return
  scenery = Scenery(patch.seed, patch.target)
  ground.paint(pen, scenery)

  // The object comes after the clutter, so only its own mud can cover it.
  if patch.target is some(target) { object.paint_buried(pen, target, F64(pixels) / F64(side)) }
  grain.cover(pen, F64(side), scenery.grain_turn)
}
