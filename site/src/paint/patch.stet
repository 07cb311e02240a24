// Paints a whole patch.
import browser
import ../plan { Patch }
import ../scenery { Scenery }
import ../target { side }
import ./brush
import ./grain
import ./ground

pub fn paint(canvas: HTMLCanvasElement, patch: Patch, pixels: Int) {
  pen = brush.prepare(canvas, pixels, pixels, F64(side)) else return
  scenery = Scenery(patch.seed, patch.target)
  ground.paint(pen, scenery)
  grain.cover(pen, F64(side), scenery.grain_turn)
}
