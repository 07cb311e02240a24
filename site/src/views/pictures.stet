// The canvases that several screens show, and the marks that go over them.
import browser
import ../paint/object
import ../point { Point }
import ../target { Spot, Target, side }
import ../things { Thing }

// A patch is never shown larger than the window, so that's as many pixels as it needs.
pub fn sharp_pixels() -> Int {
  (width, height) = Window.size()
  (F64(min(width, height)) * window.device_pixel_ratio).to_int_clamped(800, 1600)
}

fn percent(distance: F64) -> F64 { distance * 100.0 / F64(side) }

// Every picture is on one of these. A reset of the browser's graphics wipes a canvas, so it's
// painted again once they're back. One that `follows_size` is also painted whenever that changes.
pub view Canvas(on.paint: HTMLCanvasElement, on.lost, follows_size: Bool = false, ...canvas) {
  fn keep_painted(surface: HTMLCanvasElement) {
    surface.on_contextlost(_ => on.lost())
    surface.on_contextrestored(_ => {
      // Chromium smooths edges a little differently on a canvas that has kept its size.
      surface.width = 0
      on.paint(surface)
    })

    if follows_size {
      ResizeObserver(_ => on.paint(surface)).observe(surface)
    } else {
      on.paint(surface)
    }
  }

  <canvas on.mount={keep_painted(element)} ...></canvas>
}

pub view Washed(thing: Thing, pixels: Int = 144) {
  <Canvas
    class="washed"
    role="img"
    aria-label={thing.title()}
    title={thing.title()}
    key={thing}
    on.paint={object.paint_washed(value, thing, pixels)}
  />
}

pub view Pinned(at: Point, children: view(), ...div) {
  <div style.left="{percent(at.x)}%" style.top="{percent(at.y)}%" ...>children()</div>
}

// Circles an object, and dims the rest of its patch.
pub view Ring(target: Target) {
  box = target.bounds()

  <Pinned class="ring" at={box.middle()} style.width="{percent(2.0 * box.radius() + 30.0)}%"/>
}

// A find comes up out of the mud, washed.
pub view Lifted(target: Target) {
  <Ring target={target}/>
  <Pinned
    class="lifted"
    at={target.bounds().middle()}
    style.width="{percent(F64(target.specimen.pose.size) * 1.25)}%"
  >
    <Washed thing={target.specimen.pose.thing} pixels={480}/>
  </Pinned>
}

// Where a mark was put on nothing.
pub view Cross(at: Spot) { <Pinned class="cross" at={at.point()}/> }
