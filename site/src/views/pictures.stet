// The canvases that several screens show, and the marks that go over them.
import browser
import ../paint/object
import ../point { Point }
import ../target { Spot, Target, side }
import ../things { Thing }

// A patch is never shown larger than the window, so that's as many pixels as it needs.
pub fn sharp_pixels() -> Int {
  (width, height) = Window.size()
  (F64(min(width, height)) * window.device_pixel_ratio).to_int_clamped(800, 1600)
}

fn percent(distance: F64) -> F64 { distance * 100.0 / F64(side) }

pub view Washed(thing: Thing, pixels: Int = 144) {
  <canvas
    class="washed"
    role="img"
    aria-label={thing.title()}
    title={thing.title()}
    key={thing}
    on.mount={object.paint_washed(element, thing, pixels)}
  ></canvas>
}

pub view Pinned(at: Point, children: view(), ...div) {
  <div style.left="{percent(at.x)}%" style.top="{percent(at.y)}%" ...>children()</div>
}

// Circles an object, and dims the rest of its patch.
pub view Ring(target: Target) {
  box = target.bounds()

  <Pinned class="ring" at={box.middle()} style.width="{percent(2.0 * box.radius() + 30.0)}%"/>
}

// A find comes up out of the mud, washed.
pub view Lifted(target: Target) {
  <Ring target={target}/>
  <Pinned
    class="lifted"
    at={target.bounds().middle()}
    style.width="{percent(F64(target.specimen.pose.size) * 1.25)}%"
  >
    <Washed thing={target.specimen.pose.thing} pixels={480}/>
  </Pinned>
}

// Where a mark was put on nothing.
pub view Cross(at: Spot) { <Pinned class="cross" at={at.point()}/> }
