// A patch to search, which is marked by a click, a tap, or the arrow keys and Enter.
import browser
import ../paint/patch as patch_painter
import ../plan { Patch }
import ../target { Spot, side }
import ./pictures { Canvas, Pinned, sharp_pixels }

// This is less than twice a mark's slack, so the sight can reach any object.
const sight_step = 40

table direction_of(key: Str) -> (Int, Int)? {
  "ArrowLeft"  => (-1, 0)
  "ArrowRight" => (1, 0)
  "ArrowUp"    => (0, -1)
  "ArrowDown"  => (0, 1)
  else         => none
}

fn spot_under(event: PointerEvent) -> Spot {
  Spot {
    x: (event.x * F64(side) / event.width).to_int_clamped(0, side),
    y: (event.y * F64(side) / event.height).to_int_clamped(0, side),
  }
}

// It doesn't follow a change of patch, so give it a key that changes with that.
pub view Quadrat(
  patch: Patch,
  label: Str,
  takes_focus: Bool,
  children: view(),
  on.mark: Spot,
  on.painted,
  on.lost,
  ...div,
) {
  var sight: Spot? = none
  var is_lost = false

  fn press(key: KeyEvent) {
    if @is_lost { return }
    if key.key == "Enter" and not key.repeat and @sight is some(spot) { on.mark(spot) }
    (across, down) = direction_of(key.key) else return
    key.prevent_default()
    from = @sight else Spot { x: side / 2, y: side / 2 }
    @sight = Spot {
      x: (from.x + across * sight_step).clamp(0, side),
      y: (from.y + down * sight_step).clamp(0, side),
    }
  }

  <div class="quadrat" ...>
    <Canvas
      class="mud"
      role="button"
      tabindex="0"
      autofocus={takes_focus}
      aria-label="{label}. The arrow keys aim, and Enter marks a find."
      on.paint={
        patch_painter.paint(value, patch, sharp_pixels())
        @is_lost = false
        on.painted()
      }
      on.lost={
        @is_lost = true
        on.lost()
      }
      on.click={on.mark(spot_under(event))}
      on.keydown={press(event)}
    />
    if @sight is some(spot) { <Pinned class="sight" at={spot.point()}/> }
    children()
    if @is_lost {
      <p class="cover">"Waiting for the browser's graphics to come back."</p>
    }
  </div>
}
