// Reads a painted patch back, by the points of the thing that lies in it.
import test_tabs { BrowserTab, TestColor, css, wait }
import ../plan { Plan }
import ../point { Point }
import ../route { Length }
import ../target { Target }
import ./page { finish_here, open_patch, open_survey }
import ./surveys { object_at, waved_on }

// A canvas that shows a square of a patch, which is `span` across.
pub data Picture { tab: BrowserTab, canvas: Text, corner: Point, span: F64 }

// The picture's color at each of these points of the patch.
fn Picture.colors_at(self, points: [Point]) -> List<TestColor> {
  scale = @tab.bounding_box(@canvas).width / @span
  points.map(point => {
    at = (point - @corner) * scale
    @tab.color_at(@canvas, at.x, at.y)
  })
}

// The same, at points of the object's drawing.
pub fn Picture.colors_of(self, object: Target, points: [Point]) -> List<TestColor> {
  @colors_at(points.map(point => object.at.point() + object.specimen.pose.place(point)))
}

// How light a color is, from 0 to 255.
fn shade(color: TestColor) -> F64 {
  0.3 * F64(color.r) + 0.59 * F64(color.g) + 0.11 * F64(color.b)
}

pub fn Picture.shades_at(self, points: [Point]) -> List<F64> { @colors_at(points).map(shade) }

pub fn Picture.shades_of(self, object: Target, points: [Point]) -> List<F64> {
  @colors_of(object, points).map(shade)
}

// The grain and the smears move any one pixel, so a test goes by several.
pub fn median(take shades: List<F64>) -> F64 {
  shades.sort_with((a, b) => a < b)
  shades[shades.size / 2]
}

// A patch as it's searched, on a sharp screen.
pub fn search(seed: Int, length: Length, position: Size) -> Picture {
  tab = open_survey(waved_on(seed, position, length: length))
  tab.resize(1280, 800, pixel_ratio: 2.0)
  wait(1s)
  tab.click(css(".caption .primary"))
  Picture { tab, canvas: css(".mud"), corner: Point {}, span: 800.0 }
}

pub fn close_up(tab: BrowserTab, canvas: Str, object: Target) -> Picture {
  span = F64(object.specimen.pose.size + 70)
  middle = object.bounds().middle()
  corner = Point {
    x: (middle.x - span / 2.0).clamp(0.0, 800.0 - span),
    y: (middle.y - span / 2.0).clamp(0.0, 800.0 - span),
  }

  Picture { tab, canvas, corner, span }
}

// An object's patch and then its close-up, as they're shown to someone who waves on everything.
pub fn look_at(seed: Int, length: Length, position: Size, look: fn(Picture, Target)) {
  object = object_at(Plan(seed, length), position)
  tab = open_patch(seed, position, length: length)
  wait(500ms)
  look(Picture { tab, canvas: css(".mud"), corner: Point {}, span: 800.0 }, object)

  tab.press("space")
  tab.press("escape")
  finish_here(tab)
  wait(1s)
  look(close_up(tab, css(".walked-past li:last-child canvas"), object), object)
  tab.close()
}
