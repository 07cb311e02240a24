// What the canvases show of the things.
import test_tabs { TestColor, css, open_tab }
import ./figures
import ./point { Point }
import ./things { Thing }
import ./tracing { clearance, trace_round }

with test_tabs

fn is_shadow(color: TestColor) -> Bool {
  (color.r - 50).abs() <= 2 and (color.g - 38).abs() <= 2 and (color.b - 25).abs() <= 2
}

// A washed picture is 116 units and 144 pixels across, so a pixel reaches 0.57 from its middle.
test "a washed thing stops, and its shadow begins, at the edge that's measured" {
  set_time_limit(5m)
  tab = open_tab("/")
  for thing in Thing.all {
    canvas = css(".shelf .washed:nth-child({Int(thing) + 1})")
    (parts, outline) = (figures.of(thing).parts, trace_round(thing))
    width = tab.bounding_box(canvas).width
    (padding, scale) = (0.08 * width, 0.84 * width / 144.0)
    var seen = Set<Bool>()
    for i in 0..outline.size by outline.size / 20 {
      near = (outline[i].middle + Point { x: 58.0, y: 58.0 }) * (144.0 / 116.0)
      for (x, y) in [(-0.5, -0.5), (1.5, 1.5), (0.5, -0.5), (0.5, 1.5), (-0.5, 0.5), (1.5, 0.5)] {
        pixel = Point { x: near.x.floor() + x, y: near.y.floor() + y }
        gap = clearance(parts, pixel * (116.0 / 144.0) - Point { x: 58.0, y: 58.0 })
        if not (0.6 < gap.abs() < 0.9) { continue }
        color = tab.color_at(canvas, padding + pixel.x * scale, padding + pixel.y * scale)
        expect is_shadow(color) == (gap > 0.0)
        seen.add(gap > 0.0)
      }
    }

    expect seen.size == 2
  }
}
