import test_tabs { css, open_tab }
import ./point { Point }
import ./practice

with test_tabs

test "a bottle is painted where it's judged to be, with its low end under the mud" {
  tab = open_tab("/")
  for label in ["Show me", "Try another", "Show me", "Try another"] { tab.click(label) }
  bottle = practice.patch(2).target else panic("a practice patch is empty")
  scale = tab.bounding_box(css(".mud")).width / 800.0
  is_green = [31.0, 12.0, -46.0].map(x => {
    at = (bottle.at.point() + bottle.specimen.pose.place(Point { x, y: 2.0 })) * scale
    color = tab.color_at(css(".mud"), at.x, at.y)
    color.g > color.r
  })

  expect is_green == [true, true, false]
}
