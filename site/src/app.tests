import test_tabs { css, open_tab }
import ./helpers/page { click_at, is_drawn_at }
import ./helpers/surveys { on_mud, on_object }
import ./point { Point }
import ./practice
import ./target { Spot }

with test_tabs

test "a practice patch can be missed, and then found" {
  tab = open_tab("/")
  click_at(tab, on_mud(practice.patch(0)))
  expect tab.texts(css(".caption p")) == ["Not there. Something is half buried here. Click on it."]
  expect is_drawn_at(tab, css(".cross"), on_mud(practice.patch(0)))
  click_at(tab, Spot { x: 560, y: 730 })
  expect is_drawn_at(tab, css(".cross"), Spot { x: 560, y: 730 })

  click_at(tab, on_object(practice.patch(0)))
  expect tab.texts(css(".caption p")) == ["An anchor! Nobody had tied on the other end."]
  expect tab.count(css(".cross")) == 0 and tab.count(css(".lifted")) == 1
}

test "Show me rings the object, which then can't be claimed as a find" {
  tab = open_tab("/")
  tab.click("Show me")
  tab.click("Try another")
  tab.click("Show me")
  expect is_drawn_at(tab, css(".ring"), on_object(practice.patch(1)))
  click_at(tab, on_object(practice.patch(1)))
  expect tab.texts(css(".caption strong")) == ["A key."]
}

test "a bottle is painted where it's judged to be, with its low end under the mud" {
  tab = open_tab("/")
  for label in ["Show me", "Try another", "Show me", "Try another"] { tab.click(label) }
  bottle = practice.patch(2).target else panic("a practice patch is empty")
  scale = tab.bounding_box(css(".mud")).width / 800.0
  is_green = [31.0, 12.0, -46.0].map(x => {
    at = (bottle.at.point() + bottle.specimen.pose.place(Point { x, y: 2.0 })) * scale
    color = tab.color_at(css(".mud"), at.x, at.y)
    color.g > color.r
  })

  expect is_green == [true, true, false]
}
