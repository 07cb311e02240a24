import test_tabs { css, open_tab, wait }
import ./helpers/page { click_at, is_drawn_at, open_survey }
import ./helpers/surveys { on_mud, on_object, waved_on }
import ./point { Point }
import ./practice
import ./target { Spot }

with test_tabs

test "a practice patch can be missed, and then found" {
  tab = open_tab("/")
  click_at(tab, on_mud(practice.patch(0)))
  expect tab.texts(css(".caption p")) == ["Not there. Something is half buried here. Click on it."]
  expect is_drawn_at(tab, css(".cross"), on_mud(practice.patch(0)))
  click_at(tab, Spot { x: 560, y: 730 })
  expect is_drawn_at(tab, css(".cross"), Spot { x: 560, y: 730 })

  click_at(tab, on_object(practice.patch(0)))
  expect tab.texts(css(".caption p")) == ["An anchor! Nobody had tied on the other end."]
  expect tab.count(css(".cross")) == 0 and tab.count(css(".lifted")) == 1
}

test "Show me rings the object, which then can't be claimed as a find" {
  tab = open_tab("/")
  tab.click("Show me")
  tab.click("Try another")
  tab.click("Show me")
  expect is_drawn_at(tab, css(".ring"), on_object(practice.patch(1)))
  click_at(tab, on_object(practice.patch(1)))
  expect tab.texts(css(".caption strong")) == ["A key."]
}

test "a bottle is painted where it's judged to be, with its low end under the mud" {
  tab = open_tab("/")
  for label in ["Show me", "Try another", "Show me", "Try another"] { tab.click(label) }
  bottle = practice.patch(2).target else panic("a practice patch is empty")
  scale = tab.bounding_box(css(".mud")).width / 800.0
  is_green = [31.0, 12.0, -46.0].map(x => {
    at = (bottle.at.point() + bottle.specimen.pose.place(Point { x, y: 2.0 })) * scale
    color = tab.color_at(css(".mud"), at.x, at.y)
    color.g > color.r
  })

  expect is_green == [true, true, false]
}

test "on a phone, either way up, the patch and its button are both in view" {
  (width, height) = each((360, 640), (844, 390))
  tab = open_tab("/")
  tab.resize(width, height)
  expect not tab.overflows_horizontally(css("html"))
  tab.click("Short survey")
  expect not tab.bounding_box(css(".briefing .map")).overlaps(tab.bounding_box(css(".notice h2")))
  tab.click("Search this shore")
  for box in [tab.bounding_box(css(".mud")), tab.bounding_box("Wave on")] {
    expect box.y >= 0.0 and box.y + box.height <= F64(height) and box.x + box.width <= F64(width)
  }
}

test "in half of a small laptop's screen, the patch is large and its buttons fit under it" {
  tab = open_survey(waved_on(3, 50))
  tab.resize(683, 657)
  wait(1s)
  expect not tab.overflows_horizontally(css(".caption"))
  tab.click("Search this shore")
  expect tab.bounding_box(css(".mud")).width >= 400.0
}

test "in any window the buttons fit, and a larger window than a phone's has no smaller a patch" {
  set_time_limit(5m)
  tab = open_survey(waved_on(3, 50))
  tab.resize(360, 640)
  wait(1s)
  if each(false, true) { tab.click("Search this shore") }
  on_phone = tab.bounding_box(css(".quadrat")).width
  for width in [320, 360, 568, 640, 641, 700, 760, 800, 801, 896, 897, 1280] {
    for height in [320, 512, 513, 640, 790, 1100] {
      tab.resize(width, height)
      expect not tab.overflows_horizontally(css("html, .caption"))
      if width >= 360 and height >= 640 {
        expect tab.bounding_box(css(".quadrat")).width >= on_phone
      }
    }
  }
}
