// That each screen fits its window, and that no alert lies over a patch.
import test_tabs { css, open_tab, wait }
import ../helpers/page { open_survey }
import ../helpers/surveys { waved_on }

with test_tabs

test "on a phone, either way up, the patch and its button are both in view" {
  (width, height) = each((360, 640), (844, 390))
  tab = open_tab("/")
  tab.resize(width, height)
  expect not tab.overflows_horizontally(css("html"))
  tab.click("Short survey")
  expect not tab.bounding_box(css(".briefing .map")).overlaps(tab.bounding_box(css(".notice h2")))
  tab.click("Search this shore")
  for box in [tab.bounding_box(css(".mud")), tab.bounding_box("Wave on")] {
    expect box.y >= 0.0 and box.y + box.height <= F64(height) and box.x + box.width <= F64(width)
  }
}

test "in half of a small laptop's screen, the patch is large and its buttons fit under it" {
  tab = open_survey(waved_on(3, 50))
  tab.resize(683, 657)
  wait(1s)
  expect not tab.overflows_horizontally(css(".caption"))
  tab.click("Search this shore")
  expect tab.bounding_box(css(".mud")).width >= 400.0
}

test "in any window the buttons fit, and a larger window than a phone's has no smaller a patch" {
  set_time_limit(5m)
  tab = open_survey(waved_on(3, 50))
  tab.resize(360, 640)
  wait(1s)
  if each(false, true) { tab.click("Search this shore") }
  on_phone = tab.bounding_box(css(".quadrat")).width
  for width in [320, 360, 568, 640, 641, 700, 760, 800, 801, 896, 897, 1280] {
    for height in [320, 512, 513, 640, 790, 1100] {
      tab.resize(width, height)
      expect not tab.overflows_horizontally(css("html, .caption"))
      if width >= 360 and height >= 640 {
        expect tab.bounding_box(css(".quadrat")).width >= on_phone
      }
    }
  }
}

test "a briefing's three buttons fit a phone" {
  tab = open_survey(waved_on(3, 50))
  tab.resize(360, 640)
  expect tab.count(css(".caption button")) == 3 and not tab.overflows_horizontally(css(".caption"))
}
