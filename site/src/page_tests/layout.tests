// That each screen fits its window, and that no alert lies over a patch.
import test_tabs { BoundingBox, BrowserTab, css, open_tab, role, wait }
import ../helpers/page { click_at, finish_here, is_in_window, open_survey, progress, windows }
import ../helpers/surveys { hasty_answers, on_object, short_survey, sooner_in_sparse, waved_on }
import ../plan { Plan }

with test_tabs

test "on a phone, either way up, the patch and its button are both in view" {
  (width, height) = each((360, 640), (844, 390))
  tab = open_tab("/")
  tab.resize(width, height)
  expect not tab.overflows_horizontally(css("html"))
  tab.click("Short survey")
  expect not tab.bounding_box(css(".briefing .map"))
    .overlaps(tab.bounding_box(css(".briefing-words h2")))
  tab.click("Search this shore")
  for box in [tab.bounding_box(css(".mud")), tab.bounding_box("Wave on")] {
    expect box.y >= 0.0 and box.y + box.height <= F64(height) and box.x + box.width <= F64(width)
  }
}

test "in half of a small laptop's screen, the patch is large and its buttons fit under it" {
  tab = open_survey(waved_on(3, 50))
  tab.resize(683, 657)
  wait(1s)
  expect not tab.overflows_horizontally(css(".caption"))
  tab.click("Search this shore")
  expect tab.bounding_box(css(".mud")).width >= 400.0
}

test "in any window the buttons fit, and a larger window than a phone's has no smaller a patch" {
  set_time_limit(5m)
  tab = open_survey(waved_on(3, 50))
  tab.resize(360, 640)
  wait(1s)
  if each(false, true) { tab.click("Search this shore") }
  on_phone = tab.bounding_box(css(".quadrat")).width
  for width in [320, 360, 568, 640, 641, 700, 760, 800, 801, 896, 897, 1280] {
    for height in [320, 512, 513, 640, 790, 1100] {
      tab.resize(width, height)
      expect not tab.overflows_horizontally(css("html, .caption"))
      if width >= 360 and height >= 640 {
        expect tab.bounding_box(css(".quadrat")).width >= on_phone
      }
    }
  }
}

test "a briefing's three buttons fit a phone" {
  tab = open_survey(waved_on(3, 50))
  tab.resize(360, 640)
  expect tab.count(css(".caption button")) == 3 and not tab.overflows_horizontally(css(".caption"))
}

test "the report fits a phone" {
  tab = open_survey(short_survey(3, hasty_answers()))
  tab.resize(360, 640)
  expect not tab.overflows_horizontally(css("html"))
}

test "the verdicts are near the headline, on a phone too" {
  tab = open_survey(short_survey(6, sooner_in_sparse(6)))
  for width in [1280, 390] {
    tab.resize(width, 800)
    expect tab.bounding_box(css(".on-pace h2")).y < 700.0
  }
}

fn save_failure() -> Text { css("[role=alert]", showing: "couldn't be saved") }

test "with storage full, the player is told so, and can still mark a key at the foot of the patch" {
  set_time_limit(2m)
  (width, height) = each((844, 340), (390, 664), (1280, 800))
  tab = open_survey(waved_on(102, 30))
  tab.resize(width, height)
  tab.click("Keep searching")
  with_room = tab.bounding_box(css(".mud"))
  tab.set_storage_full(true)
  wait(1s)
  tab.press("space")
  expect is_in_window(tab.bounding_box(save_failure()), width, height)

  wait(1s)
  expect progress(tab) == ["Patch 18 of 36"]
  expect tab.bounding_box(css(".mud")) == with_room and is_in_window(with_room, width, height)
  expect not tab.bounding_box(save_failure()).overlaps(with_room)
  click_at(tab, on_object(Plan(102, :short).patches[31]))
  expect tab.texts(css(".caption p")) == ["A key!"]
}

// Where the patch and the buttons are in each of the windows. No notice may lie over any of them.
fn layouts(tab: BrowserTab, parts: Str, is_told: Bool) -> List<List<BoundingBox>> {
  windows.map(((width, height)) => {
    tab.resize(width, height)
    boxes = tab.bounding_boxes(parts)
    expect tab.count(save_failure()) == Int(is_told)
    if is_told {
      expect is_in_window(tab.bounding_box(save_failure()), width, height)
      for notice in tab.bounding_boxes(role(:alert)) {
        expect not boxes.any(box => box.overlaps(notice))
      }
    }

    boxes
  })
}

test "in any window, a failed save is in view, and moves or covers no patch and none of its buttons" {
  set_time_limit(3m)
  is_practice = each(false, true)
  seen = [false, true].map(is_full => {
    tab = open_survey(waved_on(102, 30))
    tab.click("Keep searching")
    tab.set_storage_full(is_full)
    wait(1s)
    tab.click("Pause")
    tab.click(if is_practice { "Home" } else { "Keep searching" })
    boxes = layouts(tab, css(".mud, .caption button"), is_full)
    tab.close()
    boxes
  })

  expect seen[0] == seen[1]
}

test "a survey whose end couldn't be saved says so in its results, and not in a second look" {
  set_time_limit(2m)
  tab = open_survey(waved_on(102, 32))
  tab.resize(844, 340)
  tab.set_storage_full(true)
  finish_here(tab)
  expect is_in_window(tab.bounding_boxes(save_failure())[0], 844, 340)
  tab.click(css(".walked-past li:last-child button"))
  expect tab.count(css(".viewer .quadrat")) == 1
  expect tab.count(css(".viewer [role=alert], :popover-open")) == 0
}
