// Nothing of the page's own lies over a patch.
import test_tabs { BoundingBox, BrowserTab, css, role, wait }
import ./helpers/page { click_at, finish_here, is_drawn_at, open_survey, progress }
import ./helpers/surveys { on_object, waved_on }
import ./plan { Plan }

with test_tabs

fn is_in_window(box: BoundingBox, width: Int, height: Int) -> Bool {
  box.x >= 0.0
    and box.y >= 0.0
    and box.x + box.width <= F64(width)
    and box.y + box.height <= F64(height)
}

fn save_failure() -> Text { css("[role=alert]", showing: "couldn't be saved") }

test "with storage full, the player is told so, and can still mark a key at the foot of the patch" {
  set_time_limit(2m)
  (width, height) = each((844, 340), (390, 664), (1280, 800))
  tab = open_survey(waved_on(102, 30))
  tab.resize(width, height)
  tab.click("Keep searching")
  with_room = tab.bounding_box(css(".mud"))
  tab.set_storage_full(true)
  wait(1s)
  tab.press("space")
  expect is_in_window(tab.bounding_box(save_failure()), width, height)

  wait(1s)
  expect progress(tab) == ["Patch 18 of 36"]
  expect tab.bounding_box(css(".mud")) == with_room and is_in_window(with_room, width, height)
  expect not tab.bounding_box(save_failure()).overlaps(with_room)
  click_at(tab, on_object(Plan(102, :short).patches[31]))
  expect tab.texts(css(".caption p")) == ["A key!"]
}

// Each layout in style.css, at its edges and on common screens.
const windows = [
  (320, 568), (360, 640), (390, 664), (568, 320), (641, 320), (683, 657), (844, 340), (896, 512),
  (801, 513), (897, 1100), (1280, 800), (1920, 1080),
]

// Where the patch and the buttons are in each of those windows. No notice may lie over any of them.
fn layouts(tab: BrowserTab, parts: Str, is_told: Bool) -> List<List<BoundingBox>> {
  windows.map(((width, height)) => {
    tab.resize(width, height)
    boxes = tab.bounding_boxes(parts)
    expect tab.count(save_failure()) == Int(is_told)
    if is_told {
      expect is_in_window(tab.bounding_box(save_failure()), width, height)
      for notice in tab.bounding_boxes(role(:alert)) {
        expect not boxes.any(box => box.overlaps(notice))
      }
    }

    boxes
  })
}

test "in any window, a failed save is in view, and moves or covers no patch and none of its buttons" {
  set_time_limit(3m)
  is_practice = each(false, true)
  seen = [false, true].map(is_full => {
    tab = open_survey(waved_on(102, 30))
    tab.click("Keep searching")
    tab.set_storage_full(is_full)
    wait(1s)
    tab.click("Pause")
    tab.click(if is_practice { "Home" } else { "Keep searching" })
    boxes = layouts(tab, css(".mud, .caption button"), is_full)
    tab.close()
    boxes
  })

  expect seen[0] == seen[1]
}

test "a survey whose end couldn't be saved says so in its results, and not in a second look" {
  set_time_limit(2m)
  tab = open_survey(waved_on(102, 32))
  tab.resize(844, 340)
  tab.set_storage_full(true)
  finish_here(tab)
  expect is_in_window(tab.bounding_boxes(save_failure())[0], 844, 340)
  tab.click(css(".walked-past li:last-child button"))
  expect tab.count(css(".viewer .quadrat")) == 1
  expect tab.count(css(".viewer [role=alert], :popover-open")) == 0
}

fn second_look_at_duck() -> BrowserTab {
  tab = open_survey(waved_on(118, 100))
  tab.click(css(".walked-past [aria-label='A rubber duck, Ferry Landing, patch 13']"))
  tab
}

test "a second look shows a duck in the patch's corner, and can still be zoomed" {
  set_time_limit(2m)
  (width, height) = each((390, 664), (844, 340), (1280, 800))
  tab = second_look_at_duck()
  tab.resize(width, height)
  wait(1s)
  whole = tab.bounding_box(css(".quadrat"))
  expect not tab.bounding_boxes(css(".viewer button")).any(box => box.overlaps(whole))
  expect is_in_window(whole, width, height)
  expect is_drawn_at(tab, css(".ring"), on_object(Plan(118, :short).patches[12]))

  for (button, scale) in [
    ("Zoom in", 2.0), ("Zoom in", 3.0), ("Zoom out", 1.5), ("Show all", 1.0),
  ] {
    tab.click(button)
    wait(1s)
    expect (tab.bounding_box(css(".quadrat")).width - scale * whole.width).abs() < 1.0
  }
}

test "in any window, zoomed or not, a second look's patch and controls are all in view and apart" {
  set_time_limit(3m)
  tab = second_look_at_duck()
  if each(false, true) { tab.click("Zoom in") }
  wait(1s)
  for (width, height) in windows {
    tab.resize(width, height)
    parts = tab.bounding_boxes(css(".viewer :is(.zoomable-frame, .latest, button, label)"))
    expect parts.size == 8 and parts.all(box => is_in_window(box, width, height))
    for i, box in parts { expect not parts[..i].any(other => other.overlaps(box)) }
  }
}

test "a second look is zoomed and turned by keys, and turned by a swipe" {
  set_time_limit(2m)
  (width, height) = each((390, 664), (844, 340))
  tab = second_look_at_duck()
  tab.resize(width, height)
  frame = css(".zoomable-frame")
  (whole, duck) = (tab.bounding_box(css(".quadrat")), tab.texts(css(".viewer .latest")))
  for (key, is_whole) in [("+", false), ("0", true)] {
    tab.press_in(frame, key)
    wait(1s)
    expect (tab.bounding_box(css(".quadrat")) == whole) == is_whole
  }

  tab.finger_down(frame, 250.0, 100.0)
  tab.finger_move(frame, 20.0, 100.0)
  tab.finger_up()
  wait(1s)
  expect tab.texts(css(".viewer .latest")) != duck
  tab.press_in(frame, "left")
  expect tab.texts(css(".viewer .latest")) == duck
}
