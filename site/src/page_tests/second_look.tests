// The dialog that shows a whole patch again, from the results.
import test_tabs { BrowserTab, css, wait }
import ../helpers/page { is_drawn_at, is_in_window, open_survey, windows }
import ../helpers/surveys {
  hasty_answers, on_mud, on_object, position_of, short_survey, sooner_in_sparse, waved_on,
}
import ../plan { Plan }

with test_tabs

test "a second look rings the object, and shows where a wrong mark went" {
  (tab, plan) = (open_survey(short_survey(3, hasty_answers())), Plan(3, :short))
  tab.click(css(".walked-past li:nth-child(3) button"))
  wait(1s)
  expect is_drawn_at(tab, css(".ring"), on_object(plan.patches[33]))
  expect is_drawn_at(tab, css(".cross"), on_mud(plan.patches[33]))

  tab.click("Next")
  wait(1s)
  expect is_drawn_at(tab, css(".ring"), on_object(plan.patches[position_of(plan, :car)]))
    and tab.count(css(".cross")) == 0
  tab.click("Next")
  tab.click("Ring it")
  expect tab.texts(css(".viewer strong")) == ["A padlock"] and tab.count(css(".ring")) == 0
  tab.press("escape")
  expect tab.count(css(".viewer")) == 0
}

test "Next goes from a test object to its twin and back, and is disabled for a lone miss" {
  set_time_limit(2m)
  var answers = sooner_in_sparse(6)
  answers[3].choice = :wave_on
  tab = open_survey(short_survey(6, answers))
  tab.click(css(".walked-past [aria-label='A guitar, Ferry Landing, patch 4']"))
  expect tab.is_disabled("Next")
  tab.click("Close")

  tab.click(css(".twins [aria-label='A teapot, The Long Flats, patch 32']"))
  for place in ["The Long Flats, patch 32", "Ferry Landing, patch 14", "The Long Flats, patch 32"] {
    expect tab.texts(css(".viewer .latest")) == ["A teapot {place}. Found in 0.7 s."]
    tab.click("Next")
  }
}

fn second_look_at_duck() -> BrowserTab {
  tab = open_survey(waved_on(118, 100))
  tab.click(css(".walked-past [aria-label='A rubber duck, Ferry Landing, patch 13']"))
  tab
}

test "a second look shows a duck in the patch's corner, and can still be zoomed" {
  set_time_limit(2m)
  (width, height) = each((390, 664), (844, 340), (1280, 800))
  tab = second_look_at_duck()
  tab.resize(width, height)
  wait(1s)
  whole = tab.bounding_box(css(".quadrat"))
  expect not tab.bounding_boxes(css(".viewer button")).any(box => box.overlaps(whole))
  expect is_in_window(whole, width, height)
  expect is_drawn_at(tab, css(".ring"), on_object(Plan(118, :short).patches[12]))

  for (button, scale) in [
    ("Zoom in", 2.0), ("Zoom in", 3.0), ("Zoom out", 1.5), ("Show all", 1.0),
  ] {
    tab.click(button)
    wait(1s)
    expect (tab.bounding_box(css(".quadrat")).width - scale * whole.width).abs() < 1.0
  }
}

test "in any window, zoomed or not, a second look's patch and controls are all in view and apart" {
  set_time_limit(3m)
  tab = second_look_at_duck()
  if each(false, true) { tab.click("Zoom in") }
  wait(1s)
  for (width, height) in windows {
    tab.resize(width, height)
    parts = tab.bounding_boxes(css(".viewer :is(.zoomable-frame, .latest, button, label)"))
    expect parts.size == 8 and parts.all(box => is_in_window(box, width, height))
    for i, box in parts { expect not parts[..i].any(other => other.overlaps(box)) }
  }
}

test "a second look is zoomed and turned by keys, and turned by a swipe" {
  set_time_limit(2m)
  (width, height) = each((390, 664), (844, 340))
  tab = second_look_at_duck()
  tab.resize(width, height)
  frame = css(".zoomable-frame")
  (whole, duck) = (tab.bounding_box(css(".quadrat")), tab.texts(css(".viewer .latest")))
  for (key, is_whole) in [("+", false), ("0", true)] {
    tab.press_in(frame, key)
    wait(1s)
    expect (tab.bounding_box(css(".quadrat")) == whole) == is_whole
  }

  tab.finger_down(frame, 250.0, 100.0)
  tab.finger_move(frame, 20.0, 100.0)
  tab.finger_up()
  wait(1s)
  expect tab.texts(css(".viewer .latest")) != duck
  tab.press_in(frame, "left")
  expect tab.texts(css(".viewer .latest")) == duck
}
