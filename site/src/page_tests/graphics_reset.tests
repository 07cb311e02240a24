// A patch whose picture is lost. A tab can't lose its graphics here, so these only send the events,
// and slow/graphics-reset.mjs does the rest.
import test_tabs { css, open_tab, wait }
import ../helpers/browser_storage { saved_book, saved_tenths }
import ../helpers/page { caption, click_at, open_patch }
import ../helpers/surveys { on_object }
import ../practice

with test_tabs

test "whenever a patch's picture is lost, it's covered, and gets no time or answer until it's asked for" {
  set_time_limit(2m)
  (shown_for, is_answered) = each((0ms, false), (1s, false), (1s, true))
  tab = open_patch(3, 1)
  wait(shown_for)
  if is_answered { tab.press("space") }
  tab.fire_event(css(".mud"), "contextlost")
  position = saved_book(tab).answers.size
  wait(6s)
  expect tab.count(css(".mud")) == 0 and saved_book(tab).answers.size == position

  tab.click("Keep searching")
  wait(2s)
  tab.press("space")
  expect saved_tenths(tab, position) == [if shown_for == 1s and not is_answered { 30 } else { 20 }]
}

test "a practice patch whose picture is lost is covered, and takes no mark until that's back" {
  tab = open_tab("/")
  tab.press_in(css(".mud"), "up")
  tab.fire_event(css(".mud"), "contextlost")
  tab.press("enter")
  expect caption(tab) == "Try one."
  expect tab.bounding_box(css(".cover")) == tab.bounding_box(css(".mud"))

  tab.fire_event(css(".mud"), "contextrestored")
  click_at(tab, on_object(practice.patch(0)))
  expect caption(tab) == "An anchor!" and tab.count(css(".cover")) == 0
}
