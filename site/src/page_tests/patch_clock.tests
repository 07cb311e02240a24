// When a patch's clock runs, and which presses come too soon to be answers.
import random
import test_tabs { css, open_tab, wait }
import ../helpers/browser_storage { saved_book, saved_tenths }
import ../helpers/page { open_patch, progress }

with test_tabs

const seed = 3

test "a survey begins with a briefing, and each patch is timed from when it shows" {
  tab = open_tab("/")
  tab.click("Full survey")
  expect tab.has_text(css(".briefing-words"), "Expect plenty.") and tab.count(css(".mud")) == 0
  wait(5s)
  tab.click("Search this shore")
  wait(2s)
  tab.click("Wave on")
  wait(250ms + 700ms)
  tab.press("space")
  wait(250ms)
  expect progress(tab) == ["Patch 3 of 30"] and saved_tenths(tab, 0) == [20, 7]
}

test "a double click, a hasty second press or a held key answers just one patch" {
  tab = open_patch(seed, 1)
  wait(1s)
  tab.double_click("Wave on")
  wait(300ms)
  tab.press("space")
  expect saved_book(tab).answers.size == 2

  wait(1s)
  tab.key_down("space")
  for _ in 0..3 {
    wait(500ms)
    tab.key_repeat("space")
  }

  tab.key_up("space")
  expect saved_book(tab).answers.size == 3 and progress(tab) == ["Patch 4 of 14"]
}

test "a slow double click on Search this shore doesn't wave on the first patch" {
  tab = open_tab("/")
  tab.click("Short survey")
  tab.click("Search this shore")
  wait(250ms)
  tab.click("Wave on")
  expect saved_book(tab).answers.is_empty()
}

test "on a slow device, a second press doesn't wave on a patch that has yet to show" {
  tab = open_patch(seed, 1)
  wait(1s)
  tab.set_frame_rate(1)
  tab.press("space")
  wait(700ms)
  tab.press("space")
  expect saved_book(tab).answers.size == 2
}

// A painted patch waits for a frame to begin, and is on screen once that frame has been drawn. That
// takes from one frame's time to two.
test "at any frame rate, a patch is timed from when it's on screen, and takes no answer for 0.3 s" {
  set_time_limit(2m)
  tab = open_patch(seed, 14)
  var rng = random.new(1), taken = 0, ignored = 0
  for _ in 0..16 {
    rate = [1, 2, 4, 10, 50][rng.below(5)]
    (frame_ms, since_painted) = (1000 / rate, rng.between(1, 1500))
    wait(3s)
    tab.set_frame_rate(rate)
    tab.press("space")
    position = saved_book(tab).answers.size
    wait(250ms + Duration.from_ms(since_painted))
    tab.press("space")
    if saved_book(tab).answers.get(position) is some(answer) {
      expect max(300, since_painted - 2 * frame_ms) <= answer.ms <= since_painted - frame_ms
      taken += 1
    } else {
      expect since_painted - 2 * frame_ms < 300
      ignored += 1
    }
  }

  expect taken >= 4 and ignored >= 4
}

test "a pause, a hidden tab and a reload each cover the patch and stop its clock" {
  tab = open_patch(seed, 1)
  wait(1s)
  tab.press("escape")
  expect tab.count(css(".mud")) == 0 and tab.is_visible("Taking a breather")
  wait(20s)
  tab.click("Keep searching")
  wait(2s)
  tab.hide()
  wait(20s)
  tab.show()
  tab.click("Keep searching")
  wait(4s)
  tab.reload()
  tab.click("Carry on")
  tab.click("Keep searching")
  wait(500ms)
  tab.click("Wave on")
  expect saved_tenths(tab, 1) == [75]
}

test "a pause between two patches stays paused" {
  tab = open_patch(seed, 1)
  wait(1s)
  tab.click("Wave on")
  tab.click("Pause")
  wait(2s)
  expect tab.count(css(".mud")) == 0 and progress(tab) == ["Patch 3 of 14"]
}
