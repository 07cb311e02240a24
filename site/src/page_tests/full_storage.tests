// What the page does and says when a save fails. layout.tests has where it says so.
import random
import test_tabs { css, wait }
import ../helpers/browser_storage { saved_book }
import ../helpers/page { open_patch, progress }

with test_tabs

const seed = 3

test "a survey goes on when nothing can be saved" {
  tab = open_patch(seed, 1)
  tab.set_storage_full(true)
  for _ in 0..2 {
    wait(1s)
    tab.press("space")
  }

  wait(1s)
  expect progress(tab) == ["Patch 4 of 14"]
}

test "a pause doesn't say that the place is saved when storage is full" {
  tab = open_patch(seed, 1)
  tab.set_storage_full(true)
  wait(1s)
  tab.press("space")
  tab.click("Pause")
  expect saved_book(tab).answers.size == 1 and progress(tab) == ["Patch 3 of 14"]
  expect tab.texts(css(".notice p"))
    == ["The clock is stopped. Your place couldn't be saved, so keep this page open."]
}

test "as storage fills and clears, a pause says that the place is saved just when it is" {
  set_time_limit(2m)
  tab = open_patch(seed, 15)
  var rng = random.new(2), answered = 15
  for _ in 0..14 {
    is_full = rng.chance(0.5)
    tab.set_storage_full(is_full)
    wait(1s)
    if rng.chance(0.7) {
      tab.press("space")
      answered += 1
    }

    if rng.chance(0.5) { wait(1s) }
    tab.click("Pause")
    expect tab.has_text(css(".notice"), "your place is saved") == not is_full
    if not is_full { expect saved_book(tab).answers.size == answered }
    tab.click("Keep searching")
  }
}
