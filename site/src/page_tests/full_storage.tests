// What the page does and says when a save fails. layout.tests has where it says so.
import random
import test_tabs { BrowserTab, css, role, wait }
import ../helpers/browser_storage { saved_book, saved_lines }
import ../helpers/page {
  answer_one, finish_here, one_patch_to_go, open_patch, open_survey, pictures_lost, progress,
  question, record_unsaved,
}
import ../helpers/surveys { short_survey, sooner_in_sparse, waved_on }

with test_tabs

const seed = 3
const survey_unsaved = "Your survey couldn't be saved."

// The first sentence of each alert that's showing.
fn alerts(tab: BrowserTab) -> List<Text> {
  tab.texts(role(:alert)).map(words => "{words.cut('.').0}.")
}

test "a survey goes on when nothing can be saved" {
  tab = open_patch(seed, 1)
  tab.set_storage_full(true)
  for _ in 0..2 {
    wait(1s)
    tab.press("space")
  }

  wait(1s)
  expect progress(tab) == ["Patch 4 of 14"]
}

test "a pause doesn't say that the place is saved when storage is full" {
  tab = open_patch(seed, 1)
  tab.set_storage_full(true)
  wait(1s)
  tab.press("space")
  tab.click("Pause")
  expect saved_book(tab).answers.size == 1 and progress(tab) == ["Patch 3 of 14"]
  expect tab.texts(css(".briefing-words p"))
    == ["The clock is stopped. Your place couldn't be saved, so keep this page open."]
}

test "as storage fills and clears, a pause says that the place is saved just when it is" {
  set_time_limit(2m)
  tab = open_patch(seed, 15)
  var rng = random.new(2), answered = 15
  for _ in 0..14 {
    is_full = rng.chance(0.5)
    tab.set_storage_full(is_full)
    wait(1s)
    if rng.chance(0.7) {
      tab.press("space")
      answered += 1
    }

    if rng.chance(0.5) { wait(1s) }
    tab.click("Pause")
    expect tab.has_text(css(".briefing-words"), "your place is saved") == not is_full
    if not is_full { expect saved_book(tab).answers.size == answered }
    tab.click("Keep searching")
  }
}

test "if nothing can be saved, the final survey says so, and no line is promised" {
  tab = one_patch_to_go()
  tab.set_storage_full(true)
  answer_one(tab)
  expect tab.texts(css("h1")) == ["Where finds were rare, you gave up 33% sooner."]
  expect tab.has_text(css(".report .unsaved-record"), record_unsaved) and saved_lines(tab) == []
  tab.click("Short survey")
  expect tab.has_text(css("dialog"), "may be lost altogether")
    and not tab.has_text(css("dialog"), pictures_lost)
}

test "a line that couldn't be saved is saved once there's room, even after its survey is replaced" {
  tab = one_patch_to_go()
  tab.set_storage_full(true)
  answer_one(tab)
  tab.click("Short survey")
  tab.click("Start afresh")
  tab.click("Home")
  expect tab.has_text(css(".home .unsaved-record"), record_unsaved)
  tab.set_storage_full(false)

  // The new survey wasn't saved either, so the old one is still there to be asked about.
  tab.click("Short survey")
  expect tab.has_text(css("dialog"), "a survey with 99 of 100 patches checked will be lost.")
  tab.click("Start afresh")
  tab.click("Home")
  expect saved_lines(tab) == [100] and tab.count(css(".unsaved-record")) == 0
}

test "a line that's already saved is still promised when storage is full" {
  tab = open_survey(short_survey(6, sooner_in_sparse(6)))
  tab.set_storage_full(true)
  tab.reload()
  tab.click("Short survey")
  expect tab.has_text(css("dialog"), pictures_lost) and tab.count(css(".unsaved-record")) == 0
}

test "each failed save has its own alert, on every screen, until a save of that works" {
  set_time_limit(2m)
  tab = open_survey(waved_on(6, 20))
  tab.set_storage_full(true)
  answer_one(tab)
  expect alerts(tab) == [survey_unsaved]

  tab.click("Pause")
  finish_here(tab)
  expect alerts(tab) == [survey_unsaved, record_unsaved]
  tab.click("Your record")
  expect alerts(tab) == [survey_unsaved, record_unsaved]
  for label in ["Back", "Practice on these"] { tab.click(label) }
  expect tab.texts(css("h1")) == ["Anything in the Mud"]
  expect alerts(tab) == [survey_unsaved, record_unsaved]

  tab.set_storage_full(false)
  tab.click("Short survey")
  expect tab.count(css(".unsaved-record")) == 0 and tab.texts(css(".alerts")) == [survey_unsaved]
  expect question(tab).contains(pictures_lost)
  tab.click("Start afresh")
  expect alerts(tab).is_empty()
  tab.click("Home")
  expect alerts(tab).is_empty() and saved_lines(tab) == [21]
}
