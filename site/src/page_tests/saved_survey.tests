// The saved survey: what two tabs do with it, and when it isn't offered.
import test_tabs { css, open_tab, wait }
import ../helpers/browser_storage { saved_book, store_survey, survey_key }
import ../helpers/page { open_patch, progress }
import ../helpers/surveys { waved_on }

with test_tabs

const seed = 3

test "two tabs that look at the same patch record one answer for it" {
  first = open_patch(seed, 1)
  second = open_tab("/")
  second.click("Carry on")
  second.click("Keep searching")
  wait(1s)
  first.click("Wave on")
  second.press("space")
  wait(1s)
  expect saved_book(second).answers.size == 2
  expect second.is_visible("Taking a breather") and progress(second) == ["Patch 3 of 14"]
}

test "a tab that missed another's answer can't give a second one" {
  tab = open_patch(seed, 1)
  ahead = waved_on(seed, 2)
  store_survey(tab, ahead, is_heard: false)
  wait(1s)
  tab.click("Wave on")
  expect saved_book(tab) == ahead and progress(tab) == ["Patch 3 of 14"]
}

test "a saved survey that can't be read gives way to a new one" {
  tab = open_tab("/")
  tab.store(:local, survey_key, `{"seed":1,"length":"endless"}`)
  tab.reload()
  expect tab.count(css(".saved")) == 0
  tab.click("Short survey")
  expect progress(tab) == ["Patch 1 of 14"]
}

test "a survey is offered only if it's saved under the current key" {
  answers = List.filled(20, `{"choice":"wave_on","ms":900}`).join(",")
  (key, offers) = each(("survey", 0), ("survey-2", 0), (survey_key, 1))
  tab = open_tab("/")
  tab.store(:local, key, `{"seed":40,"length":"short","ms_so_far":0,"answers":[` + answers + "]}")
  tab.reload()
  expect tab.count(css(".saved")) == offers and tab.count(css(".starts button")) == offers + 2
}
