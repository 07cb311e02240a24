// Clearing the record, and that a cleared line never returns.
import test_tabs { BrowserTab, css, open_tab }
import ../helpers/browser_storage { saved_book, saved_lines, saved_record, store_record }
import ../helpers/page { answer_one, finish_here, lines, load_survey, open_survey, record_unsaved }
import ../helpers/surveys { leaning, short_survey, sooner_in_sparse }

with test_tabs

fn clear(tab: BrowserTab) {
  tab.click("Clear the record")
  tab.click("Clear")
}

fn is_empty(tab: BrowserTab) -> Bool { tab.has_text(css(".record .lede"), "Nothing here yet.") }

test "with two tabs open, a survey has one line, and once that's cleared it never returns" {
  set_time_limit(2m)
  (first, second) = (open_survey(short_survey(6, sooner_in_sparse(6)[..99])), open_tab("/"))
  answer_one(first)
  (results, book) = (first.screen(), saved_book(first))
  first.reload()
  for tab in [first, second] {
    tab.click("See your results")
    tab.click("Your record")
    expect lines(tab).size == 1
  }

  first.click("Clear the record")
  first.click("Cancel")
  expect lines(first).size == 1 and saved_lines(first) == [100]
  clear(first)
  expect is_empty(first) and is_empty(second) and saved_book(first) == book

  for tab in [first, second] {
    tab.reload()
    tab.click("See your results")
    expect tab.screen() == results
    tab.click("Your record")
    expect is_empty(tab)
  }

  first.click("Full survey")
  expect first.has_text(css("dialog"), "the one that you have now will be lost.")
  first.click("Start afresh")
  answer_one(first)
  first.click("Pause")
  finish_here(first)
  expect lines(second).size == 1 and lines(second)[0].starts_with("1. Full survey 1 ")
}

test "a survey that's under way when the record is cleared still gets its line" {
  tab = open_survey(short_survey(6, leaning(6)))
  load_survey(tab, short_survey(7, leaning(7)[..30]))
  for label in ["Home", "Your record"] { tab.click(label) }
  clear(tab)
  tab.click("Carry on")
  finish_here(tab)
  expect saved_lines(tab) == [30]
}

test "a tab that missed the clearing doesn't bring the lines back" {
  tab = open_survey(short_survey(6, leaning(6)))
  full = saved_record(tab)
  tab.click("Your record")
  clear(tab)
  cleared = saved_record(tab)

  store_record(tab, full, is_heard: false)
  load_survey(tab, short_survey(7, leaning(7)[..30]))
  store_record(tab, cleared, is_heard: false)
  finish_here(tab)
  expect saved_lines(tab) == [30]
}

test "a tab that's holding a line that it couldn't save doesn't bring cleared lines back" {
  first = open_survey(short_survey(6, leaning(6)))
  load_survey(first, short_survey(7, leaning(7)[..30]))
  first.set_storage_full(true)
  finish_here(first)
  first.set_storage_full(false)

  second = open_tab("/")
  second.click("Your record")
  clear(second)
  for label in ["Short survey", "Start afresh", "Home"] { first.click(label) }
  expect saved_lines(first) == [] and first.count(css(".unsaved-record")) == 1
}

test "a clearing that couldn't be saved says so" {
  tab = open_survey(short_survey(6, leaning(6)))
  tab.click("Your record")
  tab.set_storage_full(true)
  clear(tab)
  expect saved_lines(tab) == [100]
  expect tab.has_text(css(".record .unsaved-record"), record_unsaved)
}
