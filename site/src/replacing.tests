// What the page asks before a new survey replaces one that has answers.
import test_tabs { BrowserTab, css, open_tab, wait }
import ./helpers { sooner_in_sparse }
import ./page_helpers {
  answer_one, finish_here, open_survey, saved_book, saved_lines, short_survey,
}

with test_tabs

const five_lost = "a survey with 5 of 240 patches checked will be lost."

fn question(tab: BrowserTab) -> Text { tab.texts(css("dialog")).join(" ") }

fn walk(tab: BrowserTab, patches: Int) {
  answer_one(tab)
  for _ in 1..patches {
    wait(1s)
    tab.press("space")
  }
}

fn walk_five_in_another_tab() {
  other = open_tab("/")
  for label in ["Full survey", "Start afresh"] { other.click(label) }
  walk(other, 5)
  other.close()
}

test "a question that was left open is asked again once another tab has a survey under way" {
  set_time_limit(2m)
  tab = open_survey(short_survey(6, sooner_in_sparse(6)))
  tab.click("Short survey")
  expect question(tab).contains("only its pictures will be lost.")
  walk_five_in_another_tab()
  tab.click("Start afresh")
  expect saved_book(tab).answers.size == 5
  expect question(tab).contains(five_lost) and not question(tab).contains("pictures")

  if each(false, true) {
    tab.click("Start afresh")
    expect tab.texts(css(".progress")) == ["Patch 1 of 14"] and saved_book(tab).answers.is_empty()
  } else {
    tab.click("Cancel")
    tab.reload()
    expect tab.texts(css(".saved")) == ["Carry on 5 of 240 patches checked"]
  }

  expect saved_lines(tab) == [100]
}

test "a tab that couldn't save warns of the survey that another tab has saved, and of its own" {
  set_time_limit(2m)
  tab = open_survey(short_survey(6, sooner_in_sparse(6)[..20]))
  tab.set_storage_full(true)
  walk(tab, 2)
  tab.click("Pause")
  finish_here(tab)
  tab.set_storage_full(false)
  walk_five_in_another_tab()

  tab.click("Short survey")
  expect question(tab).contains(five_lost) and question(tab).contains("survey that you have now")
  tab.click("Cancel")
  expect saved_book(tab).answers.size == 5 and saved_book(tab).length == :full

  for label in ["Short survey", "Start afresh"] { tab.click(label) }
  expect saved_book(tab).answers.is_empty() and saved_lines(tab) == [22]
}
