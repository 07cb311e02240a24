// What the page asks before a new survey replaces one that has answers.
import test_tabs { BrowserTab, css, open_tab, wait }
import ../helpers/browser_storage {
  saved_book, saved_lines, saved_record, store_record, store_survey,
}
import ../helpers/page {
  answer_one, finish_here, open_home, open_patch, open_survey, pictures_lost, progress, question,
}
import ../helpers/surveys { finished_early, short_survey, sooner_in_sparse, waved_on }
import ../record { Record }

with test_tabs

const five_lost = "a survey with 5 of 240 patches checked will be lost."

fn walk(tab: BrowserTab, patches: Int) {
  answer_one(tab)
  for _ in 1..patches {
    wait(1s)
    tab.press("space")
  }
}

fn walk_five_in_another_tab() {
  other = open_tab("/")
  for label in ["Full survey", "Start afresh"] { other.click(label) }
  walk(other, 5)
  other.close()
}

test "starting afresh asks first" {
  tab = open_patch(3, 5)
  tab.click("Pause")
  tab.click("Home")
  tab.click("Full survey")
  tab.click("Cancel")
  expect tab.is_visible("5 of 100 patches checked")
  tab.click("Full survey")
  tab.click("Start afresh")
  expect progress(tab) == ["Patch 1 of 30"] and saved_book(tab).answers.is_empty()
}

test "a question that was left open is asked again once another tab has a survey under way" {
  set_time_limit(2m)
  tab = open_survey(short_survey(6, sooner_in_sparse(6)))
  tab.click("Short survey")
  expect question(tab).contains(pictures_lost)
  walk_five_in_another_tab()
  tab.click("Start afresh")
  expect saved_book(tab).answers.size == 5
  expect question(tab).contains(five_lost) and not question(tab).contains("pictures")

  if each(false, true) {
    tab.click("Start afresh")
    expect progress(tab) == ["Patch 1 of 14"] and saved_book(tab).answers.is_empty()
  } else {
    tab.click("Cancel")
    tab.reload()
    expect tab.texts(css(".saved")) == ["Carry on 5 of 240 patches checked"]
  }

  expect saved_lines(tab) == [100]
}

test "a tab that couldn't save warns of the survey that another tab has saved, and of its own" {
  set_time_limit(2m)
  tab = open_survey(short_survey(6, sooner_in_sparse(6)[..20]))
  tab.set_storage_full(true)
  walk(tab, 2)
  tab.click("Pause")
  finish_here(tab)
  tab.set_storage_full(false)
  walk_five_in_another_tab()

  tab.click("Short survey")
  expect question(tab).contains(five_lost) and question(tab).contains("survey that you have now")
  tab.click("Cancel")
  expect saved_book(tab).answers.size == 5 and saved_book(tab).length == :full

  for label in ["Short survey", "Start afresh"] { tab.click(label) }
  expect saved_book(tab).answers.is_empty() and saved_lines(tab) == [22]
}

test "a tab that couldn't save says which survey is in the record, and Cancel keeps both" {
  set_time_limit(2m)
  tab = open_survey(waved_on(6, 20))
  tab.set_storage_full(true)
  answer_one(tab)
  for label in ["Pause", "Home"] { tab.click(label) }
  tab.set_storage_full(false)

  other = open_tab("/")
  for label in ["Full survey", "Start afresh"] { other.click(label) }
  answer_one(other)
  other.click("Pause")
  finish_here(other)
  theirs = saved_book(other)
  expect theirs.length == :full and theirs.answers.size == 1

  tab.click("Short survey")
  expect question(tab).contains(
    "This tab isn't showing the saved survey. That one is in your record, so only its pictures will "
      + "be lost. Only one survey is kept, so a survey with 21 of 100 patches checked will be lost."
  )
  tab.click("Cancel")
  expect tab.texts(css(".saved")) == ["Carry on 21 of 100 patches checked"]
  expect saved_book(tab) == theirs
}

// How this tab stands to what another one saves. A tab that's frozen doesn't hear of it, and one
// that couldn't save doesn't take it.
type Link = heard | unheard | unsaved
type Own = empty | under_way | ended

// What the other tab leaves in storage.
type Change = answers_more | starts_another | ends_another | ends_another_with_no_line

// A tab on the home screen, whose own survey is seed 6's unless it's empty.
fn tab_with(own: Own, link: Link) -> BrowserTab {
  book = waved_on(6, if own == :empty { 0 } else { 3 })
  if link != :unsaved {
    return open_home(if own == :ended { finished_early(book) } else { book })
  }

  tab = open_home(book)
  tab.set_storage_full(true)
  tab.click(if own == :empty { "Short survey" } else { "Carry on" })
  if own == :under_way {
    answer_one(tab)
    tab.click("Pause")
  }

  if own == :ended { finish_here(tab) }
  tab.click(if own == :ended { "Practice on these" } else { "Home" })
  tab.set_storage_full(false)
  tab
}

// Saves what another tab would, and returns the words that are true of losing it.
fn save_elsewhere(tab: BrowserTab, change: Change, link: Link) -> Text {
  is_heard = link != :unheard
  book = match change {
    :answers_more => waved_on(6, 9)
    :starts_another => waved_on(7, 3)
    :ends_another | :ends_another_with_no_line => finished_early(waved_on(7, 8))
  }

  var kept = Record()
  if change == :ends_another {
    kept.enter(record.line_for(book) else panic("it hasn't ended"))
  }

  store_record(tab, kept, is_heard: is_heard)
  store_survey(tab, book, is_heard: is_heard)

  // A tab that takes up a survey that has ended gives it its line.
  if change == :ends_another or (book.is_finished() and link != :unsaved) {
    pictures_lost
  } else {
    "{book.answers.size} of 100 patches checked will be lost."
  }
}

test "whatever another tab saves, and whenever, it's replaced only after a yes to the truth" {
  set_time_limit(5m)
  (link, own) = (each(Link.all), each(Own.all))
  for change in Change.all {
    for is_asking in [false, true] {
      if is_asking and own == :empty { continue }
      tab = tab_with(own, link)
      if is_asking { tab.click("Full survey") }
      truth = save_elsewhere(tab, change, link)
      theirs = saved_book(tab)
      tab.click(if is_asking { "Start afresh" } else { "Full survey" })
      expect saved_book(tab) == theirs and question(tab).contains(truth)

      tab.click("Start afresh")
      expect saved_book(tab).length == :full and saved_book(tab).answers.is_empty()
      store_record(tab, none, is_heard: false)
      tab.close()
    }
  }
}

test "pictures aren't all that's lost if the record is cleared while the question is open" {
  tab = open_home(finished_early(waved_on(6, 3)))
  tab.click("Full survey")
  var cleared = saved_record(tab)
  cleared.clear()
  store_record(tab, cleared, is_heard: each(true, false))
  tab.click("Start afresh")
  expect saved_book(tab).answers.size == 3
  expect question(tab).contains("the one that you have now will be lost.")
}

test "a pause in another tab, or a new survey there with no answers, needs no second question" {
  tab = open_home(waved_on(6, 3))
  tab.click("Full survey")
  var paused = waved_on(6, 3)
  paused.pause(paused.turn(), 500)
  store_survey(tab, each(paused, waved_on(7, 0)))
  tab.click("Start afresh")
  expect progress(tab) == ["Patch 1 of 30"]
}

test "a double click on Start afresh doesn't answer the second question" {
  tab = open_home(waved_on(6, 3))
  tab.click("Full survey")
  store_survey(tab, waved_on(6, 4))
  tab.double_click("Start afresh")
  expect saved_book(tab) == waved_on(6, 4)
}
