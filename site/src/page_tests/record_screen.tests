// What the record's screen shows.
import test_tabs { BrowserTab, css, open_tab, wait }
import ../findings { Findings }
import ../helpers/browser_storage { saved_book, store_record, survey_key }
import ../helpers/page {
  counts, finish_here, lines, load_survey, misses_by_chance, open_survey, pace_by_chance, progress,
  sign_at, sooner, verdicts,
}
import ../helpers/surveys {
  at_pace, even_paced, leaning, short_survey, slow_start, sooner_in_sparse,
}
import ../plan { Plan }
import ../point { Point }

with test_tabs

fn totals(tab: BrowserTab) -> List<Text> { tab.texts(css(".totals dd")) }

test "an empty record says how to fill it, and a survey can be started from there" {
  tab = open_tab("/")
  tab.click("Your record")
  expect tab.has_text(css(".lede"), "Walk a survey to its last patch, or finish it early")
  expect tab.count(css(".verdict, .totals, table, canvas")) == 0
  tab.click("Back")
  expect tab.texts(css("h1")) == ["Anything in the Mud"]
  tab.click("Your record")
  tab.click("Short survey")
  expect progress(tab) == ["Patch 1 of 14"]
}

test "a survey's line has the figures of its final survey, and Back returns to that" {
  tab = open_survey(short_survey(6, sooner_in_sparse(6)))
  tab.click("Your record")
  expect lines(tab) == ["1. Short survey 100 21 of 21 3.0 s 2.0 s 0 of 6 0 of 6"]
  expect tab.texts(css("th"))[3..7]
    == ["Time in rich", "Time in sparse", "Missed in rich", "Missed in sparse"]
  expect verdicts(tab) == [sooner, misses_by_chance]
  tab.click("Back")
  expect tab.texts(css("h1")) == ["Where finds were rare, you gave up 33% sooner."]
}

test "evidence adds up over surveys, and can also be worn down" {
  set_time_limit(2m)
  tab = open_survey(short_survey(6, leaning(6)))
  load_survey(tab, short_survey(7, leaning(7)))
  expect verdicts(tab) == [pace_by_chance, misses_by_chance]
  tab.click("Your record")
  expect verdicts(tab) == [sooner, "You miss more in sparse ground, by more than chance."]
  expect counts(tab) == ["12 longer, 2 shorter", "12 longer, 2 shorter", "6 missed", "0 missed"]

  load_survey(tab, short_survey(8, even_paced(8)))
  tab.click("Your record")
  expect lines(tab) == [
    "1. Short survey 100 18 of 21 3.0 s 2.0 s 0 of 6 3 of 6",
    "2. Short survey 100 18 of 21 3.0 s 2.0 s 0 of 6 3 of 6",
    "3. Short survey 100 16 of 21 2.0 s 2.0 s 3 of 6 2 of 6",
  ]
  expect tab.texts(css(".totals > div")) == [
    "Patches checked 300",
    "Things found 52 of 63",
    "Test objects missed in rich ground 3 of 18",
    "Test objects missed in sparse ground 8 of 18",
  ]
  expect verdicts(tab) == [sooner, misses_by_chance]
  expect counts(tab) == ["12 longer, 2 shorter", "12 longer, 2 shorter", "6 missed", "1 missed"]
}

test "ten slow starts could still be chance or practice" {
  set_time_limit(2m)
  tab = open_tab("/")
  for seed in 1..=10 { load_survey(tab, short_survey(seed, slow_start(seed))) }
  tab.click("Your record")
  expect verdicts(tab)[0] == pace_by_chance and totals(tab)[0] == "1,000"
  expect counts(tab)[..2] == ["70 longer, 0 shorter", "0 longer, 0 shorter"]
}

test "a survey that's finished early has a line for what was passed" {
  (patches, first_half) = each((23, "0 longer, 0 shorter"), (24, "7 longer, 0 shorter"))
  tab = open_survey(short_survey(6, sooner_in_sparse(6)[..patches]))
  finish_here(tab)
  for is_record in [false, true] {
    if is_record { tab.click("Your record") }
    expect counts(tab)[..2] == [first_half, "0 longer, 0 shorter"]
    expect verdicts(tab) == [pace_by_chance, misses_by_chance]
  }

  expect lines(tab) == ["1. Short survey {patches} 7 of 7 3.0 s 2.0 s 0 of 0 0 of 0"]
}

test "a line outlasts its survey, and one that's under way shows nothing" {
  set_time_limit(2m)
  tab = open_survey(short_survey(6, sooner_in_sparse(6)))
  tab.click("Your record")
  before = tab.screen()

  // This is a page that has never had a record, with that finished survey saved.
  store_record(tab, none, is_heard: false)
  tab.reload()
  tab.click("Short survey")
  tab.click("Start afresh")
  tab.set_frame_rate(4)
  for position in 0..20 {
    if position is 0 | 14 {
      wait(1s)
      tab.click("Search this shore")
    }

    wait(1s)
    tab.press("space")
    wait(250ms)
  }

  book = saved_book(tab)
  expect book.answers.size == 20
    and Findings(Plan(book.seed, :short), book.answers).missed.size >= 7
  for label in ["Pause", "Home", "Your record"] { tab.click(label) }
  expect tab.screen() == before

  for label in ["Back", "Full survey", "Start afresh", "Home", "Your record"] { tab.click(label) }
  expect tab.screen() == before

  tab.store(:local, survey_key, `{"seed":1,"length":"endless"}`)
  tab.reload()
  tab.click("Your record")
  expect tab.screen() == before and lines(tab).size == 1 and verdicts(tab)[0] == sooner
}

test "the chart has each survey's two times, at any width, and follows another tab's survey" {
  set_time_limit(2m)
  tab = open_survey(short_survey(6, sooner_in_sparse(6)))
  load_survey(tab, short_survey(7, sooner_in_sparse(7)[..10]))
  finish_here(tab)
  tab.click("Your record")
  wait(100ms)
  load_survey(open_tab("/"), short_survey(8, at_pace(8, [1000, 5000, 5000, 1000])))
  expect lines(tab)[1].ends_with("3.0 s – 0 of 0 0 of 0")

  canvas = css(".record canvas")
  for window_width in [1280, 390] {
    tab.resize(window_width, 800)
    wait(100ms)

    // The scale runs to 6 s, over the 194 pixels above 212. The second survey had no sparse time.
    width = tab.bounding_box(canvas).width
    signs = [(0, 3.0), (0, 2.0), (1, 3.0), (1, 2.0), (1, 0.0), (2, 1.0), (2, 5.0)].map(
      ((position, seconds)) => {
        x = 36.0 + (width - 36.0) * (F64(position) + 0.5) / 3.0
        sign_at(tab, canvas, Point { x, y: 212.0 - 194.0 * seconds / 6.0 }, width)
      }
    )

    expect signs == ["rich", "sparse", "rich", "other", "other", "rich", "sparse"]
  }
}
