// When a survey gets its line in the saved record, and what the page promises about that.
import test_tabs { css, open_blank_tab, open_tab, wait }
import ../helpers/browser_storage { record_key, saved_book, saved_lines, store_survey, survey_key }
import ../helpers/page {
  answer_one, counts, finish_here, lines, load_survey, one_patch_to_go, open_survey, pictures_lost,
}
import ../helpers/surveys { leaning, short_survey, sooner_in_sparse }

with test_tabs

test "a survey gets its line with its last answer, even if the page is closed at once" {
  tab = one_patch_to_go()
  tab.click("Keep searching")
  wait(1s)
  expect saved_lines(tab) == []
  tab.press("space")
  expect saved_lines(tab) == [100]
  tab.reload()
  tab.click("See your results")
  expect saved_lines(tab) == [100] and tab.count(css(".unsaved-record")) == 0
}

test "a survey that's finished early gets its line, and one that's replaced doesn't" {
  tab = open_survey(short_survey(6, leaning(6)[..23]))
  finish_here(tab)
  expect saved_lines(tab) == [23]
  tab.click("Full survey")
  expect tab.has_text(css("dialog"), pictures_lost)
  tab.click("Start afresh")
  answer_one(tab)
  tab.click("Pause")
  tab.click("Home")
  tab.click("Short survey")
  expect tab.has_text(css("dialog"), "a survey with 1 of 240 patches checked will be lost.")
  tab.click("Start afresh")
  expect saved_lines(tab) == [23]
}

test "a saved survey that has ended, and has no line, gets one as the page opens" {
  answers = List.filled(20, `{"choice":"wave_on","ms":900}`).join(",")
  tab = open_blank_tab()
  opening = `{"seed":40,"length":"short","ms_so_far":0,"is_cut_short":true,"answers":[`
  tab.store(:local, survey_key, opening + answers + "]}")
  tab.visit("/")
  expect saved_lines(tab) == [20] and saved_book(tab).answers.size == 20
}

test "a survey that another tab ends without saving its line gets one before it's replaced" {
  is_heard = each(true, false)
  tab = one_patch_to_go()
  tab.click("Home")
  store_survey(tab, short_survey(6, sooner_in_sparse(6)), is_heard: is_heard)
  expect saved_lines(tab).size == if is_heard { 1 } else { 0 }
  tab.click("Short survey")
  tab.click("Start afresh")
  expect saved_lines(tab) == [100]
}

test "two tabs that both end a survey give it one line" {
  set_time_limit(2m)
  (first, second) = (one_patch_to_go(), open_tab("/"))
  second.click("Carry on")
  for tab in [first, second] { tab.click("Keep searching") }
  wait(1s)
  for tab in [first, second] { tab.press("space") }
  wait(1s)
  for tab in [first, second] { tab.reload() }
  expect saved_lines(first) == [100]
}

test "a survey whose end wasn't saved, though its line was, has one line when it ends again" {
  tab = open_survey(short_survey(6, leaning(6)[..23]))
  finish_here(tab)
  load_survey(tab, short_survey(6, leaning(6)[..23]))
  answer_one(tab)
  tab.click("Pause")
  finish_here(tab)
  expect saved_lines(tab) == [24]
}

test "a record that can't be read is set aside, and a new one is begun" {
  tab = one_patch_to_go()
  tab.store(:local, record_key, `{"lines":7}`)
  answer_one(tab)
  expect saved_lines(tab) == [100] and tab.stored(:local, "{record_key}.unread") == `{"lines":7}`
}

test "a record's saved text is read back as its line and its counts" {
  tab = open_blank_tab()
  tab.store(:local, record_key, """
    \{"lines":[\{"id":\{"seed":6,"first_ms":700},"length":"full","patches":200,"things":30,"found":25,
    "pairs":9,"rich":\{"giving_up_ms":3100,"tests_missed":1},"sparse":\{"tests_missed":3},
    "evidence":\{"landing":\{"longer":14,"less":1},"village":\{"longer":5,"less":4},
    "only_sparse":2,"only_rich":0}}],"cleared":[]}
    """)
  tab.visit("/")
  tab.click("Your record")
  expect lines(tab) == ["1. Full survey 200 25 of 30 3.1 s – 1 of 9 3 of 9"]
  expect counts(tab) == ["14 longer, 1 shorter", "5 longer, 4 shorter", "2 missed", "0 missed"]
}
