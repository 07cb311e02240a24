// The two times before giving up, as the headline, the bars, the table and the record give them.
import test_tabs { BrowserTab, css, open_blank_tab }
import ../helpers/browser_storage { store_record }
import ../helpers/page {
  counts, finish_here, lines, load_survey, open_survey, pace_by_chance, sooner, verdicts,
}
import ../helpers/surveys { at_pace, full_survey, on_mud, short_survey, waves }
import ../logbook { Answer }
import ../plan { Plan }
import ../record { Record }

with test_tabs

// Expects these two times in the bars, the figures and the record's line, under this headline.
fn expect_times(tab: BrowserTab, rich: Str, sparse: Str, headline: Str) {
  expect tab.texts(css("h1")) == [headline]
  expect tab.texts(css(".pace strong")) == [rich, sparse]
  expect tab.texts(css("tbody tr"))[1] == "Time before giving up on an empty patch {rich} {sparse}"
  expect tab.has_text(css(".giving-up"), "the average of its shores' medians")
  tab.click("Your record")
  expect lines(tab).size == 1 and lines(tab)[0].contains(" {rich} {sparse} ")
}

fn speeding_up() -> List<Answer> { at_pace(6, [5000, 4000, 1500, 2000]) }

test "someone who gives up sooner in both halves, and speeds up between them, is told sooner" {
  tab = open_survey(short_survey(6, speeding_up()))
  expect verdicts(tab)[0] == sooner
  expect_times(tab, "3.5 s", "2.8 s", "Where finds were rare, you gave up 21% sooner.")
}

test "a change of pace at halfway isn't put down to the ground" {
  (shore_ms, rich, sparse, headline): (List<u32>, Str, Str, Str) = each(
    (
      [2000, 2500, 5000, 4000],
      "3.0 s",
      "3.8 s",
      "Where finds were rare, you kept looking 25% longer.",
    ),
    ([4000, 4000, 2000, 2000], "3.0 s", "3.0 s", "You looked about as long where finds were rare."),
    ([3000, 2000, 2000, 3000], "3.0 s", "2.0 s", "Where finds were rare, you gave up 33% sooner."),
  )
  expect_times(open_survey(short_survey(6, at_pace(6, shore_ms))), rich, sparse, headline)
}

test "a half counts once three empty patches have been waved on at each of its shores" {
  (patches, rich, sparse, headline) = each(
    (88, "5.0 s", "4.0 s", "Where finds were rare, you gave up 20% sooner."),
    (90, "3.5 s", "2.8 s", "Where finds were rare, you gave up 21% sooner."),
    (14, "5.0 s", "–", "There's too little here to compare your pace."),
  )
  tab = open_survey(short_survey(6, speeding_up()[..patches]))
  finish_here(tab)
  expect_times(tab, rich, sparse, headline)
}

test "marks on mud can leave the second half to count alone, though the chart keeps every shore" {
  patches = Plan(6, :short).patches
  var answers = speeding_up(), marked = 0
  for position, patch in patches[..14] {
    if patch.target is none and marked < 5 {
      answers[position].choice = :mark(on_mud(patch))
      marked += 1
    }
  }

  tab = open_survey(short_survey(6, answers))
  expect tab.texts(css("tbody tr"))[5] == "Marks on plain mud 5 0"
  expect counts(tab)[..2] == ["2 longer, 0 shorter", "7 longer, 0 shorter"]
  expect verdicts(tab)[0] == pace_by_chance
  expect tab.name_of(css(".timeline canvas")).ends_with(
    "Ferry Landing 5.0 s, The Long Flats 4.0 s, Heron Reach 1.5 s, Drowned Village 2.0 s"
  )
  expect_times(tab, "2.0 s", "1.5 s", "Where finds were rare, you gave up 25% sooner.")
}

test "if neither half counts, each time is the median for its whole ground" {
  tab = open_survey(short_survey(6, speeding_up()[..14] + waves([3000, 4000])))
  finish_here(tab)
  expect_times(tab, "5.0 s", "3.5 s", "Where finds were rare, you gave up 30% sooner.")
  expect lines(tab) == ["1. Short survey 16 7 of 7 5.0 s 3.5 s 0 of 0 0 of 0"]
}

test "a full survey whose halves lean opposite ways comes to about as long" {
  shore_ms: List<u32> = [4000, 3000, 2500, 2000]
  answers = waves(Plan(9, :full).patches.map(patch => shore_ms[Int(patch.shore)]))
  tab = open_survey(full_survey(9, answers))
  expect counts(tab)[..2] == ["15 longer, 0 shorter", "0 longer, 15 shorter"]
  expect verdicts(tab)[0] == pace_by_chance
  expect tab.texts(css(".lede"))[1]
    == "Of 12 test objects that lay in both kinds of ground, you missed 12 in each."
  expect_times(tab, "3.0 s", "2.8 s", "You looked about as long where finds were rare.")
}

test "the saved survey's line takes the times of its results, and any other line keeps its own" {
  book = short_survey(6, speeding_up())
  var pooled = record.line_for(book) else panic("it hasn't ended")
  pooled.sparse.giving_up_ms = 4000
  var older = pooled, kept = Record()
  older.id.seed = 5
  for line in [older, pooled] { kept.enter(line) }

  tab = open_blank_tab()
  store_record(tab, kept)
  load_survey(tab, book)
  tab.click("Your record")
  expect lines(tab) == [
    "1. Short survey 100 21 of 21 3.5 s 4.0 s 0 of 6 0 of 6",
    "2. Short survey 100 21 of 21 3.5 s 2.8 s 0 of 6 0 of 6",
  ]
}
