// The final survey's verdicts on what's more than chance.
import test_tabs { css }
import ../helpers/page { counts, misses_by_chance, open_survey, pace_by_chance, sooner, verdicts }
import ../helpers/surveys { at_pace, leaning, short_survey, slow_start, sooner_in_sparse }
import ../plan { Plan }

with test_tabs

test "someone who gives up sooner in both halves is told that it's more than chance" {
  tab = open_survey(short_survey(6, sooner_in_sparse(6)))
  expect tab.texts(css("h1")) == ["Where finds were rare, you gave up 33% sooner."]
  expect verdicts(tab) == [sooner, misses_by_chance]
  expect counts(tab) == ["7 longer, 0 shorter", "7 longer, 0 shorter", "0 missed", "0 missed"]
}

test "looking longer in sparse ground, and missing more in rich, can be more than chance too" {
  var answers = at_pace(6, [2000, 3000, 3000, 2000])
  for pair in Plan(6, :short).twins { answers[pair.rich].choice = :wave_on }
  tab = open_survey(short_survey(6, answers))
  expect verdicts(tab) == [
    "You keep looking longer where finds are rare, by more than chance.",
    "You miss more in rich ground, by more than chance.",
  ]
  expect counts(tab) == ["0 longer, 7 shorter", "0 longer, 7 shorter", "0 missed", "6 missed"]
}

test "a slow start gets a headline of sooner, but could be chance or practice" {
  tab = open_survey(short_survey(6, slow_start(6)))
  expect tab.texts(css("h1")) == ["Where finds were rare, you gave up 33% sooner."]
  expect verdicts(tab) == [pace_by_chance, misses_by_chance]
  expect tab.texts(css(".on-pace li")) == [
    "Ferry Landing, against The Long Flats 7 longer, 0 shorter",
    "Drowned Village, against Heron Reach 0 longer, 0 shorter",
  ]
}

test "6 to 1 in pace and 3 to 0 in misses aren't enough" {
  seed = each(6, 7)
  tab = open_survey(short_survey(seed, leaning(seed)))
  expect verdicts(tab) == [pace_by_chance, misses_by_chance]
  expect counts(tab)[..2] == ["6 longer, 1 shorter", "6 longer, 1 shorter"]
  expect tab.texts(css(".on-misses li"))
    == ["Only in sparse ground 3 missed", "Only in rich ground 0 missed"]
}
