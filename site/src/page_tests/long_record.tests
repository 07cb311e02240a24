// A record of 200 surveys.
import random
import test_tabs { BrowserTab, css, open_blank_tab, wait }
import ../evidence { Evidence, PaceCounts }
import ../helpers/browser_storage { saved_lines, store_record }
import ../helpers/page {
  answer_one, counts, lines, load_survey, misses_by_chance, record_unsaved, sooner, verdicts,
}
import ../helpers/surveys { short_survey, sooner_in_sparse }
import ../record { GroundResult, Line, Record, SurveyId }

with test_tabs

// Opens the record on this many full surveys, by someone who gets quicker.
fn open_record_of(count: Size) -> BrowserTab {
  var record = Record(), rng = random.new(1)
  for i in 0..count {
    usual_ms = 2000 + 60_000 / (i + 20)
    record.enter(Line {
      id: SurveyId { seed: 1000 + i, first_ms: 900 },
      length: :full,
      patches: 240,
      things: 43,
      found: 40,
      pairs: 12,
      rich: GroundResult { giving_up_ms: usual_ms + rng.below(900), tests_missed: 1 },
      sparse: GroundResult { giving_up_ms: usual_ms - rng.below(900), tests_missed: 1 },
      evidence: Evidence {
        first_half: PaceCounts { longer: 8, less: 7 },
        second_half: PaceCounts { longer: 9, less: 6 },
        only_sparse: 1,
        only_rich: 1,
      },
    })
  }

  tab = open_blank_tab()
  store_record(tab, record)
  tab.visit("/")
  tab.click("Your record")
  tab
}

test "a record of 200 surveys can be read in any window, with no scrolling sideways" {
  set_time_limit(2m)
  tab = open_record_of(200)
  expect verdicts(tab) == [sooner, misses_by_chance]
  expect counts(tab)
    == ["1,600 longer, 1,400 shorter", "1,800 longer, 1,200 shorter", "200 missed", "200 missed"]
  for width in [320, 390, 641, 700, 800, 1280] {
    tab.resize(width, 800)
    wait(100ms)

    // The table's box reaches into the page's margins by design, so it's asked and not its section.
    expect not tab.overflows_horizontally(css("html, .totals dd, .verdict, .lines > *"))
  }

  var numbers = List<Text>()
  loop {
    numbers.append(lines(tab).map(line => line.cut('.').0))
    if numbers.size >= 200 { break }
    tab.click("Next page")
  }

  expect numbers == List.filled_by(200, i => "{i + 1}")
}

test "if the 201st line can't be saved, its results still appear, and they and the record say so" {
  tab = open_record_of(200)
  load_survey(tab, short_survey(6, sooner_in_sparse(6)[..99]))
  tab.set_storage_full(true)
  answer_one(tab)
  expect tab.texts(css("h1")) == ["Where finds were rare, you gave up 33% sooner."]
  expect tab.has_text(css(".unsaved-record"), record_unsaved)
  tab.click("Your record")
  expect tab.has_text(css(".unsaved-record"), record_unsaved)
  expect saved_lines(tab).size == 200
}
