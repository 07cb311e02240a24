// The home screen's practice patches: the usual ones, and those missed in the saved survey.
import test_tabs { BrowserTab, TestColor, css, open_tab }
import ../helpers/browser_storage { record_key, store_survey, survey_key }
import ../helpers/page {
  answer_one, caption, click_at, finish_here, is_drawn_at, lines, open_home, open_survey,
}
import ../helpers/surveys {
  on_mud, on_object, short_survey, sooner_in_sparse, three_misses, waved_on,
}
import ../plan { Patch, Plan }
import ../point { Point }
import ../practice
import ../target { Spot }

with test_tabs

const first_of_three = "You missed this one: Ferry Landing, patch 4 (1 of 3)."

fn marks(tab: BrowserTab) -> Int { tab.count(css(".ring, .lifted, .cross")) }

fn skip(tab: BrowserTab) {
  tab.click("Show me")
  tab.click("Try another")
}

// The colors that are showing on a grid over the mud, and round the edge of this patch's object.
fn picture(tab: BrowserTab, patch: Patch) -> List<TestColor> {
  object = patch.target else panic("the patch is empty")
  grid = List.filled_by(16, i => Point { x: F64(i % 4) + 0.5, y: F64(i / 4) + 0.5 } * 200.0)
  edge = object.exposed_points().chunks(20).map(run => run[0])
  scale = tab.bounding_box(css(".mud")).width / 800.0
  (grid + edge).map(at => tab.color_at(css(".mud"), at.x * scale, at.y * scale))
}

// Expects an unmarked practice patch with this caption, which turns out to hold this thing.
fn expect_offer(tab: BrowserTab, words: Str, thing: Str) {
  expect caption(tab) == words and marks(tab) == 0
  tab.click("Show me")
  expect caption(tab) == thing
}

test "a practice patch can be missed, and then found" {
  tab = open_tab("/")
  click_at(tab, on_mud(practice.patch(0)))
  expect tab.texts(css(".caption p")) == ["Not there. Something is half buried here. Click on it."]
  expect is_drawn_at(tab, css(".cross"), on_mud(practice.patch(0)))
  click_at(tab, Spot { x: 560, y: 730 })
  expect is_drawn_at(tab, css(".cross"), Spot { x: 560, y: 730 })

  click_at(tab, on_object(practice.patch(0)))
  expect tab.texts(css(".caption p")) == ["An anchor! Nobody had tied on the other end."]
  expect tab.count(css(".cross")) == 0 and tab.count(css(".lifted")) == 1
}

test "Show me rings the object, which then can't be claimed as a find" {
  tab = open_tab("/")
  tab.click("Show me")
  tab.click("Try another")
  tab.click("Show me")
  expect is_drawn_at(tab, css(".ring"), on_object(practice.patch(1)))
  click_at(tab, on_object(practice.patch(1)))
  expect tab.texts(css(".caption strong")) == ["A key."]
}

test "a patch that was missed comes first, and isn't named or ringed until it's found" {
  tab = open_home(short_survey(6, three_misses()))
  guitar = Plan(6, :short).patches[3]
  expect tab.texts(css(".stage"))
    == ["{first_of_three} Something is half buried here. Click on it. Show me"]
  expect marks(tab) == 0 and not tab.name_of(css(".mud")).contains("guitar")

  click_at(tab, on_mud(guitar))
  expect caption(tab) == "Not there." and is_drawn_at(tab, css(".cross"), on_mud(guitar))
  expect tab.count(css(".ring")) == 0
  click_at(tab, on_object(guitar))
  expect caption(tab) == "A guitar!" and tab.count(css(".lifted")) == 1
}

test "the other misses follow in order, then the usual patches, and a reload starts again" {
  set_time_limit(2m)
  tab = open_home(short_survey(6, three_misses()))
  skip(tab)
  expect_offer(tab, "You missed this one: The Long Flats, patch 32 (2 of 3).", "A teapot.")
  expect is_drawn_at(tab, css(".ring"), on_object(Plan(6, :short).patches[45]))
  tab.click("Try another")
  expect_offer(tab, "You missed this one: Heron Reach, patch 15 (3 of 3).", "An entire car.")
  tab.click("Try another")
  expect_offer(tab, "Try one.", "An anchor.")
  expect is_drawn_at(tab, css(".ring"), on_object(practice.patch(0)))
  tab.click("Try another")
  expect_offer(tab, "Try one.", "A key.")

  tab.reload()
  expect_offer(tab, first_of_three, "A guitar.")
}

test "each missed patch looks just as it did in the survey" {
  set_time_limit(2m)
  (plan, answers, positions) = (Plan(6, :short), three_misses(), [3, 45, 64])
  searched = positions.map(position => {
    walker = open_survey(short_survey(6, answers[..position]))
    walker.click("Keep searching")
    colors = picture(walker, plan.patches[position])
    walker.close()
    colors
  })

  tab = open_home(short_survey(6, answers))
  for i, position in positions {
    expect picture(tab, plan.patches[position]) == searched[i]
    skip(tab)
    expect picture(tab, plan.patches[position]) != searched[i]
  }
}

test "a survey gives no miss away while it's under way, and offers them once it's finished early" {
  set_time_limit(2m)
  tab = open_home(waved_on(6, 4))
  expect_offer(tab, "Try one.", "An anchor.")
  tab.click("Carry on")
  finish_here(tab)

  tab.reload()
  expect_offer(tab, "You missed this one: Ferry Landing, patch 1 (1 of 2).", "A boot.")
  tab.click("Try another")
  expect_offer(tab, "You missed this one: Ferry Landing, patch 4 (2 of 2).", "A guitar.")
  tab.click("Try another")
  expect_offer(tab, "Try one.", "An anchor.")
}

test "with everything found, there's just the usual anchor, and no button in the results" {
  tab = open_home(short_survey(6, sooner_in_sparse(6)))
  expect_offer(tab, "Try one.", "An anchor.")
  tab.click("See your results")
  expect tab.has_text(css(".walked-past"), "Nothing at all.")
  expect not tab.is_visible("Practice on these")
}

fn saved(tab: BrowserTab) -> List<Text?> {
  [survey_key, record_key].map(key => tab.stored(:local, key))
}

test "practice changes no result and no record, and the results lead back to its first patch" {
  set_time_limit(2m)
  tab = open_survey(short_survey(6, three_misses()))
  (results, before) = (tab.screen(), saved(tab))
  tab.click("Practice on these")
  for position in [3, 45, 64] {
    click_at(tab, on_object(Plan(6, :short).patches[position]))
    expect tab.count(css(".lifted")) == 1
    tab.click("Try another")
  }

  tab.click("See your results")
  expect tab.screen() == results and saved(tab) == before
  expect tab.has_text(css(".summary"), "found 18 of the 21 lost things")
  expect tab.texts(css(".walked-past h3")) == ["A guitar", "A teapot", "An entire car"]
  tab.click("Your record")
  expect lines(tab).size == 1 and lines(tab)[0].starts_with("1. Short survey 100 18 of 21 ")

  for label in ["Clear the record", "Clear", "Back"] { tab.click(label) }
  cleared = saved(tab)
  tab.click("Practice on these")
  expect_offer(tab, first_of_three, "A guitar.")
  expect saved(tab) == cleared
}

// Expects the caption and its button to be side by side under the patch, and wholly in the window.
fn expect_caption_fits(tab: BrowserTab) {
  (words, button) = (tab.bounding_box(css(".caption p")), tab.bounding_box(css(".caption button")))
  expect not tab.overflows_horizontally(css("html, .caption, .caption p, .caption button"))
  expect not words.overlaps(button) and not words.overlaps(tab.bounding_box(css(".mud")))
  for box in [words, button] {
    expect box.x >= 0.0 and box.x + box.width <= 390.0 and box.y + box.height <= 800.0
  }
}

test "all 43 misses of a full survey are offered as the results list them, and fit a phone" {
  set_time_limit(5m)
  tab = open_survey(waved_on(9, 240, length: :full))
  tab.resize(390, 800)
  (things, places) = (tab.texts(css(".walked-past h3")), tab.texts(css(".walked-past .ground")))
  expect things.size == 43
  expect things[0] == "A bicycle" and places[0] == "Ferry Landing, patch 4"
  expect things[42] == "A guitar" and places[42] == "Drowned Village, patch 29"

  tab.click("Practice on these")
  expect tab.bounding_box(css("h1")).y > 0.0
  for i, place in places {
    expect_caption_fits(tab)
    expect_offer(tab, "You missed this one: {place} ({i + 1} of 43).", "{things[i]}.")
    expect_caption_fits(tab)
    tab.click("Try another")
  }

  expect_offer(tab, "Try one.", "An anchor.")
}

fn start_afresh(tab: BrowserTab) {
  tab.click("Short survey")
  tab.click("Start afresh")
}

test "when another tab replaces the survey, the usual anchor takes the missed patch's place" {
  set_time_limit(2m)
  tab = open_tab("/")
  anchor = picture(tab, practice.patch(0))
  store_survey(tab, short_survey(6, three_misses()))

  // It may be on the first patch, unmarked, or have the teapot ringed.
  expect caption(tab) == first_of_three
  if each(false, true) {
    skip(tab)
    tab.click("Show me")
    expect caption(tab) == "A teapot." and marks(tab) == 1
  }

  start_afresh(open_tab("/"))
  expect picture(tab, practice.patch(0)) == anchor
  expect_offer(tab, "Try one.", "An anchor.")
}

test "another tab's survey leaves the usual patch alone, until it ends with a miss" {
  set_time_limit(2m)
  tab = open_home(waved_on(6, 3))
  skip(tab)
  tab.click("Show me")

  other = open_tab("/")
  other.click("Carry on")
  answer_one(other)
  expect tab.is_visible("4 of 100 patches checked") and caption(tab) == "A key."
  other.click("Pause")
  finish_here(other)
  expect_offer(tab, "You missed this one: Ferry Landing, patch 1 (1 of 2).", "A boot.")
}

test "a survey that's replaced by one with as many misses starts at that one's first" {
  set_time_limit(2m)
  tab = open_home(short_survey(6, three_misses()))
  tab.click("Show me")
  var answers = three_misses()
  answers[0].choice = :wave_on
  answers[3] = sooner_in_sparse(6)[3]
  store_survey(tab, short_survey(6, answers))
  boot = picture(tab, Plan(6, :short).patches[0])
  expect_offer(tab, "You missed this one: Ferry Landing, patch 1 (1 of 3).", "A boot.")
  tab.reload()
  expect picture(tab, Plan(6, :short).patches[0]) == boot
}

// Such a tab has the only copy of its survey, so it doesn't take another tab's in place of it.
test "a survey whose end couldn't be saved offers its misses for as long as it has its results" {
  set_time_limit(2m)
  tab = open_survey(waved_on(6, 4))
  tab.set_storage_full(true)
  finish_here(tab)
  tab.click("Practice on these")
  expect_offer(tab, "You missed this one: Ferry Landing, patch 1 (1 of 2).", "A boot.")
  tab.set_storage_full(false)
  start_afresh(open_tab("/"))
  expect caption(tab) == "A boot."
  tab.click("See your results")
  expect tab.texts(css(".walked-past h3")) == ["A boot", "A guitar"]
  tab.reload()
  expect_offer(tab, "Try one.", "An anchor.")
}
