import json
import random
import test_tabs { BrowserTab, css, open_tab, wait }
import ./helpers/browser_storage { saved_book, store_survey }
import ./helpers/page { click_at, open_patch, open_survey, sign_at }
import ./helpers/surveys { on_mud, on_object, short_survey, waved_on, waves }
import ./plan { Plan }
import ./reservoir

with test_tabs

const seed = 3

fn progress(tab: BrowserTab) -> List<Text> { tab.texts(css(".progress")) }

// The times of the answers from this position on, to the nearest tenth of a second.
fn tenths(tab: BrowserTab, from: Size) -> List<Int> {
  saved_book(tab).answers[from..].map(answer => (Int(answer.ms) + 50) / 100)
}

test "a survey begins with a briefing, and each patch is timed from when it shows" {
  tab = open_tab("/")
  tab.click("Full survey")
  expect tab.has_text(css(".notice"), "Expect plenty.") and tab.count(css(".mud")) == 0
  wait(5s)
  tab.click("Search this shore")
  wait(2s)
  tab.click("Wave on")
  wait(250ms + 700ms)
  tab.press("space")
  wait(250ms)
  expect progress(tab) == ["Patch 3 of 30"] and tenths(tab, 0) == [20, 7]
}

test "a find is named, and goes on the shelf" {
  plan = Plan(seed, :short)
  patch = plan.patches[plan.twins[0].rich]
  name = patch.target?.specimen.pose.thing.title() else ""
  tab = open_patch(seed, plan.twins[0].rich)
  wait(1s)
  click_at(tab, on_object(patch))
  expect tab.texts(css(".caption p")) == ["{name}!"] and tab.count(css(".lifted")) == 1
  wait(2s)
  expect tab.is_visible("Your finds: 1") and tab.name_of(css(".finds .washed")) == name
  expect tab.count(css(".lifted")) == 0
}

test "a wrong mark uses up the patch, and doesn't tell whether it held anything" {
  plan = Plan(seed, :short)
  position = each(15, plan.twins[0].sparse)
  tab = open_patch(seed, position)
  wait(1s)
  click_at(tab, on_mud(plan.patches[position]))
  wait(700ms)
  expect tab.texts(css(".caption p")) == ["Only mud there."] and tab.count(css(".ring")) == 0
  click_at(tab, on_object(plan.patches[plan.twins[0].sparse]))
  wait(200ms)
  expect tab.is_visible("Your finds: 0") and tenths(tab, position) == [10]
  expect tab.texts(css(".caption p")) == ["Click a find, if there is one."]
}

test "waving on an object looks just like waving on an empty patch" {
  position = each(15, Plan(seed, :short).twins[0].sparse)
  tab = open_patch(seed, position)
  wait(1s)
  tab.press("space")
  wait(200ms)
  expect tab.count(css(".waved > *")) == 1
  expect tab.texts(css(".caption p")) == ["Click a find, if there is one."]
  wait(100ms)
  expect tab.count(css(".waved")) == 0 and progress(tab) == ["Patch {position - 12} of 36"]
}

test "a double click, a hasty second press or a held key answers just one patch" {
  tab = open_patch(seed, 1)
  wait(1s)
  tab.double_click("Wave on")
  wait(300ms)
  tab.press("space")
  expect saved_book(tab).answers.size == 2

  wait(1s)
  tab.key_down("space")
  for _ in 0..3 {
    wait(500ms)
    tab.key_repeat("space")
  }

  tab.key_up("space")
  expect saved_book(tab).answers.size == 3 and progress(tab) == ["Patch 4 of 14"]
}

test "on a slow device, a second press doesn't wave on a patch that has yet to show" {
  tab = open_patch(seed, 1)
  wait(1s)
  tab.set_frame_rate(1)
  tab.press("space")
  wait(700ms)
  tab.press("space")
  expect saved_book(tab).answers.size == 2
}

// A painted patch waits for a frame to begin, and is on screen once that frame has been drawn. That
// takes from one frame's time to two.
test "at any frame rate, a patch is timed from when it's on screen, and takes no answer for 0.3 s" {
  set_time_limit(2m)
  tab = open_patch(seed, 14)
  var rng = random.new(1), taken = 0, ignored = 0
  for _ in 0..16 {
    rate = [1, 2, 4, 10, 50][rng.below(5)]
    (frame_ms, since_painted) = (1000 / rate, rng.between(1, 1500))
    wait(3s)
    tab.set_frame_rate(rate)
    tab.press("space")
    position = saved_book(tab).answers.size
    wait(250ms + Duration.from_ms(since_painted))
    tab.press("space")
    if saved_book(tab).answers.get(position) is some(answer) {
      expect max(300, since_painted - 2 * frame_ms) <= answer.ms <= since_painted - frame_ms
      taken += 1
    } else {
      expect since_painted - 2 * frame_ms < 300
      ignored += 1
    }
  }

  expect taken >= 4 and ignored >= 4
}

test "a pause, a hidden tab and a reload each cover the patch and stop its clock" {
  tab = open_patch(seed, 1)
  wait(1s)
  tab.press("escape")
  expect tab.count(css(".mud")) == 0 and tab.is_visible("Taking a breather")
  wait(20s)
  tab.click("Keep searching")
  wait(2s)
  tab.hide()
  wait(20s)
  tab.show()
  tab.click("Keep searching")
  wait(4s)
  tab.reload()
  tab.click("Carry on")
  tab.click("Keep searching")
  wait(500ms)
  tab.click("Wave on")
  expect tenths(tab, 1) == [75]
}

test "a pause between two patches stays paused" {
  tab = open_patch(seed, 1)
  wait(1s)
  tab.click("Wave on")
  tab.click("Pause")
  wait(2s)
  expect tab.count(css(".mud")) == 0 and progress(tab) == ["Patch 3 of 14"]
}

test "Space on the Pause button pauses, and doesn't wave the patch on" {
  tab = open_patch(seed, 2)
  wait(1s)
  tab.press("tab")
  expect tab.is_focused("Pause")
  tab.press("space")
  expect saved_book(tab).answers.size == 2 and tab.is_visible("Taking a breather")
}

// What a tab is left with once `act` has had a second to play out.
fn outcome(is_paused: Bool, act: fn(BrowserTab)) -> (Size, Text) {
  tab = open_patch(seed, 2)
  if is_paused { tab.click("Pause") }
  wait(2s)
  act(tab)
  wait(1s)
  left = (saved_book(tab).answers.size, tab.screen())
  tab.close()
  left
}

// Tabs round the page, and gives the name of each button that it comes to.
fn buttons_in_reach(tab: BrowserTab) -> List<Text> {
  var names = List<Text>()
  for _ in 0..10 {
    tab.press("tab")
    if tab.count(css("button:focus")) == 0 { continue }
    name = tab.name_of(css("button:focus"))
    if not names.has(name) { names.push(name) }
  }

  expect names.size == tab.count(css("button"))
  names
}

test "on any of a survey's buttons, Space and Enter do just what a click does" {
  set_time_limit(5m)
  is_paused = each(false, true)
  var names = List<Text>()
  _ = outcome(is_paused, tab => names = buttons_in_reach(tab))
  expect names.size >= 2
  for name in names {
    clicked = outcome(is_paused, tab => tab.click(name))
    for key in ["space", "enter"] {
      expect outcome(is_paused, tab => tab.press_in(name, key)) == clicked
    }
  }
}

test "Finish here can be reached by keys straight after a pause" {
  tab = open_patch(seed, 2)
  wait(1s)
  tab.press("escape")
  tab.press("tab")
  tab.press("tab")
  expect tab.is_focused("Finish here")
  wait(1200ms)
  tab.press("enter")
  expect tab.is_visible("Finish the survey here?") and tab.count(css(".mud")) == 0
}

// Escape brings up a pause, and Space on a shore's last patch brings up the next shore's briefing.
test "a briefing leaves the focus where it's put, and otherwise gives it to its main button" {
  key = each("escape", "space")
  chosen: Text? = each(none, "Home", "Finish here")
  tab = open_patch(seed, 13)
  wait(1s)
  tab.press(key)
  wait(300ms)
  if chosen is some(name) { tab.focus(name) }
  wait(5s)
  expect tab.is_focused(chosen else css(".caption .primary"))
}

test "the next shore waits for its briefing to be read, even through a run of Spaces" {
  tab = open_patch(seed, 13)
  for _ in 0..3 {
    wait(400ms)
    tab.press("space")
  }

  expect tab.texts(css("h1")) == ["The Long Flats"] and progress(tab) == ["Patch 1 of 36"]
  expect tab.has_text(css(".notice"), "Expect very little.")
    and tab.is_disabled("Search this shore")
  wait(1s)
  tab.press("space")
  expect tab.count(css(".mud")) == 1 and saved_book(tab).answers.size == 14
}

test "two tabs that look at the same patch record one answer for it" {
  first = open_patch(seed, 1)
  second = open_tab("/")
  second.click("Carry on")
  second.click("Keep searching")
  wait(1s)
  first.click("Wave on")
  second.press("space")
  wait(1s)
  expect saved_book(second).answers.size == 2
  expect second.is_visible("Taking a breather") and progress(second) == ["Patch 3 of 14"]
}

test "a tab that missed another's answer can't give a second one" {
  tab = open_patch(seed, 1)
  ahead = waved_on(seed, 2)
  store_survey(tab, ahead, is_heard: false)
  wait(1s)
  tab.click("Wave on")
  expect saved_book(tab) == ahead and progress(tab) == ["Patch 3 of 14"]
}

test "a survey goes on when nothing can be saved" {
  tab = open_patch(seed, 1)
  tab.set_storage_full(true)
  for _ in 0..2 {
    wait(1s)
    tab.press("space")
  }

  wait(1s)
  expect progress(tab) == ["Patch 4 of 14"]
}

test "a pause doesn't say that the place is saved when storage is full" {
  tab = open_patch(seed, 1)
  tab.set_storage_full(true)
  wait(1s)
  tab.press("space")
  tab.click("Pause")
  expect saved_book(tab).answers.size == 1 and progress(tab) == ["Patch 3 of 14"]
  expect tab.texts(css(".notice p"))
    == ["The clock is stopped. Your place couldn't be saved, so keep this page open."]
}

test "as storage fills and clears, a pause says that the place is saved just when it is" {
  set_time_limit(2m)
  tab = open_patch(seed, 15)
  var rng = random.new(2), answered = 15
  for _ in 0..14 {
    is_full = rng.chance(0.5)
    tab.set_storage_full(is_full)
    wait(1s)
    if rng.chance(0.7) {
      tab.press("space")
      answered += 1
    }

    if rng.chance(0.5) { wait(1s) }
    tab.click("Pause")
    expect tab.has_text(css(".notice"), "your place is saved") == not is_full
    if not is_full { expect saved_book(tab).answers.size == answered }
    tab.click("Keep searching")
  }
}

test "starting afresh asks first" {
  tab = open_patch(seed, 5)
  tab.click("Pause")
  tab.click("Home")
  tab.click("Full survey")
  tab.click("Cancel")
  expect tab.is_visible("5 of 100 patches checked")
  tab.click("Full survey")
  tab.click("Start afresh")
  expect progress(tab) == ["Patch 1 of 30"] and saved_book(tab).answers.is_empty()
}

test "the map shows how far the walk has got and what was found, but no misses yet" {
  plan = Plan(seed, :short)
  (found, missed) = (plan.twins[0].sparse, plan.twins[1].sparse)
  var answers = waves(List.filled(50, 900))
  answers[found].choice = :mark(on_object(plan.patches[found]))
  tab = open_survey(short_survey(seed, answers))
  places = reservoir.patch_places(:short)
  signs = [found, missed, 49, 55].map(i => sign_at(tab, css(".briefing .route"), places[i], 800.0))
  expect signs == ["found", "passed", "passed", "other"]

  // There's a second map beside the patch.
  wait(1s)
  tab.click("Search this shore")
  beside = [found, missed, 49, 55].map(i => sign_at(tab, css(".locator .route"), places[i], 800.0))
  expect beside == signs
}

test "a slow double click on Search this shore doesn't wave on the first patch" {
  tab = open_tab("/")
  tab.click("Short survey")
  tab.click("Search this shore")
  wait(250ms)
  tab.click("Wave on")
  expect saved_book(tab).answers.is_empty()
}

test "a find can be marked by keys alone, but Enter does nothing until there's an aim" {
  plan = Plan(seed, :short)
  spot = on_object(plan.patches[plan.twins[1].rich])
  tab = open_patch(seed, plan.twins[1].rich - 1)
  wait(1s)
  tab.press("up")
  tab.press("space")
  wait(1s)
  tab.press("enter")
  expect saved_book(tab).answers.size == plan.twins[1].rich

  for _ in 0..(spot.x - 400).abs() / 40 {
    tab.press(if spot.x < 400 { "left" } else { "right" })
  }

  for _ in 0..(spot.y - 400).abs() / 40 {
    tab.press(if spot.y < 400 { "up" } else { "down" })
  }

  tab.press("enter")
  expect tab.is_visible("Your finds: 1")
}

test "a briefing's three buttons fit a phone" {
  tab = open_survey(waved_on(seed, 50))
  tab.resize(360, 640)
  expect tab.count(css(".caption button")) == 3 and not tab.overflows_horizontally(css(".caption"))
}

// A tab can't lose its graphics here, so this sends the event. slow/graphics-reset.mjs does the
// rest.
test "whenever a patch's picture is lost, it's covered, and gets no time or answer until it's asked for" {
  set_time_limit(2m)
  (shown_for, is_answered) = each((0ms, false), (1s, false), (1s, true))
  tab = open_patch(seed, 1)
  wait(shown_for)
  if is_answered { tab.press("space") }
  tab.fire_event(css(".mud"), "contextlost")
  position = saved_book(tab).answers.size
  wait(6s)
  expect tab.count(css(".mud")) == 0 and saved_book(tab).answers.size == position

  tab.click("Keep searching")
  wait(2s)
  tab.press("space")
  expect tenths(tab, position) == [if shown_for == 1s and not is_answered { 30 } else { 20 }]
}
