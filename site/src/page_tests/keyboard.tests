// Walking a survey by keys, and where the focus goes.
import test_tabs { BrowserTab, css, wait }
import ../helpers/browser_storage { saved_book }
import ../helpers/page { open_patch, progress }
import ../helpers/surveys { on_object }
import ../plan { Plan }

with test_tabs

const seed = 3

test "a find can be marked by keys alone, but Enter does nothing until there's an aim" {
  plan = Plan(seed, :short)
  spot = on_object(plan.patches[plan.twins[1].rich])
  tab = open_patch(seed, plan.twins[1].rich - 1)
  wait(1s)
  tab.press("up")
  tab.press("space")
  wait(1s)
  tab.press("enter")
  expect saved_book(tab).answers.size == plan.twins[1].rich

  for _ in 0..(spot.x - 400).abs() / 40 {
    tab.press(if spot.x < 400 { "left" } else { "right" })
  }

  for _ in 0..(spot.y - 400).abs() / 40 {
    tab.press(if spot.y < 400 { "up" } else { "down" })
  }

  tab.press("enter")
  expect tab.is_visible("Your finds: 1")
}

test "Space on the Pause button pauses, and doesn't wave the patch on" {
  tab = open_patch(seed, 2)
  wait(1s)
  tab.press("tab")
  expect tab.is_focused("Pause")
  tab.press("space")
  expect saved_book(tab).answers.size == 2 and tab.is_visible("Taking a breather")
}

// What a tab is left with once `act` has had a second to play out.
fn outcome(is_paused: Bool, act: fn(BrowserTab)) -> (Size, Text) {
  tab = open_patch(seed, 2)
  if is_paused { tab.click("Pause") }
  wait(2s)
  act(tab)
  wait(1s)
  left = (saved_book(tab).answers.size, tab.screen())
  tab.close()
  left
}

// Tabs round the page, and gives the name of each button that it comes to.
fn buttons_in_reach(tab: BrowserTab) -> List<Text> {
  var names = List<Text>()
  for _ in 0..10 {
    tab.press("tab")
    if tab.count(css("button:focus")) == 0 { continue }
    name = tab.name_of(css("button:focus"))
    if not names.has(name) { names.push(name) }
  }

  expect names.size == tab.count(css("button"))
  names
}

test "on any of a survey's buttons, Space and Enter do just what a click does" {
  set_time_limit(5m)
  is_paused = each(false, true)
  var names = List<Text>()
  _ = outcome(is_paused, tab => names = buttons_in_reach(tab))
  expect names.size >= 2
  for name in names {
    clicked = outcome(is_paused, tab => tab.click(name))
    for key in ["space", "enter"] {
      expect outcome(is_paused, tab => tab.press_in(name, key)) == clicked
    }
  }
}

test "Finish here can be reached by keys straight after a pause" {
  tab = open_patch(seed, 2)
  wait(1s)
  tab.press("escape")
  tab.press("tab")
  tab.press("tab")
  expect tab.is_focused("Finish here")
  wait(1200ms)
  tab.press("enter")
  expect tab.is_visible("Finish the survey here?") and tab.count(css(".mud")) == 0
}

// Escape brings up a pause, and Space on a shore's last patch brings up the next shore's briefing.
test "a briefing leaves the focus where it's put, and otherwise gives it to its main button" {
  key = each("escape", "space")
  chosen: Text? = each(none, "Home", "Finish here")
  tab = open_patch(seed, 13)
  wait(1s)
  tab.press(key)
  wait(300ms)
  if chosen is some(name) { tab.focus(name) }
  wait(5s)
  expect tab.is_focused(chosen else css(".caption .primary"))
}

test "the next shore waits for its briefing to be read, even through a run of Spaces" {
  tab = open_patch(seed, 13)
  for _ in 0..3 {
    wait(400ms)
    tab.press("space")
  }

  expect tab.texts(css("h1")) == ["The Long Flats"] and progress(tab) == ["Patch 1 of 36"]
  expect tab.has_text(css(".briefing-words"), "Expect very little.")
    and tab.is_disabled("Search this shore")
  wait(1s)
  tab.press("space")
  expect tab.count(css(".mud")) == 1 and saved_book(tab).answers.size == 14
}
