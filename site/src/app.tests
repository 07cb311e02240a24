// The whole page, played from its first screen on. page_tests/ has the tests of each part.
import test_tabs { css, open_tab, wait }
import ./helpers/browser_storage { saved_book }
import ./helpers/page { click_at, progress }
import ./helpers/surveys { on_object }
import ./plan { Plan }

with test_tabs

test "someone who finds everything in rich ground, and hurries through the rest, is told so" {
  set_time_limit(10m)
  tab = open_tab("/")
  tab.set_frame_rate(4)
  tab.click("Short survey")
  for position, patch in Plan(saved_book(tab).seed, :short).patches {
    if position is 0 | 14 | 50 | 86 {
      wait(1s)
      tab.click("Search this shore")
    }

    wait(if patch.shore.ground == :rich { 2s } else { 500ms })
    if patch.shore.ground == :rich and patch.target is not none {
      click_at(tab, on_object(patch))
      wait(1300ms)
    } else {
      tab.press("space")
      wait(250ms)
    }
  }

  expect tab.texts(css("h1")) == ["Where finds were rare, you gave up 75% sooner."]
  expect tab.texts(css(".bar strong")) == ["2.0 s", "0.5 s", "0 of 6", "6 of 6"]
  expect tab.count(css(".walked-past li")) == 7
    and tab.has_text(css(".walked-past"), "An entire car")

  tab.click("Full survey")
  tab.click("Start afresh")
  expect progress(tab) == ["Patch 1 of 30"] and tab.is_visible("Your finds: 0")
}

test "the walk in README.md gives the results that it shows" {
  set_time_limit(10m)
  tab = open_tab("/")
  tab.set_frame_rate(4)
  tab.click("Short survey")
  for (patches, look) in [(14, 2s), (36, 1s), (36, 1s), (14, 2s)] {
    wait(1s)
    tab.click("Search this shore")
    for _ in 0..patches {
      wait(look)
      tab.press("space")
      wait(250ms)
    }
  }

  expect tab.texts(css("h1, .lede")) == [
    "Where finds were rare, you gave up 50% sooner.",
    "You checked 100 patches, and found 0 of the 21 lost things there.",
    "Of 6 test objects that lay in both kinds of ground, you missed 6 in each.",
  ]
}

test "clicking about at random breaks nothing" {
  set_time_limit(5m)
  tab = open_tab("/")
  tab.click("Short survey")
  tab.run_random_steps(60)
}
