// What a survey's results show: their words, bars, table, map, pictures and chart.
import test_tabs { BrowserTab, css, wait }
import ../helpers/page { finish_here, open_survey, sign_at }
import ../helpers/surveys { hasty_answers, position_of, short_survey, waved_on }
import ../plan { Plan }
import ../point { Point }
import ../reservoir

with test_tabs

const seed = 3

fn hasty_report() -> BrowserTab { open_survey(short_survey(seed, hasty_answers())) }

test "the last answer leads to the report, which lasts through a reload" {
  tab = open_survey(short_survey(seed, hasty_answers()[..99]))
  tab.click("Keep searching")
  wait(1s)
  tab.press("space")
  wait(1s)
  expect tab.texts(css("h1")) == ["Where finds were rare, you gave up 38% sooner."]
  tab.reload()
  tab.click("See your results")
  expect tab.texts(css("h1")) == ["Where finds were rare, you gave up 38% sooner."]
}

test "the report's words, bars and table all give the figures that were worked out by hand" {
  tab = hasty_report()
  expect tab.texts(css(".lede")) == [
    "You checked 100 patches, and found 17 of the 21 lost things there.",
    "Of 6 test objects that lay in both kinds of ground, you missed 1 in rich ground and 2 in sparse.",
  ]
  expect tab.texts(css(".bar"))
    == ["Rich ground 4.0 s", "Sparse ground 2.5 s", "Rich ground 1 of 6", "Sparse ground 2 of 6"]
  track = tab.bounding_boxes(css(".track"))[0].width
  expect tab.bounding_boxes(css(".track div")).map(bar => (48.0 * bar.width / track).round())
    == [48.0, 30.0, 8.0, 16.0]
  expect tab.texts(css("tbody tr")) == [
    "Patches that held something 14 of 28 7 of 72",
    "Time before giving up on an empty patch 4.0 s 2.5 s",
    "Time on a patch with a test object 1.5 s 1.3 s",
    "Time to find those that you found twice 1.8 s 1.6 s",
    "Test objects missed 1 of 6 2 of 6",
    "Marks on plain mud 0 2",
  ]
}

test "the report's map gives the misses away" {
  (tab, plan, places) = (hasty_report(), Plan(seed, :short), reservoir.patch_places(:short))
  signs = [position_of(plan, :car), plan.twins[0].rich, 14].map(
    i => sign_at(tab, css(".route"), places[i], 800.0)
  )
  expect signs == ["missed", "found", "passed"]
}

test "everything that was missed is shown, in the order that it was passed" {
  tab = hasty_report()
  expect tab.texts(css(".walked-past li")) == [
    "A padlock Ferry Landing, patch 4 Waved on after 1.4 s",
    "A horseshoe The Long Flats, patch 16 Waved on after 0.8 s",
    "A guitar The Long Flats, patch 20 Marked mud after 1.0 s",
    "An entire car Heron Reach, patch 19 Waved on after 0.7 s",
  ]

  // The car's bonnet is blue-green, and the mud on each side of it isn't.
  wait(1s)
  close_up = css(".walked-past li:last-child canvas")
  colors = [45.0, 85.0, 105.0, 145.0].map(x => tab.color_at(close_up, x, 105.0))
  expect colors.map(color => color.g > color.r) == [false, true, true, false]
}

test "each test object is shown beside its twin, with how each search ended" {
  tab = hasty_report()
  expect tab.count(css(".twins li")) == 6
  expect tab.texts(css(".twins li:nth-child(odd)")) == [
    "A horseshoe 65% of its outline showing Rich ground Found in 1.0 s Sparse ground Waved on after 0.8 s",
    "A padlock 73% of its outline showing Rich ground Waved on after 1.4 s Sparse ground Found in 1.2 s",
    "A bicycle 66% of its outline showing Rich ground Found in 1.8 s Sparse ground Found in 1.6 s",
  ]
  tab.click("A rubber duck, Heron Reach, patch 34")
  expect tab.texts(css(".viewer .latest"))
    == ["A rubber duck Heron Reach, patch 34. Found in 1.4 s."]
}

test "the chart has each patch at its time, at any width" {
  tab = hasty_report()
  canvas = css(".timeline canvas")
  expect tab.name_of(canvas).ends_with(
    "Ferry Landing 4.0 s, The Long Flats 2.5 s, Heron Reach 2.5 s, Drowned Village 4.0 s"
  )
  for window_width in [1280, 700] {
    tab.resize(window_width, 800)
    wait(100ms)

    // The scale runs to 6 s, over the 194 pixels above 212.
    width = tab.bounding_box(canvas).width
    signs = [(29, 0.8), (10, 1.0), (20, 2.5), (20, 4.0), (20, 2.0), (0, 3.5)].map(
      ((position, seconds)) => {
        x = 36.0 + (width - 36.0) * (F64(position) + 0.5) / 100.0
        sign_at(tab, canvas, Point { x, y: 212.0 - 194.0 * seconds / 6.0 }, width)
      }
    )

    expect signs == ["missed", "found", "passed", "other", "sparse", "rich"]
  }
}

test "a survey that's finished early reports only what was passed" {
  tab = open_survey(short_survey(seed, hasty_answers()[..30]))
  tab.click("Finish here")
  tab.click("Cancel")
  tab.click("Finish here")
  tab.click("Finish")
  expect tab.texts(css(".lede")) == [
    "You checked 30 patches, and found 6 of the 8 lost things there.",
    "Of 1 test object that lay in both kinds of ground, you missed none in rich ground and 1 in sparse.",
  ]
  expect tab.texts(css(".walked-past h3")) == ["A padlock", "A horseshoe"]
  expect tab.count(css(".twins li")) == 1
}

test "a report with nothing to compare says so" {
  tab = open_survey(waved_on(seed, 1))
  finish_here(tab)
  expect tab.texts(css("h1")) == ["There's too little here to compare your pace."]
  expect tab.texts(css(".bar strong")) == ["0.9 s", "–", "0 of 0", "0 of 0"]
  expect tab.has_text(css(".walked-past"), "Nothing at all.") and tab.count(css(".twins")) == 0
}
