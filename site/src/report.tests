import test_tabs { BrowserTab, css, wait }
import ./helpers { on_mud, on_object }
import ./logbook { Answer }
import ./page_helpers { open_survey, short_survey, sign_at }
import ./plan { Plan }
import ./reservoir

with test_tabs

const seed = 3

fn car_in(plan: Plan) -> Size {
  plan.patches.find_where(patch => patch.thing() == :car) else panic("there's no car")
}

// Gives up after 4 s on rich ground and 2.5 s on sparse. Misses one test object in rich ground, and
// two others and the car in sparse ground. One of those is by a wrong mark, as is one empty patch.
fn hasty_answers(plan: Plan) -> List<Answer> {
  var answers = plan.patches.map(patch => {
    if patch.target is none {
      Answer { choice: :wave_on, ms: if patch.shore.ground == :rich { 4000 } else { 2500 } }
    } else {
      Answer { choice: :mark(on_object(patch)), ms: 700 }
    }
  })

  for i, pair in plan.twins {
    answers[pair.rich].ms = u32(1000 + 200 * i)
    answers[pair.sparse].ms = u32(800 + 200 * i)
  }

  for position in [plan.twins[0].sparse, plan.twins[2].rich, car_in(plan)] {
    answers[position].choice = :wave_on
  }

  for position in [plan.twins[1].sparse, 14] {
    answers[position].choice = :mark(on_mud(plan.patches[position]))
  }

  answers
}

fn hasty_report() -> BrowserTab {
  open_survey(short_survey(seed, hasty_answers(Plan(seed, :short))))
}

test "the last answer leads to the report, which lasts through a reload" {
  tab = open_survey(short_survey(seed, hasty_answers(Plan(seed, :short))[..99]))
  tab.click("Keep searching")
  wait(1s)
  tab.press("space")
  wait(1s)
  expect tab.texts(css("h1")) == ["Where finds were rare, you gave up 38% sooner."]
  tab.reload()
  tab.click("See your results")
  expect tab.texts(css("h1")) == ["Where finds were rare, you gave up 38% sooner."]
}

test "the report's words, bars and table all give the figures that were worked out by hand" {
  tab = hasty_report()
  expect tab.texts(css(".lede")) == [
    "You checked 100 patches, and found 17 of the 21 lost things there.",
    "Of 6 test objects that lay in both kinds of ground, you missed 1 in rich ground and 2 in sparse.",
  ]
  expect tab.texts(css(".bar"))
    == ["Rich ground 4.0 s", "Sparse ground 2.5 s", "Rich ground 1 of 6", "Sparse ground 2 of 6"]
  track = tab.bounding_boxes(css(".track"))[0].width
  expect tab.bounding_boxes(css(".track div")).map(bar => (48.0 * bar.width / track).round())
    == [48.0, 30.0, 8.0, 16.0]
  expect tab.texts(css("tbody tr")) == [
    "Patches that held something 14 of 28 7 of 72",
    "Time before giving up on an empty patch 4.0 s 2.5 s",
    "Time on a patch with a test object 1.5 s 1.3 s",
    "Time to find those that you found twice 1.8 s 1.6 s",
    "Test objects missed 1 of 6 2 of 6",
    "Marks on plain mud 0 2",
  ]
}

test "the report's map gives the misses away" {
  (tab, plan, places) = (hasty_report(), Plan(seed, :short), reservoir.patch_places(:short))
  signs =
    [car_in(plan), plan.twins[0].rich, 14].map(i => sign_at(tab, css(".route"), places[i], 800.0))
  expect signs == ["missed", "found", "passed"]
}
