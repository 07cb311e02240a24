// What an answer shows during a survey, and that it gives no miss away.
import test_tabs { css, wait }
import ../helpers/browser_storage { saved_tenths }
import ../helpers/page { click_at, open_patch, open_survey, progress, sign_at }
import ../helpers/surveys { on_mud, on_object, short_survey, waves }
import ../plan { Plan }
import ../reservoir

with test_tabs

const seed = 3

test "a find is named, and goes on the shelf" {
  plan = Plan(seed, :short)
  patch = plan.patches[plan.twins[0].rich]
  name = patch.target?.specimen.pose.thing.title() else ""
  tab = open_patch(seed, plan.twins[0].rich)
  wait(1s)
  click_at(tab, on_object(patch))
  expect tab.texts(css(".caption p")) == ["{name}!"] and tab.count(css(".lifted")) == 1
  wait(2s)
  expect tab.is_visible("Your finds: 1") and tab.name_of(css(".finds .washed")) == name
  expect tab.count(css(".lifted")) == 0
}

test "a wrong mark uses up the patch, and doesn't tell whether it held anything" {
  plan = Plan(seed, :short)
  position = each(15, plan.twins[0].sparse)
  tab = open_patch(seed, position)
  wait(1s)
  click_at(tab, on_mud(plan.patches[position]))
  wait(700ms)
  expect tab.texts(css(".caption p")) == ["Only mud there."] and tab.count(css(".ring")) == 0
  click_at(tab, on_object(plan.patches[plan.twins[0].sparse]))
  wait(200ms)
  expect tab.is_visible("Your finds: 0") and saved_tenths(tab, position) == [10]
  expect tab.texts(css(".caption p")) == ["Click a find, if there is one."]
}

test "waving on an object looks just like waving on an empty patch" {
  position = each(15, Plan(seed, :short).twins[0].sparse)
  tab = open_patch(seed, position)
  wait(1s)
  tab.press("space")
  wait(200ms)
  expect tab.count(css(".waved > *")) == 1
  expect tab.texts(css(".caption p")) == ["Click a find, if there is one."]
  wait(100ms)
  expect tab.count(css(".waved")) == 0 and progress(tab) == ["Patch {position - 12} of 36"]
}

test "the map shows how far the walk has got and what was found, but no misses yet" {
  plan = Plan(seed, :short)
  (found, missed) = (plan.twins[0].sparse, plan.twins[1].sparse)
  var answers = waves(List.filled(50, 900))
  answers[found].choice = :mark(on_object(plan.patches[found]))
  tab = open_survey(short_survey(seed, answers))
  places = reservoir.patch_places(:short)
  signs = [found, missed, 49, 55].map(i => sign_at(tab, css(".briefing .route"), places[i], 800.0))
  expect signs == ["found", "passed", "passed", "other"]

  // There's a second map beside the patch.
  wait(1s)
  tab.click("Search this shore")
  beside = [found, missed, 49, 55].map(i => sign_at(tab, css(".locator .route"), places[i], 800.0))
  expect beside == signs
}
