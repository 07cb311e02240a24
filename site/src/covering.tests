// Nothing of the page's own lies over a patch.
import test_tabs { BoundingBox, BrowserTab, css, role, wait }
import ./helpers { on_object }
import ./logbook { Answer, Logbook }
import ./page_helpers { click_at, open_survey, short_survey }
import ./plan { Plan }

with test_tabs

fn waved_on(seed: Int, count: Size) -> Logbook {
  short_survey(seed, List.filled(count, Answer { choice: :wave_on, ms: 900 }))
}

fn is_in_window(box: BoundingBox, width: Int, height: Int) -> Bool {
  box.x >= 0.0
    and box.y >= 0.0
    and box.x + box.width <= F64(width)
    and box.y + box.height <= F64(height)
}

fn save_failure() -> Text { css("[role=alert]", showing: "couldn't be saved") }

test "with storage full, the player is told so, and can still mark a key at the foot of the patch" {
  set_time_limit(2m)
  (width, height) = each((844, 340), (390, 664), (1280, 800))
  tab = open_survey(waved_on(102, 30))
  tab.resize(width, height)
  tab.click("Keep searching")
  with_room = tab.bounding_box(css(".mud"))
  tab.set_storage_full(true)
  wait(1s)
  tab.press("space")
  expect is_in_window(tab.bounding_box(save_failure()), width, height)

  wait(1s)
  expect tab.texts(css(".progress")) == ["Patch 18 of 36"]
  expect tab.bounding_box(css(".mud")) == with_room and is_in_window(with_room, width, height)
  expect not tab.bounding_box(save_failure()).overlaps(with_room)
  click_at(tab, on_object(Plan(102, :short).patches[31]))
  expect tab.texts(css(".caption p")) == ["A key!"]
}
