// Opens the page, takes the player's steps, and reads back what shows.
import test_tabs { BoundingBox, BrowserTab, css, open_blank_tab, wait }
import ../logbook { Logbook }
import ../point { Point }
import ../route { Length }
import ../target { Spot }
import ./browser_storage { store_survey }
import ./surveys { short_survey, sooner_in_sparse, waved_on }

pub const sooner = "You give up sooner where finds are rare, by more than chance."
pub const pace_by_chance = "Any difference in your pace could be chance or practice."
pub const misses_by_chance = "Any difference in your misses could be chance."
pub const pictures_lost = "only its pictures will be lost."
pub const record_unsaved = "Your record couldn't be saved."

// Each layout in style.css, at its edges and on common screens.
pub const windows = [
  (320, 568), (360, 640), (390, 664), (568, 320), (641, 320), (683, 657), (844, 340), (896, 512),
  (801, 513), (897, 1100), (1280, 800), (1920, 1080),
]

// Opens the page with a survey saved, and stays on the home screen.
pub fn open_home(book: Logbook) -> BrowserTab {
  tab = open_blank_tab()
  load_home(tab, book)
  tab
}

// Opens the page with a survey saved, and goes back into it.
pub fn open_survey(book: Logbook) -> BrowserTab {
  tab = open_blank_tab()
  load_survey(tab, book)
  tab
}

// Opens the page on this patch, with its clock about to start. Those before it were waved on.
pub fn open_patch(seed: Int, position: Size, length: Length = :short) -> BrowserTab {
  tab = open_survey(waved_on(seed, position, length: length))
  wait(1s)
  tab.click(css(".caption .primary"))
  tab
}

pub fn one_patch_to_go() -> BrowserTab { open_survey(short_survey(6, sooner_in_sparse(6)[..99])) }

// Saves a survey in place of the last, and opens the page on it.
pub fn load_survey(tab: BrowserTab, book: Logbook) {
  load_home(tab, book)
  tab.click(css(".saved"))
}

fn load_home(tab: BrowserTab, book: Logbook) {
  store_survey(tab, book, is_heard: false)
  tab.visit("/")
}

// Clicks a spot of the patch that's showing, at whatever size it's drawn.
pub fn click_at(tab: BrowserTab, spot: Spot) {
  scale = tab.bounding_box(css(".mud")).width / 800.0
  tab.point_at(css(".mud"), F64(spot.x) * scale, F64(spot.y) * scale)
  tab.pointer_down()
  tab.pointer_up()
}

// Waves on the patch that a survey was paused at.
pub fn answer_one(tab: BrowserTab) {
  wait(1s)
  tab.click(css(".caption .primary"))
  wait(3s)
  tab.press("space")
  wait(1s)
}

pub fn finish_here(tab: BrowserTab) {
  tab.click("Finish here")
  tab.click("Finish")
}

pub fn progress(tab: BrowserTab) -> List<Text> { tab.texts(css(".progress")) }

// The opening words under a practice patch.
pub fn caption(tab: BrowserTab) -> Text { tab.texts(css(".caption strong")).join(" ") }

// The record's lines that are showing.
pub fn lines(tab: BrowserTab) -> List<Text> { tab.texts(css(".lines tbody tr")) }

// The two verdicts that are showing, on pace and then on misses.
pub fn verdicts(tab: BrowserTab) -> List<Text> { tab.texts(css(".verdict h2")) }

// The counts behind them: the two halves, and then the misses only in sparse and only in rich
// ground.
pub fn counts(tab: BrowserTab) -> List<Text> { tab.texts(css(".verdict strong")) }

// Whether the middle of a mark that's drawn over a patch is at this spot.
pub fn is_drawn_at(tab: BrowserTab, mark: Str, spot: Spot) -> Bool {
  (patch, box) = (tab.bounding_box(css(".quadrat")), tab.bounding_box(mark))
  x = (box.x + box.width / 2.0 - patch.x) * 800.0 / patch.width
  y = (box.y + box.height / 2.0 - patch.y) * 800.0 / patch.height
  (x - F64(spot.x)).abs() < 3.0 and (y - F64(spot.y)).abs() < 3.0
}

pub fn is_in_window(box: BoundingBox, width: Int, height: Int) -> Bool {
  box.x >= 0.0
    and box.y >= 0.0
    and box.x + box.width <= F64(width)
    and box.y + box.height <= F64(height)
}

// The name of the sign that's painted at a point of a canvas which is `units` across.
pub fn sign_at(tab: BrowserTab, canvas: Str, at: Point, units: F64) -> Text {
  scale = tab.bounding_box(canvas).width / units
  color = tab.color_at(canvas, at.x * scale, at.y * scale)
  match (color.r, color.g, color.b) {
    (0xa5, 0xd9, 0x8a) => "found"
    (0xff, 0x6a, 0x5c) => "missed"
    (0xff, 0xf3, 0xd6) => "passed"
    (0xec, 0xc0, 0x5a) => "rich"
    (0x7c, 0xc0, 0xcf) => "sparse"
    else => "other"
  }
}

pub fn question(tab: BrowserTab) -> Text { tab.texts(css("dialog")).join(" ") }
