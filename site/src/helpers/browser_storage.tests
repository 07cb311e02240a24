// Reads and writes what the page keeps in the browser.
import json
import test_tabs { BrowserTab }
import ../logbook { Logbook }
import ../record { Record }

// These are spelled out, and not taken from the page, so that the tests fail if a key changes.
pub const survey_key = "survey-3"
pub const record_key = "record"

// These save as another tab would. A tab that's frozen doesn't hear of it.
pub fn store_survey(tab: BrowserTab, book: Logbook, is_heard: Bool = true) {
  tab.store(:local, survey_key, json.encode(book), is_heard: is_heard)
}

pub fn store_record(tab: BrowserTab, record: Record?, is_heard: Bool = true) {
  tab.store(:local, record_key, record.map(it => json.encode(it)), is_heard: is_heard)
}

pub fn saved_book(tab: BrowserTab) -> Logbook {
  json.decode<Logbook>(tab.stored(:local, survey_key) else panic("no survey is saved"))
}

pub fn saved_record(tab: BrowserTab) -> Record {
  json.decode<Record>(tab.stored(:local, record_key) else panic("no record is saved"))
}

// How many patches each line of the saved record has.
pub fn saved_lines(tab: BrowserTab) -> List<Size> {
  if tab.stored(:local, record_key) is none { return [] }
  saved_record(tab).lines.map(line => line.patches)
}

// The times of the saved answers from this position on, to the nearest tenth of a second.
pub fn saved_tenths(tab: BrowserTab, from: Size) -> List<Int> {
  saved_book(tab).answers[from..].map(answer => (Int(answer.ms) + 50) / 100)
}
