// The record, as the browser keeps it. It has a key of its own, which stays the same when the saved
// survey's changes.
import json
import storage
import ./loss { Standing }
import ./record { Line, Record }

const key = "record"

live saved = storage.slot(key, Record(), shows_notice: false)

pub live has_save_failed = @saved.has_failed
pub live lines = @saved.value.lines
pub live totals = @saved.value.totals()

// Saves the record if it lacks this line, or if its last save failed.
pub fn bring_up_to_date(line: Line?) {
  if line is some(ended) and @saved.value.is_missing(ended) {
    @saved.change(it => it.enter(ended))
  } else if @saved.has_failed {
    @saved.change(_ => {})
  }
}

// A line counts as saved only if it's in storage now, and no clearing is waiting to be saved.
pub fn standing_of(line: Line?) -> Standing {
  ended = line else return :under_way
  @saved.read_again()
  stored = json.try_decode<Record>(Storage.get(:local, key) else "") else Record()
  is_held = @lines.has(ended)
  if stored.lines.has(ended) and (is_held or @saved.value.is_missing(ended)) {
    :line_saved
  } else if is_held {
    :line_unsaved
  } else {
    :no_line
  }
}

pub fn clear() { @saved.change(it => it.clear()) }
