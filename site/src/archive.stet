// The record, as the browser keeps it. It has a key of its own, which stays the same when the saved
// survey's changes.
import storage
import ./record { Line, Record }

live saved = storage.slot("record", Record(), shows_notice: false)

pub live has_save_failed = @saved.has_failed
pub live lines = @saved.value.lines
pub live totals = @saved.value.totals()

// Saves the record if it lacks this line, or if its last save failed.
pub fn bring_up_to_date(line: Line?) {
  if line is some(ended) and @saved.value.is_missing(ended) {
    @saved.change(it => it.enter(ended))
  } else if @saved.has_failed {
    @saved.change(_ => {})
  }
}

pub fn clear() { @saved.change(it => it.clear()) }
