// The record, as the browser keeps it. It has a key of its own, which stays the same when the saved
// survey's changes.
import storage
import ../loss { Standing }
import ../record { Line, Record }
import ./stored

const key = "record"

live slot = storage.slot(key, Record(), shows_notice: false)

pub live has_save_failed = @slot.has_failed
pub live lines = @slot.value.lines
pub live totals = @slot.value.totals()

// Saves the record if it lacks this line, or if its last save failed.
pub fn bring_up_to_date(line: Line?) {
  if line is some(ended) and @slot.value.is_missing(ended) {
    @slot.change(it => it.enter(ended))
  } else if @has_save_failed {
    retry_save()
  }
}

// A slot saves after every change, even one that does nothing. Unlike `set`, a change won't save
// over what another tab has saved meanwhile.
fn retry_save() {
  @slot.change(_ => {})
}

// `line` is none for a survey that's under way.
pub fn standing_of(line: Line?) -> Standing {
  ended = line else return :under_way
  @slot.read_again()
  in_storage = stored.under<Record>(key) else Record()

  // A clearing that couldn't be saved will take the line out of storage once it can be.
  if in_storage.lines.has(ended) and not @slot.value.has_cleared(ended) {
    :line_saved
  } else if @lines.has(ended) {
    :line_unsaved
  } else {
    :no_line
  }
}

pub fn clear() { @slot.change(it => it.clear()) }
