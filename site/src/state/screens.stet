// Which screen is showing.
import ./patch_clock
import ./saved_survey

pub type Screen = home | field | report | record

var is_at_home = true
var is_record_open = false

pub live current: Screen = if @is_record_open {
  :record
} else if @is_at_home {
  :home
} else if saved_survey.book.is_finished() and patch_clock.stance is :resting {
  :report
} else {
  :field
}

// Shows the survey where it has got to, or its results if it has ended.
pub fn go_to_survey() {
  @is_at_home = false
  close_record()
}

pub fn go_home() {
  patch_clock.pause()
  @is_at_home = true
}

pub fn open_record() { @is_record_open = true }
pub fn close_record() { @is_record_open = false }
