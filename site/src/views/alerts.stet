// What the page says when something has gone wrong. None of it may lie over a patch.
import notices { Notices }
import ../state/saved_record
import ../state/saved_survey

// Stet floats its own notices, such as a panic's, over the foot of the window unless they're given
// a place. So whatever shows a patch draws this.
pub view OtherNotices() {
  <Notices class="alert"/>
  <Notices status class="alert"/>
}

// In a header that's beside or above a patch, this takes no room, so the patch doesn't move.
pub view HeadingAlerts() {
  <div class="alerts"><OtherNotices/><UnsavedSurvey/></div>
}

view UnsavedSurvey() {
  if saved_survey.has_save_failed {
    <p class="alert" role="alert">"Your survey couldn't be saved."</p>
  }
}

pub view UnsavedRecord() {
  if saved_record.has_save_failed {
    <p class="unsaved-record" role="alert">
      "Your record couldn't be saved. Its latest changes may be lost when you close this page."
    </p>
  }
}
