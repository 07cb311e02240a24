// The buttons that begin a survey, go back to the one that's saved, or open the record.
import widgets/dialog
import ../loss
import ../route { Length }
import ../state/saved_survey
import ../state/screens

// Another tab may change what's saved while the question is open, so a yes counts only if it would
// still lose just what it was told of.
action start(length: Length) {
  skip if running

  var opening = ""
  loop {
    saved_survey.catch_up()
    losses = saved_survey.losses()
    if losses.is_empty() { break }
    if not await dialog.confirm(
      "Start a new survey?",
      detail: opening + loss.warning(losses),
      accept: "Start afresh",
      is_destructive: true,
    ) {
      return
    }

    saved_survey.catch_up()
    if saved_survey.losses() == losses { break }
    opening = "What's saved has changed, so nothing was replaced. "
  }

  saved_survey.start(length)
  screens.go_to_survey()
}

pub view Start(offers_saved: Bool = true) {
  live answered = saved_survey.book.answers.size

  <div class="starts">
    if offers_saved and @answered > 0 {
      label = if saved_survey.book.is_finished() { "See your results" } else { "Carry on" }
      <button class="primary saved" aria-label={label} on.click={screens.go_to_survey()}>
        {label} <small>"{@answered} of {saved_survey.length.patch_count()} patches checked"</small>
      </button>
    }
    for length in Length.all {
      <button
        class.primary={@answered == 0 and length == :short}
        aria-label={length.title}
        on.click={start(length)}
      >
        {length.title} <small>"{length.patch_count()} patches, about {length.minutes} min"</small>
      </button>
    }
  </div>
}

pub view OpenRecord() {
  <button class="open-record" on.click={screens.open_record()}>"Your record"</button>
}
