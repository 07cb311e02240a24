// The buttons that begin a survey, go back to the one that's saved, or open the record.
import widgets/dialog
import ../archive
import ../route { Length }
import ../session

fn what_will_be_lost() -> Str {
  has_line = session.line is some(line) and archive.lines.has(line)
  if not has_line {
    "Only one survey is kept, so the one that you have now will be lost."
  } else if archive.has_save_failed {
    "Your record couldn't be saved, so the survey that you have now may be lost altogether."
  } else {
    "The survey that you have now is in your record, so only its pictures will be lost."
  }
}

action start(length: Length) {
  skip if running

  if not session.book.answers.is_empty() {
    if not await dialog.confirm(
      "Start a new survey?",
      detail: what_will_be_lost(),
      accept: "Start afresh",
      is_destructive: true,
    ) {
      return
    }
  }

  session.start(length)
}

pub view Start(offers_saved: Bool = true) {
  live answered = session.book.answers.size

  <div class="starts">
    if offers_saved and @answered > 0 {
      label = if session.book.is_finished() { "See your results" } else { "Carry on" }
      <button class="primary saved" aria-label={label} on.click={session.carry_on()}>
        {label} <small>"{@answered} of {session.length.patch_count()} patches checked"</small>
      </button>
    }
    for length in Length.all {
      <button
        class.primary={@answered == 0 and length == :short}
        aria-label={length.title}
        on.click={start(length)}
      >
        {length.title} <small>"{length.patch_count()} patches, about {length.minutes} min"</small>
      </button>
    }
  </div>
}

pub view OpenRecord() {
  <button class="open-record" on.click={session.open_record()}>"Your record"</button>
}
