import widgets/dialog
import widgets/shortcuts { Command }
import ./logbook { Logbook }
import ./loss
import ./record { Record }
import ./state/patch_clock
import ./state/saved_record
import ./state/saved_survey
import ./state/screens
import ./views/field { Field }
import ./views/home { Home }
import ./views/report { Report }
import ./views/your_record { YourRecord }

// These cover every handler, action and task. One function records answers, and it takes none in a
// patch's first 0.3 s.
claim never uses Logbook.record except [patch_clock.answer]
claim before Logbook.record(_, _, _, ms) { ms >= 300 }

// One function starts a patch's clock, and only once the browser has begun a frame to show it in.
claim never uses Clock.monotonic except [patch_clock.start, patch_clock.answer, patch_clock.pause]
claim before patch_clock.start() { Window.next_frame returned _ }

// A survey isn't ended early without a yes.
claim never uses Logbook.cut_short except [saved_survey.cut_short]
claim before saved_survey.cut_short(_) { dialog.confirm returned true }

// Nor is the record cleared without one.
claim never uses Record.clear except [saved_record.clear]
claim before saved_record.clear() { dialog.confirm returned true }

// A new survey begins only if there was nothing to lose, or after a yes to the warning of what was.
claim before saved_survey.start(_) {
  any saved_survey.losses() returned losses {
    losses.is_empty()
      or any dialog.confirm(detail: words) returned true { words.ends_with(loss.warning(losses)) }
  }
}

// The page catches up with storage before it looks for what would be lost.
claim before saved_survey.losses() { saved_survey.catch_up called }

// Nothing else can save over a logbook or the record.
claim never uses Storage.set except [
  saved_survey.start,
  patch_clock.answer,
  patch_clock.pause,
  saved_survey.cut_short,
  saved_record.bring_up_to_date,
  saved_record.clear,
]

type Shortcut = wave_on | pause

live commands: List<Command<Shortcut>> = if patch_clock.stance is :resting {
  []
} else {
  [
    Command { id: :wave_on, label: "Wave the patch on", keys: "space" },
    Command { id: :pause, label: "Pause", keys: "escape" },
  ]
}

var listener = shortcuts.Listener()

fn press(key: KeyEvent) {
  shortcut = @listener.press(key, @commands) else return

  // A key that's held down would wave on patches that nobody had looked at.
  if key.repeat { return }
  match shortcut {
    :wave_on => patch_clock.answer(:wave_on)
    :pause => patch_clock.pause()
  }
}

task start_each_screen_at_top {
  restart on screens.current

  Window.scroll("html", 0, 0)
}

view Page() {
  <main class="dark" on.keydown={press(event)}>
    match screens.current {
      :home => <Home/>
      :field => <Field/>
      :report => <Report key={saved_survey.book.turn()}/>
      :record => <YourRecord/>
    }
    <dialog.ConfirmDialog/>
  </main>
}
