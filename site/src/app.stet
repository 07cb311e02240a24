import widgets/dialog
import widgets/shortcuts { Command }
import ./session
import ./views/field { Field }
import ./views/home { Home }
import ./views/report { Report }

type Shortcut = wave_on | pause

live commands: List<Command<Shortcut>> = if session.stance is :resting {
  []
} else {
  [
    Command { id: :wave_on, label: "Wave the patch on", keys: "space" },
    Command { id: :pause, label: "Pause", keys: "escape" },
  ]
}

var listener = shortcuts.Listener()

fn press(key: KeyEvent) {
  shortcut = @listener.press(key, @commands) else return

  // A key that's held down would wave on patches that nobody had looked at.
  if key.repeat { return }
  match shortcut {
    :wave_on => session.answer(:wave_on)
    :pause => session.pause()
  }
}

task start_each_screen_at_top {
  restart on session.screen

  Window.scroll("html", 0, 0)
}

view Page() {
  <main class="dark" on.keydown={press(event)}>
    match session.screen {
      :home => <Home/>
      :field => <Field/>
      :report => <Report key={session.book.turn()}/>
    }
    <dialog.ConfirmDialog/>
  </main>
}
