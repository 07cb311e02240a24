// The search of one patch after another: when each is shown, and how long it's looked at before an
// answer or a pause.
import ../findings { Outcome, Visit }
import ../logbook { Choice, Turn }
import ./saved_survey

// Nobody can search a patch this quickly, so such an answer is a second press for the last one.
const too_soon = 300ms

// A patch's clock runs only while looking. It's `arriving` until the patch is on screen.
pub type Stance = resting | arriving(Turn) | looking(Turn, since: MonotonicTime) | leaving(Visit)

pub var stance = Stance.resting

// The patch that's in view, or else the one that's next.
pub live position: Size = match @stance {
  :arriving(turn) | :looking(turn, _) => turn.position
  :leaving(visit) => visit.position
  :resting => saved_survey.book.answers.size
}

pub fn uncover() {
  if @stance is :resting and not saved_survey.book.is_finished() {
    @stance = :arriving(saved_survey.book.turn())
  }
}

// A patch that's been painted is drawn in the next frame, which can take a slow device a third of a
// second. The frame after that begins once it's on screen.
pub action time_once_shown() {
  restart if running

  _ = await Window.next_frame()
  _ = await Window.next_frame()
  start()
}

pub fn start() {
  if @stance is :arriving(turn) { @stance = :looking(turn, Clock.monotonic()) }
}

fn ms_since(since: MonotonicTime) -> u32 {
  u32((Clock.monotonic() - since).ms().clamp(0, u32.max_value()))
}

pub fn answer(choice: Choice) {
  :looking(turn, since) = copy @stance else return
  ms = ms_since(since)
  if ms < too_soon.ms() { return }
  if saved_survey.record_answer(turn, choice, ms) {
    move_on(saved_survey.findings.visits[turn.position])
  } else {
    rest()
  }
}

// A miss has to look and feel just like the answer that would have been right, or it would tell.
table time_to_leave(outcome: Outcome) -> Duration {
  :found                    => 1300ms
  :false_mark or :mismarked => 800ms
  :clear or :walked_past    => 250ms
}

action move_on(visit: Visit) {
  restart if running

  @stance = :leaving(visit)
  await sleep(time_to_leave(visit.outcome))
  is_same_shore = saved_survey.plan.patches.get(visit.position + 1)?.shore == visit.patch.shore
  @stance = if is_same_shore { :arriving(saved_survey.book.turn()) } else { :resting }
}

pub fn pause() {
  if copy @stance is :looking(turn, since) { saved_survey.record_pause(turn, ms_since(since)) }
  rest()
}

// Covers the patch. Unlike a pause, this doesn't keep the time that has gone on it.
pub fn rest() {
  move_on.stop()
  time_once_shown.stop()
  @stance = :resting
}

// Time spent in another tab isn't time spent searching.
task pause_when_hidden {
  loop {
    await Window.wait_for(["visibilitychange", "pagehide"])
    pause()
  }
}
