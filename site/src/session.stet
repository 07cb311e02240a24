// The survey that's under way, and where the volunteer is in it.
import storage
import ./findings { Findings, Outcome, Visit }
import ./logbook { Choice, Logbook, Turn }
import ./loss { Loss }
import ./plan { Plan }
import ./practice
import ./record
import ./route { Length }
import ./state/saved_record
import ./state/stored

// Nobody can search a patch this quickly, so such an answer is a second press for the last one.
const too_soon = 300ms

// A patch's clock runs only while looking. It's `arriving` until the patch is on screen.
pub type Stance = resting | arriving(Turn) | looking(Turn, since: MonotonicTime) | leaving(Visit)

pub type Screen = home | field | report | record

// A survey is saved as a seed, so the key has to change whenever what a seed gives does.
const key = "survey-3"

// Another tab may have answered the patch that's showing here, so this one stops.
live saved =
  storage.slot(key, Logbook(0, :short), shows_notice: false, on.outside_change: catch_up())

pub live has_save_failed = @saved.has_failed
pub live book = @saved.value
live seed = @book.seed
pub live length = @book.length
pub live plan = Plan(@seed, @length)
pub live findings = Findings(@plan, @book.answers)
pub live line = record.line_for(@book)
pub live misses_to_practice = practice.misses_in(@book)

var is_at_home = true
var is_record_open = false
pub var stance = Stance.resting

pub live screen: Screen = if @is_record_open {
  :record
} else if @is_at_home {
  :home
} else if @book.is_finished() and @stance is :resting {
  :report
} else {
  :field
}

// The patch that's in view, or else the one that's next.
pub live position: Size = match @stance {
  :arriving(turn) | :looking(turn, _) => turn.position
  :leaving(visit) => visit.position
  :resting => @book.answers.size
}

// What a new survey would replace, if it were started now.
pub fn losses() -> List<Loss> {
  // The old survey may have ended in another tab, unheard. This is its last chance of a line.
  @saved.read_again()
  update_record()

  loss.at_stake(@book, stored.under<Logbook>(key)).map(old_book => Loss {
    seed: old_book.seed,
    length: old_book.length,
    answers: old_book.answers,
    standing: saved_record.standing_of(record.line_for(old_book)),
    is_own: old_book == @book,
  })
}

pub fn start(length: Length) {
  @saved.set(Logbook(Random.below(1 << 30), length))

  // If storage was full, the old survey has just made room.
  update_record()
  carry_on()
}

pub fn carry_on() {
  @is_at_home = false
  close_record()
}

pub fn open_record() { @is_record_open = true }
pub fn close_record() { @is_record_open = false }

pub fn go_home() {
  pause()
  @is_at_home = true
}

pub fn cut_short(turn: Turn) {
  @saved.change(it => it.cut_short(turn))
  update_record()
}

pub fn uncover() {
  if @stance is :resting and not @book.is_finished() { @stance = :arriving(@book.turn()) }
}

// A patch that's been painted is drawn in the next frame, which can take a slow device a third of a
// second. The frame after that begins once it's on screen.
pub action time_once_shown() {
  restart if running

  _ = await Window.next_frame()
  _ = await Window.next_frame()
  start_clock()
}

pub fn start_clock() {
  if @stance is :arriving(turn) { @stance = :looking(turn, Clock.monotonic()) }
}

fn ms_since(start: MonotonicTime) -> u32 {
  u32((Clock.monotonic() - start).ms().clamp(0, u32.max_value()))
}

pub fn answer(choice: Choice) {
  :looking(turn, since) = copy @stance else return
  ms = ms_since(since)
  if ms < too_soon.ms() { return }
  if @saved.change(it => it.record(turn, choice, ms)) {
    move_on(@findings.visits[turn.position])
  } else {
    rest()
  }

  update_record()
}

// A miss has to look and feel just like the answer that would have been right, or it would tell.
table time_to_leave(outcome: Outcome) -> Duration {
  :found                    => 1300ms
  :false_mark or :mismarked => 800ms
  :clear or :walked_past    => 250ms
}

action move_on(visit: Visit) {
  restart if running

  @stance = :leaving(visit)
  await sleep(time_to_leave(visit.outcome))
  is_same_shore = @plan.patches.get(visit.position + 1)?.shore == visit.patch.shore
  @stance = if is_same_shore { :arriving(@book.turn()) } else { :resting }
}

pub fn pause() {
  if copy @stance is :looking(turn, since) {
    ms = ms_since(since)
    @saved.change(it => it.pause(turn, ms))
  }

  rest()
}

fn rest() {
  move_on.stop()
  time_once_shown.stop()
  @stance = :resting
}

fn catch_up() {
  rest()
  update_record()
}

fn update_record() { saved_record.bring_up_to_date(@line) }

// The saved survey may have ended before there was a record, or while that couldn't be saved.
task update_record_on_opening { update_record() }

// Time spent in another tab isn't time spent searching.
task pause_when_hidden {
  loop {
    await Window.wait_for(["visibilitychange", "pagehide"])
    pause()
  }
}
