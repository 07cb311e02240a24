// A survey's seed and its answers so far, from which all else about it is worked out.
import json { Json }
import ./route { Length }
import ./target { Spot }

pub type Choice = mark(Spot) | wave_on

// `ms` is how long the patch was in view before the answer.
pub data Answer { choice: Choice, ms: u32 }

// The answer for each patch is at that patch's position, so none can have two.
pub type Logbook {
  pub readonly seed: Int,
  pub readonly length: Length,
  pub readonly answers: List<Answer>,
  // Time that went on the next patch before a pause.
  pub readonly ms_so_far: u32,
  // The volunteer stopped before the last patch.
  pub readonly is_cut_short: Bool = false,
}
  claim @answers.size <= @length.patch_count()

  // An answer is never changed or taken back, and it stays with the survey that it was given in.
  claim every method {
    @answers.starts_with(old @answers) and @seed == old @seed and @length == old @length
  }

  // The report gives the misses away, so a survey that has ended takes no more answers.
  claim every method {
    if old @is_finished() { @is_finished() and @answers == old @answers }
  }

pub Logbook is Json

pub fn Logbook.new(seed: Int, length: Length) -> Logbook {
  claim result.turn() == Turn { seed, length, position: 0 }
  claim not result.is_finished() and result.ms_so_far == 0

  Logbook { seed, length, answers: [], ms_so_far: 0 }
}

pub fn Logbook.is_finished(self) -> Bool {
  // A survey stays open for as long as a patch has no answer, unless the volunteer ends it.
  claim result == (@is_cut_short or @answers.size >= if @length == :short { 100 } else { 240 })

  @is_cut_short or @answers.size == @length.patch_count()
}

// Which patch of which survey a person is looking at. An answer has to name it, so one that's sent
// twice, or from a tab that's behind, can't land on a patch that they haven't seen.
pub data Turn { seed: Int, length: Length, position: Size }

pub fn Logbook.turn(self) -> Turn {
  claim result.seed == @seed and result.length == @length and result.position == @answers.size

  Turn { seed: @seed, length: @length, position: @answers.size }
}

// `ms` is how long the patch has been in view since the last pause. Returns false, and records
// nothing, unless this is the patch that's waiting for its answer.
pub fn Logbook.record(edit self, turn: Turn, choice: Choice, ms: u32) -> Bool {
  claim result == (turn == old @turn() and not old @is_finished())
  claim if result {
    @answers == old @answers + [Answer { choice, ms: (old @ms_so_far).saturating_add(ms) }]
      and @ms_so_far == 0
      and not @is_cut_short
  } else {
    identical(self, old self)
  }

  if turn != @turn() or @is_finished() { return false }
  @answers.push(Answer { choice, ms: @ms_so_far.saturating_add(ms) })
  @ms_so_far = 0
  true
}

// Keeps the time that's gone on a patch, so that a pause doesn't make the search look shorter.
pub fn Logbook.pause(edit self, turn: Turn, ms: u32) {
  claim @answers == old @answers and @is_cut_short == old @is_cut_short

  // None of the time is lost, and none goes to another patch.
  claim @ms_so_far
    == if turn == old @turn() {
      min(Int(old @ms_so_far) + Int(ms), Int(u32.max_value()))
    } else {
      Int(old @ms_so_far)
    }

  if turn == @turn() { @ms_so_far = @ms_so_far.saturating_add(ms) }
}

pub fn Logbook.cut_short(edit self, turn: Turn) {
  // It ends the survey with the answers that it has, unless it's from a tab that's behind.
  claim if turn == old @turn() {
    @is_finished() and @answers == old @answers
  } else {
    identical(self, old self)
  }

  if turn == @turn() { @is_cut_short = true }
}

spec fn takes_both(book: Logbook, turn: Turn, first: Answer, second: Answer) -> Bool {
  var after = book
  took_first = after.record(turn, first.choice, first.ms)
  took_second = after.record(turn, second.choice, second.ms)
  took_first and took_second
}

// Of two answers for the same patch, one is refused.
pub proof fn answers_once(book: Logbook, turn: Turn, first: Answer, second: Answer) {
  claim not takes_both(book, turn, first, second)
}
