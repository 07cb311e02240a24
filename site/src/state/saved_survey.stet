// This tab's survey, which the browser keeps, and all that's worked out from it. Each step that
// may have ended it, or made room in storage, then has the record brought up to date.
import storage
import ../findings { Findings }
import ../logbook { Choice, Logbook, Turn }
import ../loss { Loss }
import ../plan { Plan }
import ../practice
import ../record
import ../route { Length }
import ./patch_clock
import ./saved_record
import ./stored

// A survey is saved as a seed, so the key has to change whenever what a seed gives does.
const key = "survey-3"

live slot =
  storage.slot(key, Logbook(0, :short), shows_notice: false, on.outside_change: follow_other_tab())

pub live has_save_failed = @slot.has_failed
pub live book = @slot.value
live seed = @book.seed
pub live length = @book.length
pub live plan = Plan(@seed, @length)
pub live findings = Findings(@plan, @book.answers)
pub live misses_to_practice = practice.misses_in(@book)
live line = record.line_for(@book)

// Replaces the survey, whatever is saved.
pub fn start(length: Length) {
  @slot.set(Logbook(Random.below(1 << 30), length))

  // If storage was full, the old survey has just made room.
  saved_record.bring_up_to_date(@line)
}

// Returns false if it isn't this patch's turn, as when another tab has answered it.
pub fn record_answer(turn: Turn, choice: Choice, ms: u32) -> Bool {
  is_recorded = @slot.change(it => it.record(turn, choice, ms))
  saved_record.bring_up_to_date(@line)
  is_recorded
}

pub fn record_pause(turn: Turn, ms: u32) { @slot.change(it => it.pause(turn, ms)) }

pub fn cut_short(turn: Turn) {
  @slot.change(it => it.cut_short(turn))
  saved_record.bring_up_to_date(@line)
}

// The other tab may have answered the patch that's showing here, so this one stops.
fn follow_other_tab() {
  patch_clock.rest()
  saved_record.bring_up_to_date(@line)
}

// The saved survey may have ended without a line, as when the record couldn't be saved.
task enter_line_on_opening { saved_record.bring_up_to_date(@line) }

// Takes in what another tab has saved, unheard. The survey may have ended there, and before it's
// replaced this is its last chance of a line.
pub fn catch_up() {
  @slot.read_again()
  saved_record.bring_up_to_date(@line)
}

// What a new survey would replace, if it were started now. Call `catch_up` first.
pub fn losses() -> List<Loss> {
  // It saves nothing. The exception is the slot's own handler, which any read of the slot leads to.
  claim never uses Storage.set except [follow_other_tab]

  loss.at_stake(@book, stored.under<Logbook>(key)).map(old_book => Loss {
    seed: old_book.seed,
    length: old_book.length,
    answers: old_book.answers,
    standing: saved_record.standing_of(record.line_for(old_book)),
    is_own: old_book == @book,
  })
}
