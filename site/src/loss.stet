// What a new survey would replace, and the words that warn of it.
import ./logbook { Answer, Logbook }
import ./route { Length }

// The surveys that would be lost. A tab that couldn't save has its own, and the saved one may then
// be another.
pub fn at_stake(own: Logbook, saved: Logbook?) -> List<Logbook> {
  // No answer goes unmentioned, whichever of the two has it.
  claim own.answers.is_empty() or result.any(book => has_answers_of(book, own))
  claim if saved is some(other) {
    other.answers.is_empty() or result.any(book => has_answers_of(book, other))
  }

  // Nothing else is mentioned, and nothing twice.
  claim every book in result {
    not book.answers.is_empty() and (book == own or book == saved)
  }

  claim if saved == own { result.size <= 1 }

  books: List<Logbook> = match saved {
    some(other) if goes_on_from(other, own) => [other]
    some(other) if not goes_on_from(own, other) => [other, own]
    else => [own]
  }

  books.filter(book => not book.answers.is_empty())
}

spec fn has_answers_of(book: Logbook, other: Logbook) -> Bool {
  book.seed == other.seed
    and book.length == other.length
    and book.answers.size >= other.answers.size
    and every i, answer in other.answers { book.answers[i] == answer }
}

// Whether it's the same survey, at the same point or a later one.
fn goes_on_from(book: Logbook, earlier: Logbook) -> Bool {
  if book.seed != earlier.seed or book.length != earlier.length { return false }
  if earlier.is_finished() {
    book.is_finished() and book.answers == earlier.answers
  } else {
    book.answers.starts_with(earlier.answers)
  }
}

// How a survey stands with the record. One that has ended has no line if that was cleared, or if no
// tab has entered it.
pub type Standing = under_way | no_line | line_unsaved | line_saved

// All that a yes depends on. A pause in another tab changes none of it.
pub data Loss { seed: Int, length: Length, answers: List<Answer>, standing: Standing, is_own: Bool }

pub fn warning(losses: [Loss]) -> Text { losses.map(sentence).join(" ") }

fn sentence(loss: Loss) -> Text {
  checked = "{loss.answers.size} of {loss.length.patch_count()} patches checked"
  match (loss.is_own, loss.standing) {
    (true, :under_way) => "Only one survey is kept, so a survey with {checked} will be lost."
    (true, :no_line) => "Only one survey is kept, so the one that you have now will be lost."
    (true, :line_unsaved) =>
      "Your record couldn't be saved, so the survey that you have now may be lost altogether."
    (true, :line_saved) =>
      "The survey that you have now is in your record, so only its pictures will be lost."
    (false, :line_saved) => "This tab isn't showing the saved survey. That one is in your record, so only its pictures will be lost."
    (false, _) => "This tab isn't showing the saved survey. Only one is kept, so a survey with {checked} will be lost."
  }
}
