// The patches on the first screen. Each holds something, and no answer to one is recorded.
import random
import ./burial
import ./findings { Findings, Visit }
import ./logbook { Logbook }
import ./plan { Patch, Plan }
import ./target
import ./things { Thing }

const lessons: List<Thing> = [:anchor, :key, :bottle, :spectacles, :duck, :bicycle, :teapot]

pub fn patch(round: Size) -> Patch {
  claim result.target is not none

  var rng = random.stream(11, round)
  specimen = burial.bury(edit rng, lessons[round % lessons.size])
  Patch { shore: :landing, seed: rng.below(1 << 30), target: target.place(edit rng, specimen) }
}

// The patches of a survey that are offered for another try.
pub fn misses_in(book: Logbook) -> List<Visit> {
  // They're those that the final survey lists, and none is given away before the end.
  spec plan = Plan(book.seed, book.length)
  claim if book.is_finished() {
    result == Findings(plan, book.answers).missed
  } else {
    result.is_empty()
  }

  // Nobody is told that they missed a patch that they never reached, that was empty, or whose
  // object they marked. Nor are they shown anything but the patch that they searched.
  claim every visit in result {
    visit.position < book.answers.size
      and visit.patch == plan.patches[visit.position]
      and visit.patch.target is some(object)
      and not (book.answers[visit.position].choice is :mark(spot) and object.is_hit_by(spot))
  }

  // They come in the order that they were met, so none comes twice.
  claim every i in 1..result.size { result[i - 1].position < result[i].position }

  if not book.is_finished() { return [] }
  Findings(Plan(book.seed, book.length), book.answers).missed
}

pub type Offer = missed(Visit) | usual(Patch)

pub fn Offer.patch(self) -> Patch {
  claim if self is :missed(visit) { result == visit.patch }

  match self {
    :missed(visit) => visit.patch
    :usual(usual) => usual
  }
}

pub fn offer(misses: [Visit], round: Size) -> Offer {
  // Each miss has its round, and then the usual patches begin from their first.
  claim if round < misses.size {
    result == :missed(misses[round])
  } else {
    result == :usual(patch(round - misses.size))
  }

  if misses.get(round) is some(visit) { :missed(visit) } else { :usual(patch(round - misses.size)) }
}
