// The patches on the first screen. Each holds something, and no answer to one is recorded.
import random
import ./burial
import ./plan { Patch }
import ./target
import ./things { Thing }

const lessons: List<Thing> = [:anchor, :key, :bottle, :spectacles, :duck, :bicycle, :teapot]

pub fn patch(round: Size) -> Patch {
  claim result.target is not none

  var rng = random.stream(11, round)
  specimen = burial.bury(edit rng, lessons[round % lessons.size])
  Patch { shore: :landing, seed: rng.below(1 << 30), target: target.place(edit rng, specimen) }
}
