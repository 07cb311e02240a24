import random
import ./evidence { PaceCounts }
import ./helpers/surveys { evidence_of }

test "pace is more than chance only if the same count wins in both halves" {
  expect gives_up_sooner_in(evidence_of((7, 0), (6, 0))) == :sparse
  expect gives_up_sooner_in(evidence_of((0, 6), (1, 8))) == :rich
  for (one, other) in [((70, 0), (0, 0)), ((7, 0), (6, 1)), ((7, 0), (0, 7)), ((0, 7), (0, 5))] {
    expect gives_up_sooner_in(evidence_of(one, other)) is none
    expect gives_up_sooner_in(evidence_of(other, one)) is none
  }
}

test "misses are more than chance whichever way they go" {
  verdicts = [(6, 0), (0, 6), (6, 1), (0, 5), (0, 0)].map(
    misses => misses_more_in(evidence_of((7, 0), (7, 0), misses: misses))
  )
  expect verdicts == [some(:sparse), some(:rich), none, none, none]
}

// Each time is from 1 s to 5 s, and a slow starter takes twice as long on the first shore.
test "players whose pace ignores the ground are seldom told of a difference, even if they start slowly" {
  slowness = each(1, 2)
  var rng = random.new(1), told = 0
  for _ in 0..2000 {
    times = [7, 33, 32, 7].map(count => List.filled_by(count, _ => rng.between(1000, 5000)))
    first_half = PaceCounts(times[0].map(ms => slowness * ms), times[1])
    survey = Evidence { first_half, second_half: PaceCounts(times[3], times[2]) }
    if gives_up_sooner_in(survey) is not none { told += 1 }
  }

  expect told < 2000 / 50
}
