import random
import ./helpers/surveys { at_pace, even_paced, leaning, on_mud, slow_start, sooner_in_sparse }
import ./logbook { Answer }
import ./plan { Plan }

fn from(seed: Int, answers: [Answer]) -> Evidence {
  Evidence(Findings(Plan(seed, :short), answers))
}

// Each half is longer to less, and the misses are only sparse to only rich.
fn counts(
  first_half: (Size, Size),
  second_half: (Size, Size),
  misses: (Size, Size) = (0, 0),
) -> Evidence {
  Evidence {
    first_half: PaceCounts { longer: first_half.0, less: first_half.1 },
    second_half: PaceCounts { longer: second_half.0, less: second_half.1 },
    only_sparse: misses.0,
    only_rich: misses.1,
  }
}

test "a survey's counts are those that were worked out by hand" {
  expect from(6, sooner_in_sparse(6)) == counts((7, 0), (7, 0))
  expect from(6, at_pace(6, [2000, 3000, 3000, 2000])) == counts((0, 7), (0, 7))
  expect from(6, slow_start(6)) == counts((7, 0), (0, 0))
  expect from(7, leaning(7)) == counts((6, 1), (6, 1), misses: (3, 0))
  expect from(8, even_paced(8)) == counts((0, 0), (0, 0), misses: (0, 1))
}

test "each rich shore is set against its own sparse shore" {
  expect from(6, at_pace(6, [3000, 4000, 1000, 2000])) == counts((0, 7), (7, 0))
}

test "a half counts nothing until 10 of its sparse shore's empty patches have been waved on" {
  var answers = sooner_in_sparse(6)
  expect from(6, answers[..23]) == counts((0, 0), (0, 0))
  expect from(6, answers[..24]) == counts((7, 0), (0, 0))

  // An empty patch that's marked isn't waved on, in either ground.
  patches = Plan(6, :short).patches
  rich = patches.find_where(patch => patch.target is none) else panic("none is empty")
  answers[rich].choice = :mark(on_mud(patches[rich]))
  expect from(6, answers[..24]) == counts((6, 0), (0, 0))
  answers[14].choice = :mark(on_mud(patches[14]))
  expect from(6, answers[..24]) == counts((0, 0), (0, 0))
}

test "a tie counts for neither, and a median between two milliseconds ties with nothing" {
  rich = [1999, 2000, 2000, 2001]
  sparse = [9000, 2001, 300, 2000, 9000, 300, 300, 9000, 300, 9000]
  expect PaceCounts(rich, sparse) == PaceCounts { longer: 1, less: 3 }
  expect PaceCounts(rich, sparse + [300]) == PaceCounts { longer: 1, less: 1 }
  expect PaceCounts([], sparse) == PaceCounts {}
}

test "pace is more than chance only if the same count wins in both halves" {
  expect counts((7, 0), (6, 0)).gives_up_sooner_in() == :sparse
  expect counts((0, 6), (1, 8)).gives_up_sooner_in() == :rich
  for (one, other) in [((70, 0), (0, 0)), ((7, 0), (6, 1)), ((7, 0), (0, 7)), ((0, 7), (0, 5))] {
    expect counts(one, other).gives_up_sooner_in() is none
    expect counts(other, one).gives_up_sooner_in() is none
  }
}

test "misses are more than chance whichever way they go" {
  verdicts = [(6, 0), (0, 6), (6, 1), (0, 5), (0, 0)].map(
    misses => counts((7, 0), (7, 0), misses: misses).misses_more_in()
  )
  expect verdicts == [some(:sparse), some(:rich), none, none, none]
}

// Each time is from 1 s to 5 s, and a slow starter takes twice as long on the first shore.
test "players whose pace ignores the ground are seldom told of a difference, even if they start slowly" {
  slowness = each(1, 2)
  var rng = random.new(1), told = 0
  for _ in 0..2000 {
    times = [7, 33, 32, 7].map(count => List.filled_by(count, _ => rng.between(1000, 5000)))
    first_half = PaceCounts(times[0].map(ms => slowness * ms), times[1])
    survey = Evidence { first_half, second_half: PaceCounts(times[3], times[2]) }
    if survey.gives_up_sooner_in() is not none { told += 1 }
  }

  expect told < 2000 / 50
}
