import ./helpers/surveys {
  at_pace, even_paced, evidence_of, leaning, on_mud, slow_start, sooner_in_sparse,
}
import ./logbook { Answer }
import ./plan { Plan }

fn from(seed: Int, answers: [Answer]) -> Evidence {
  Evidence(Findings(Plan(seed, :short), answers))
}

test "a survey's counts are those that were worked out by hand" {
  expect from(6, sooner_in_sparse(6)) == evidence_of((7, 0), (7, 0))
  expect from(6, at_pace(6, [2000, 3000, 3000, 2000])) == evidence_of((0, 7), (0, 7))
  expect from(6, slow_start(6)) == evidence_of((7, 0), (0, 0))
  expect from(7, leaning(7)) == evidence_of((6, 1), (6, 1), misses: (3, 0))
  expect from(8, even_paced(8)) == evidence_of((0, 0), (0, 0), misses: (0, 1))
}

test "each rich shore is set against its own sparse shore" {
  expect from(6, at_pace(6, [3000, 4000, 1000, 2000])) == evidence_of((0, 7), (7, 0))
}

test "a half counts nothing until 10 of its sparse shore's empty patches have been waved on" {
  var answers = sooner_in_sparse(6)
  expect from(6, answers[..23]) == evidence_of((0, 0), (0, 0))
  expect from(6, answers[..24]) == evidence_of((7, 0), (0, 0))

  // An empty patch that's marked isn't waved on, in either ground.
  patches = Plan(6, :short).patches
  rich = patches.find_where(patch => patch.target is none) else panic("none is empty")
  answers[rich].choice = :mark(on_mud(patches[rich]))
  expect from(6, answers[..24]) == evidence_of((6, 0), (0, 0))
  answers[14].choice = :mark(on_mud(patches[14]))
  expect from(6, answers[..24]) == evidence_of((0, 0), (0, 0))
}

test "a tie counts for neither, and a median between two milliseconds ties with nothing" {
  rich = [1999, 2000, 2000, 2001]
  sparse = [9000, 2001, 300, 2000, 9000, 300, 300, 9000, 300, 9000]
  expect PaceCounts(rich, sparse) == PaceCounts { longer: 1, less: 3 }
  expect PaceCounts(rich, sparse + [300]) == PaceCounts { longer: 1, less: 1 }
  expect PaceCounts([], sparse) == PaceCounts {}
}
