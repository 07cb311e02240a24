import ./findings { Findings }
import ./helpers/surveys { at_pace, on_mud }
import ./logbook { Answer }
import ./plan { Plan }

fn two_times(answers: [Answer]) -> List<Int?> {
  Ground.all.map(ground => Findings(Plan(6, :short), answers).tally(ground).giving_up_ms)
}

// Seed 6, with only these empty patches waved on at each shore, and the rest marked.
fn waving_on(shore_times: [List<u32>]) -> List<Answer> {
  var left = shore_times.map(times => times.reversed()), answers = List<Answer>()
  for patch in Plan(6, :short).patches {
    if patch.target is none and left[Int(patch.shore)].pop() is some(ms) {
      answers.push(Answer { choice: :wave_on, ms })
    } else {
      answers.push(Answer { choice: :mark(on_mud(patch)), ms: 700 })
    }
  }

  answers
}

test "a ground's time averages its shores' medians, and is rounded down just once" {
  expect two_times(at_pace(6, [5000, 4000, 1500, 2000])) == [3500, 2750]

  // The rich medians are 1000.5 and 1001.5, and the sparse ones 400 and 501.
  times: List<List<u32>> = [
    [9000, 1001, 1000, 1],
    [400, 400, 400],
    [501, 9, 9000],
    [1002, 1, 9000, 1001],
  ]
  expect two_times(waving_on(times)) == [1001, 450]
}

test "either half can count alone, and with neither each ground's times are pooled" {
  expect two_times(waving_on([[9, 9, 9], [8, 8, 8], [1, 1], [2, 2, 2]])) == [9, 8]
  expect two_times(waving_on([[9, 9], [8, 8, 8], [1, 1, 1], [2, 2, 2]])) == [2, 1]
  expect two_times(waving_on([[9, 9], [8, 8, 8], [1, 1], [2, 2, 2]])) == [2, 8]
}
