// What a survey's answers came to: what was found, what was missed, and how the two grounds
// compare.
import ./giving_up
import ./logbook { Answer, Choice }
import ./median { doubled_middle }
import ./plan { Patch, Plan }
import ./route { Ground }
import ./target { Target }

// `mismarked` is a mark on mud in a patch that did hold something, and `false_mark` is one in a
// patch that held nothing.
pub type Outcome = found | walked_past | mismarked | false_mark | clear

pub fn judge(target: Target?, choice: Choice) -> Outcome {
  // An empty patch is never called a miss, and an object is never called anything but found or
  // missed.
  claim (result == :found or result.is_miss()) == (target is not none)
  claim (result == :found)
    == (target is some(object) and choice is :mark(spot) and object.is_hit_by(spot))

  // Nobody is said to have marked mud unless they made a mark, or to have waved on unless they did.
  claim (result is :walked_past | :clear) == (choice is :wave_on)
  claim (result is :false_mark | :clear) == (target is none)

  match (target, choice) {
    (some(object), :mark(spot)) => if object.is_hit_by(spot) { :found } else { :mismarked }
    (some(_), :wave_on) => :walked_past
    (none, :mark(_)) => :false_mark
    (none, :wave_on) => :clear
  }
}

pub fn Outcome.is_miss(self) -> Bool { self is :walked_past | :mismarked }

// A patch that has had its answer.
pub data Visit { key position: Size, patch: Patch, answer: Answer, outcome: Outcome }

pub fn Visit.ground(self) -> Ground { @patch.shore.ground }

pub fn visits(plan: Plan, answers: [Answer]) -> List<Visit> {
  require answers.size <= plan.patches.size
  claim result.size == answers.size
  claim every i, visit in result {
    visit.position == i
      and visit.patch == plan.patches[i]
      and visit.answer == answers[i]
      and visit.outcome == judge(plan.patches[i].target, answers[i].choice)
  }

  List.filled_by(answers.size, position => {
    (patch, answer) = (plan.patches[position], answers[position])
    Visit { position, patch, answer, outcome: judge(patch.target, answer.choice) }
  })
}

// The two visits to one test object.
pub data Comparison { rich: Visit, sparse: Visit }

pub fn Comparison.on(self, ground: Ground) -> Visit {
  if ground == :rich { @rich } else { @sparse }
}

pub data Findings {
  visits: List<Visit>,
  found: List<Visit>,
  missed: List<Visit>,
  comparisons: List<Comparison>,
}

// Sums up a survey, or as much of it as has been walked.
pub fn Findings.new(plan: Plan, answers: [Answer]) -> Findings {
  require answers.size <= plan.patches.size

  // Every object that was passed is in one of the two lists, and nothing else is.
  claim every visit in result.visits {
    if visit.patch.target is none {
      not result.found.has(visit) and not result.missed.has(visit)
    } else {
      result.found.has(visit) != result.missed.has(visit)
    }
  }

  claim result.visits == visits(plan, answers)
  claim result.found == result.visits.filter(visit => visit.outcome == :found)
  claim result.missed == result.visits.filter(visit => visit.outcome.is_miss())

  // The grounds are only ever compared on the same object, and at the end on every test object.
  claim every pair in result.comparisons {
    pair.rich.ground() == :rich
      and pair.sparse.ground() == :sparse
      and pair.rich.patch.target is not none
      and pair.rich.patch.target?.specimen == pair.sparse.patch.target?.specimen
  }

  claim if answers.size == plan.patches.size { result.comparisons.size == plan.twins.size }

  // However early a survey ends, each pair whose two patches were passed is compared, just once,
  // and by the answers that those patches got.
  claim every pair in plan.twins {
    if pair.rich < answers.size and pair.sparse < answers.size {
      result.comparisons.has(Comparison {
        rich: result.visits[pair.rich],
        sparse: result.visits[pair.sparse],
      })
    }
  }

  claim result.comparisons.size
    == plan.twins.count(pair => pair.rich < answers.size and pair.sparse < answers.size)
  claim every later in 0..result.comparisons.size {
    every earlier in 0..later {
      result.comparisons[earlier].rich.position != result.comparisons[later].rich.position
    }
  }

  all = visits(plan, answers)
  Findings {
    visits: all,
    found: all.filter(visit => visit.outcome == :found),
    missed: all.filter(visit => visit.outcome.is_miss()),
    comparisons: plan.twins
      .filter(pair => pair.rich < all.size and pair.sparse < all.size)
      .map(pair => Comparison { rich: all[pair.rich], sparse: all[pair.sparse] }),
  }
}

// The figures for one kind of ground. A time is in milliseconds, and is none if there was nothing
// to time. It comes from medians, so that one long interruption doesn't skew it.
pub data Tally {
  patches: Int,
  objects: Int,
  tests: Int,
  tests_missed: Int,
  false_marks: Int,
  // Before waving on a patch that was empty.
  giving_up_ms: Int?,
  // On a patch with a test object, however that search ended.
  testing_ms: Int?,
  // To find a test object, among those whose twin was found too.
  finding_ms: Int?,
}

pub fn Findings.tally(self, ground: Ground) -> Tally {
  // The counts are of this ground's own patches.
  spec walked = @visits.filter(visit => visit.patch.shore.ground == ground)
  claim result.patches == walked.size
  claim result.objects == walked.count(visit => visit.patch.target is not none)
  claim result.false_marks == walked.count(visit => visit.outcome is :false_mark | :mismarked)
  claim result.giving_up_ms == giving_up.ground_ms(@visits, ground)

  // Both grounds are judged on the same test objects, so a stray or the car never counts.
  spec twins = @comparisons.map(pair => if ground == :rich { pair.rich } else { pair.sparse })
  claim result.tests == @comparisons.size
  claim result.tests_missed == twins.count(visit => visit.outcome is :walked_past | :mismarked)
  claim result.testing_ms == median_ms(twins)
  claim result.finding_ms
    == median_ms(
      @comparisons
        .filter(pair => pair.rich.outcome == :found and pair.sparse.outcome == :found)
        .map(pair => if ground == :rich { pair.rich } else { pair.sparse })
    )

  // No figure is larger than what it's shown as a part of.
  claim 0 <= result.tests_missed <= result.tests and 0 <= result.objects <= result.patches

  here = @visits.filter(visit => visit.ground() == ground)
  tests = @comparisons.map(pair => pair.on(ground))
  found_twice =
    @comparisons.filter(pair => pair.rich.outcome == :found and pair.sparse.outcome == :found)
  Tally {
    patches: here.size,
    objects: here.count(visit => visit.patch.target is not none),
    tests: tests.size,
    tests_missed: tests.count(visit => visit.outcome.is_miss()),
    false_marks: here.count(visit => visit.outcome is :false_mark | :mismarked),
    giving_up_ms: giving_up.ground_ms(@visits, ground),
    testing_ms: median_ms(tests),
    finding_ms: median_ms(found_twice.map(pair => pair.on(ground))),
  }
}

pub fn median_ms(timed: [Visit]) -> Int? {
  spec times = timed.map(visit => Int(visit.answer.ms))
  claim if timed.is_empty() { result is none } else { result == doubled_middle(times) / 2 }

  median.of(timed.map(visit => Int(visit.answer.ms)))
}
