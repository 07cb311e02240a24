// What a survey's answers came to: what was found, what was missed, and how the two grounds
// compare.
import ./logbook { Answer, Choice }
import ./plan { Patch, Plan }
import ./route { Ground, Half, Shore }
import ./target { Target }

// `mismarked` is a mark on mud in a patch that did hold something, and `false_mark` is one in a
// patch that held nothing.
pub type Outcome = found | walked_past | mismarked | false_mark | clear

pub fn judge(target: Target?, choice: Choice) -> Outcome {
  // An empty patch is never called a miss, and an object is never called anything but found or
  // missed.
  claim (result == :found or result.is_miss()) == (target is not none)
  claim (result == :found)
    == (target is some(object) and choice is :mark(spot) and object.is_hit_by(spot))

  // Nobody is said to have marked mud unless they made a mark, or to have waved on unless they did.
  claim (result is :walked_past | :clear) == (choice is :wave_on)
  claim (result is :false_mark | :clear) == (target is none)

  match (target, choice) {
    (some(object), :mark(spot)) => if object.is_hit_by(spot) { :found } else { :mismarked }
    (some(_), :wave_on) => :walked_past
    (none, :mark(_)) => :false_mark
    (none, :wave_on) => :clear
  }
}

pub fn Outcome.is_miss(self) -> Bool { self is :walked_past | :mismarked }

// A patch that has had its answer.
pub data Visit { key position: Size, patch: Patch, answer: Answer, outcome: Outcome }

pub fn Visit.ground(self) -> Ground { @patch.shore.ground }

pub fn visits(plan: Plan, answers: [Answer]) -> List<Visit> {
  require answers.size <= plan.patches.size
  claim result.size == answers.size
  claim every i, visit in result {
    visit.position == i
      and visit.patch == plan.patches[i]
      and visit.answer == answers[i]
      and visit.outcome == judge(plan.patches[i].target, answers[i].choice)
  }

  List.filled_by(answers.size, position => {
    (patch, answer) = (plan.patches[position], answers[position])
    Visit { position, patch, answer, outcome: judge(patch.target, answer.choice) }
  })
}

// The two visits to one test object.
pub data Comparison { rich: Visit, sparse: Visit }

pub fn Comparison.on(self, ground: Ground) -> Visit {
  if ground == :rich { @rich } else { @sparse }
}

pub data Findings {
  visits: List<Visit>,
  found: List<Visit>,
  missed: List<Visit>,
  comparisons: List<Comparison>,
}

// Sums up a survey, or as much of it as has been walked.
pub fn Findings.new(plan: Plan, answers: [Answer]) -> Findings {
  require answers.size <= plan.patches.size

  // Every object that was passed is in one of the two lists, and nothing else is.
  claim every visit in result.visits {
    if visit.patch.target is none {
      not result.found.has(visit) and not result.missed.has(visit)
    } else {
      result.found.has(visit) != result.missed.has(visit)
    }
  }

  claim result.visits == visits(plan, answers)
  claim result.found == result.visits.filter(visit => visit.outcome == :found)
  claim result.missed == result.visits.filter(visit => visit.outcome.is_miss())

  // The grounds are only ever compared on the same object, and at the end on every test object.
  claim every pair in result.comparisons {
    pair.rich.ground() == :rich
      and pair.sparse.ground() == :sparse
      and pair.rich.patch.target is not none
      and pair.rich.patch.target?.specimen == pair.sparse.patch.target?.specimen
  }

  claim if answers.size == plan.patches.size { result.comparisons.size == plan.twins.size }

  // However early a survey ends, each pair whose two patches were passed is compared, just once,
  // and by the answers that those patches got.
  claim every pair in plan.twins {
    if pair.rich < answers.size and pair.sparse < answers.size {
      result.comparisons.has(Comparison {
        rich: result.visits[pair.rich],
        sparse: result.visits[pair.sparse],
      })
    }
  }

  claim result.comparisons.size
    == plan.twins.count(pair => pair.rich < answers.size and pair.sparse < answers.size)
  claim every later in 0..result.comparisons.size {
    every earlier in 0..later {
      result.comparisons[earlier].rich.position != result.comparisons[later].rich.position
    }
  }

  all = visits(plan, answers)
  Findings {
    visits: all,
    found: all.filter(visit => visit.outcome == :found),
    missed: all.filter(visit => visit.outcome.is_miss()),
    comparisons: plan.twins
      .filter(pair => pair.rich < all.size and pair.sparse < all.size)
      .map(pair => Comparison { rich: all[pair.rich], sparse: all[pair.sparse] }),
  }
}

// The figures for one kind of ground. A time is in milliseconds, and is none if there was nothing
// to time. It comes from medians, so that one long interruption doesn't skew it.
pub data Tally {
  patches: Int,
  objects: Int,
  tests: Int,
  tests_missed: Int,
  false_marks: Int,
  // Before waving on a patch that was empty.
  giving_up_ms: Int?,
  // On a patch with a test object, however that search ended.
  testing_ms: Int?,
  // To find a test object, among those whose twin was found too.
  finding_ms: Int?,
}

pub fn Findings.tally(self, ground: Ground) -> Tally {
  // The counts are of this ground's own patches.
  spec walked = @visits.filter(visit => visit.patch.shore.ground == ground)
  claim result.patches == walked.size
  claim result.objects == walked.count(visit => visit.patch.target is not none)
  claim result.false_marks == walked.count(visit => visit.outcome is :false_mark | :mismarked)
  claim result.giving_up_ms == giving_up_ms(@visits, ground)

  // Both grounds are judged on the same test objects, so a stray or the car never counts.
  spec twins = @comparisons.map(pair => if ground == :rich { pair.rich } else { pair.sparse })
  claim result.tests == @comparisons.size
  claim result.tests_missed == twins.count(visit => visit.outcome is :walked_past | :mismarked)
  claim result.testing_ms == median_ms(twins)
  claim result.finding_ms
    == median_ms(
      @comparisons
        .filter(pair => pair.rich.outcome == :found and pair.sparse.outcome == :found)
        .map(pair => if ground == :rich { pair.rich } else { pair.sparse })
    )

  // No figure is larger than what it's shown as a part of.
  claim 0 <= result.tests_missed <= result.tests and 0 <= result.objects <= result.patches

  here = @visits.filter(visit => visit.ground() == ground)
  tests = @comparisons.map(pair => pair.on(ground))
  found_twice =
    @comparisons.filter(pair => pair.rich.outcome == :found and pair.sparse.outcome == :found)
  Tally {
    patches: here.size,
    objects: here.count(visit => visit.patch.target is not none),
    tests: tests.size,
    tests_missed: tests.count(visit => visit.outcome.is_miss()),
    false_marks: here.count(visit => visit.outcome is :false_mark | :mismarked),
    giving_up_ms: giving_up_ms(@visits, ground),
    testing_ms: median_ms(tests),
    finding_ms: median_ms(found_twice.map(pair => pair.on(ground))),
  }
}

// A half counts once this many empty patches have been waved on at each of its shores.
pub const least_on_each_shore = 3

// A ground's two shores weigh the same, however many empty patches each has, so that a change of
// pace between the halves falls on both grounds alike.
fn giving_up_ms(visits: [Visit], ground: Ground) -> Int? {
  spec landing = giving_up_times(visits, :landing)
  spec flats = giving_up_times(visits, :flats)
  spec village = giving_up_times(visits, :village)
  spec reach = giving_up_times(visits, :reach)
  spec first = if ground == :rich { landing } else { flats }
  spec second = if ground == :rich { village } else { reach }

  // It's the average of the shores' medians over the halves that count, rounded down.
  claim match (landing.size >= 3 and flats.size >= 3, village.size >= 3 and reach.size >= 3) {
    (true, true) => result == (doubled_middle(first) + doubled_middle(second)) / 4
    (true, false) => result == doubled_middle(first) / 2
    (false, true) => result == doubled_middle(second) / 2
    (false, false) => result
      == median_ms(visits.filter(it => it.patch.shore.ground == ground and it.outcome == :clear))
  }

  match (in_half(visits, ground, :first), in_half(visits, ground, :second)) {
    (some(one), some(other)) => (one + other) / 4
    (some(only), none) | (none, some(only)) => only / 2
    (none, none) => median_ms(visits.filter(it => it.ground() == ground and it.outcome == :clear))
  }
}

// Twice the median of this ground's shore in one half, or none if that half doesn't count.
fn in_half(visits: [Visit], ground: Ground, half: Half) -> Int? {
  (rich_ms, sparse_ms) = (giving_up_times(visits, half.rich), giving_up_times(visits, half.sparse))
  if min(rich_ms.size, sparse_ms.size) < least_on_each_shore { return none }
  twice_median(if ground == :rich { rich_ms } else { sparse_ms })
}

pub fn giving_up_times(visits: [Visit], shore: Shore) -> List<Int> {
  // They're the times of this shore's empty patches that were waved on, and of no others.
  claim result == visits
    .filter(it => it.patch.shore == shore and it.outcome == :clear)
    .map(it => Int(it.answer.ms))

  visits
    .filter(visit => visit.patch.shore == shore and visit.outcome == :clear)
    .map(visit => Int(visit.answer.ms))
}

// Twice the middle time, or the sum of the middle two.
pub spec fn doubled_middle(times: [Int]) -> Int {
  (in_order, half) = (times.sorted(), times.size / 2)
  if times.size % 2 == 1 { 2 * in_order[half] } else { in_order[half - 1] + in_order[half] }
}

// Doubling keeps a median whole when it falls between two milliseconds.
pub fn twice_median(times: [Int]) -> Int {
  require not times.is_empty()
  claim result == doubled_middle(times)

  in_order = times.sorted()
  in_order[(times.size - 1) / 2] + in_order[times.size / 2]
}

pub fn median_ms(timed: [Visit]) -> Int? {
  claim (result is none) == timed.is_empty()

  // It's the middle time, or halfway between the middle two, rounded down.
  spec unsorted = timed.map(visit => Int(visit.answer.ms))
  spec in_order = unsorted.sorted()
  spec half = timed.size / 2
  claim if timed.size % 2 == 1 { result == in_order[half] }
  claim if timed.size % 2 == 0 and half > 0 { result == (in_order[half - 1] + in_order[half]) / 2 }

  // So a few long interruptions, or a few hasty answers, can't pull it away from the rest.
  claim if result is some(ms) {
    unsorted.count(time => time < ms) <= half and unsorted.count(time => time > ms) <= half
  }

  if timed.is_empty() { return none }
  times = timed.map(visit => Int(visit.answer.ms)).sorted()
  median = (times[(times.size - 1) / 2] + times[times.size / 2]) / 2
  prove times[half..].count(time => time < median) == 0
  prove times.count(time => time < median) <= half
  prove times[..times.size - half].count(time => time > median) == 0
  prove times.count(time => time > median) <= half
  median
}
