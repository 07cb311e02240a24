// Answers, logbooks and their figures, for tests to start from. None of these needs a page.
import ../evidence { Evidence, PaceCounts }
import ../findings { Tally, Visit }
import ../logbook { Answer, Logbook }
import ../plan { Patch, Plan }
import ../route { Length, Shore }
import ../target { Spot, Target }
import ../things { Thing }

pub fn position_of(plan: Plan, thing: Thing) -> Size {
  plan.patches.find_where(patch => patch.thing() == thing) else panic("it isn't in the survey")
}

pub fn object_at(plan: Plan, position: Size) -> Target {
  plan.patches[position].target else panic("the patch is empty")
}

// The middle of what shows of the patch's object.
pub fn on_object(patch: Patch) -> Spot {
  box = (patch.target else panic("the patch is empty")).bounds()
  Spot { x: (box.left + box.right) / 2, y: (box.top + box.bottom) / 2 }
}

// A corner of the patch that's far from any object in it.
pub fn on_mud(patch: Patch) -> Spot {
  if (patch.target?.at.x else 0) < 400 { Spot { x: 795, y: 5 } } else { Spot { x: 5, y: 5 } }
}

fn answered(seed: Int, length: Length, answers: [Answer]) -> Logbook {
  var book = Logbook(seed, length)
  for answer in answers { expect book.record(book.turn(), answer.choice, answer.ms) }
  book
}

pub fn short_survey(seed: Int, answers: [Answer]) -> Logbook { answered(seed, :short, answers) }
pub fn full_survey(seed: Int, answers: [Answer]) -> Logbook { answered(seed, :full, answers) }

pub fn finished_early(take book: Logbook) -> Logbook {
  book.cut_short(book.turn())
  book
}

// Waves on one patch after each of these times, whatever it holds.
pub fn waves(times: [u32]) -> List<Answer> { times.map(ms => Answer { choice: :wave_on, ms }) }

// A survey whose first `count` patches have been waved on, each after 0.9 s.
pub fn waved_on(seed: Int, count: Size, length: Length = :short) -> Logbook {
  answered(seed, length, waves(List.filled(count, 900)))
}

// The first visits of seed 3's short survey, waved on after these times.
pub fn visits_taking(times: [u32]) -> List<Visit> { findings.visits(Plan(3, :short), waves(times)) }

// A short survey in which every object is found, and each shore's empty patches take the same time.
// The times are in the order that the shores are walked.
pub fn at_pace(seed: Int, shore_ms: [u32]) -> List<Answer> {
  Plan(seed, :short).patches.map(patch => {
    if patch.target is none {
      Answer { choice: :wave_on, ms: shore_ms[Int(patch.shore)] }
    } else {
      Answer { choice: :mark(on_object(patch)), ms: 700 }
    }
  })
}

pub fn sooner_in_sparse(seed: Int) -> List<Answer> { at_pace(seed, [3000, 2000, 2000, 3000]) }
pub fn slow_start(seed: Int) -> List<Answer> { at_pace(seed, [4000, 2000, 2000, 2000]) }

// Gives up sooner in sparse ground but for one patch on each rich shore, and misses three test
// objects there.
pub fn leaning(seed: Int) -> List<Answer> {
  plan = Plan(seed, :short)
  var answers = sooner_in_sparse(seed)
  for shore in [Shore.landing, Shore.village] {
    empty = plan.patches.find_where(patch => patch.shore == shore and patch.target is none)
    answers[empty else panic("the shore is full")].ms = 1000
  }

  for pair in plan.twins[..3] { answers[pair.sparse].choice = :wave_on }
  answers
}

// Keeps one pace, and misses one pair only in rich ground, by a wrong mark, and two in both.
pub fn even_paced(seed: Int) -> List<Answer> {
  plan = Plan(seed, :short)
  var answers = at_pace(seed, [2000, 2000, 2000, 2000])
  answers[plan.twins[0].rich].choice = :mark(on_mud(plan.patches[plan.twins[0].rich]))
  for pair in plan.twins[2..4] {
    for position in [pair.rich, pair.sparse] { answers[position].choice = :wave_on }
  }

  answers
}

// Seed 6, with everything found but the guitar and the car, which are waved on, and the teapot,
// where the mark is on mud. There's also a mark on the second patch, which is empty.
pub fn three_misses() -> List<Answer> {
  plan = Plan(6, :short)
  var answers = sooner_in_sparse(6)
  for position in [3, 64] { answers[position].choice = :wave_on }
  for position in [1, 45] {
    answers[position].choice = :mark(on_mud(plan.patches[position]))
  }

  answers
}

// Seed 3, giving up after 4 s on rich ground and 2.5 s on sparse. Misses one test object in rich
// ground, and two others and the car in sparse ground. One of those is by a wrong mark, and an
// empty patch is marked too.
pub fn hasty_answers() -> List<Answer> {
  plan = Plan(3, :short)
  var answers = at_pace(3, [4000, 2500, 2500, 4000])
  for i, pair in plan.twins {
    answers[pair.rich].ms = u32(1000 + 200 * i)
    answers[pair.sparse].ms = u32(800 + 200 * i)
  }

  for position in [plan.twins[0].sparse, plan.twins[2].rich, position_of(plan, :car)] {
    answers[position].choice = :wave_on
  }

  for position in [plan.twins[1].sparse, 14] {
    answers[position].choice = :mark(on_mud(plan.patches[position]))
  }

  answers
}

// A tally of which only these three figures matter.
pub fn tally_of(tests: Int, tests_missed: Int, giving_up_ms: Int? = none) -> Tally {
  Tally {
    patches: 9,
    objects: 9,
    tests,
    tests_missed,
    false_marks: 0,
    giving_up_ms,
    testing_ms: none,
    finding_ms: none,
  }
}

// Each half is longer to less, and the misses are only sparse to only rich.
pub fn evidence_of(
  first: (Size, Size),
  second: (Size, Size),
  misses: (Size, Size) = (0, 0),
) -> Evidence {
  Evidence {
    first_half: PaceCounts { longer: first.0, less: first.1 },
    second_half: PaceCounts { longer: second.0, less: second.1 },
    only_sparse: misses.0,
    only_rich: misses.1,
  }
}
