// Puts a survey's figures into words. It reports what happened, even if that isn't what usually
// does.
import ./evidence { Evidence }
import ./findings { Findings, Tally, Visit }
import ./giving_up
import ./route { Ground, Length }

// A smaller change in pace than this, in percent, isn't worth calling a difference.
const least_change = 10

// How the time before giving up on sparse ground compares with that on rich ground.
pub type Pace = sooner(percent: Int) | later(percent: Int) | steady | unknown

pub fn pace(rich_ms: Int?, sparse_ms: Int?) -> Pace {
  // Nobody is told that they gave up sooner unless they did, and the same goes for later.
  claim if result is :sooner(_) {
    rich_ms is some(rich) and sparse_ms is some(sparse) and sparse < rich
  }

  claim if result is :later(_) {
    rich_ms is some(rich) and sparse_ms is some(sparse) and sparse > rich
  }

  // There's a verdict whenever there are two times to compare. It's "steady" just when they differ
  // by under 10% once that's rounded, and any other gives the change to the nearest percent.
  claim if rich_ms is some(rich) and sparse_ms is some(sparse) and rich > 0 {
    match result {
      :steady => 200 * (rich - sparse).abs() < 19 * rich
      :sooner(percent) => percent >= 10 and is_nearest_percent(percent, rich - sparse, rich)
      :later(percent) => percent >= 10 and is_nearest_percent(percent, sparse - rich, rich)
      :unknown => false
    }
  } else {
    result == :unknown
  }

  // Nobody is told that they gave up more than 100% sooner.
  claim if result is :sooner(percent) and sparse_ms is some(sparse) and sparse >= 0 {
    percent <= 100
  }

  (some(rich), some(sparse)) = (rich_ms, sparse_ms) else return :unknown
  if rich <= 0 { return :unknown }
  percent = ((rich - sparse).abs() * 100 + rich / 2) / rich
  if percent < least_change {
    :steady
  } else if sparse < rich {
    :sooner(percent)
  } else {
    :later(percent)
  }
}

// A half rounds up.
spec fn is_nearest_percent(percent: Int, part: Int, whole: Int) -> Bool {
  (2 * percent - 1) * whole <= 200 * part < (2 * percent + 1) * whole
}

pub fn headline(rich: Tally, sparse: Tally) -> Text {
  match pace(rich.giving_up_ms, sparse.giving_up_ms) {
    :sooner(percent) => "Where finds were rare, you gave up {percent}% sooner."
    :later(percent) => "Where finds were rare, you kept looking {percent}% longer."
    :steady => "You looked about as long where finds were rare."
    :unknown => "There's too little here to compare your pace."
  }
}

// Whatever a survey's times are, its headline never points the opposite way to its verdict on pace.
pub proof fn headline_follows_verdict(survey: Findings) {
  spec change = pace(survey.tally(:rich).giving_up_ms, survey.tally(:sparse).giving_up_ms)
  claim if Evidence(survey).gives_up_sooner_in() == :sparse { change is not :later(_) }
  claim if Evidence(survey).gives_up_sooner_in() == :rich { change is not :sooner(_) }

  evidence.median_leans_with_counts(
    giving_up.times_on(survey.visits, :landing),
    giving_up.times_on(survey.visits, :flats),
  )
  evidence.median_leans_with_counts(
    giving_up.times_on(survey.visits, :village),
    giving_up.times_on(survey.visits, :reach),
  )
}

pub fn on_totals(survey: Findings) -> Text {
  (patches, found) = (survey.visits.size, survey.found.size)
  things = (found + survey.missed.size).with_noun("lost thing", "lost things")
  "You checked {patches.with_noun("patch", "patches")}, and found {found} of the {things} there."
}

pub fn on_misses(rich: Tally, sparse: Tally) -> Text {
  if rich.tests == 0 {
    return "No test object was passed in both kinds of ground, so misses can't be compared."
  }

  opening = "Of {rich.tests.with_noun("test object", "test objects")} that lay in both kinds of ground, you missed"
  (in_rich, in_sparse) = (count(rich.tests_missed), count(sparse.tests_missed))
  if in_rich == in_sparse {
    "{opening} {in_rich} in each."
  } else {
    "{opening} {in_rich} in rich ground and {in_sparse} in sparse."
  }
}

fn count(number: Int) -> Text {
  if number == 0 { "none" } else { "{number}" }
}

pub table on_pace_and_chance(gives_up_sooner_in: Ground?) -> Str {
  some(:sparse) => "You give up sooner where finds are rare, by more than chance."
  some(:rich)   => "You keep looking longer where finds are rare, by more than chance."
  none          => "Any difference in your pace could be chance or practice."
}

pub table on_misses_and_chance(misses_more_in: Ground?) -> Str {
  some(:sparse) => "You miss more in sparse ground, by more than chance."
  some(:rich)   => "You miss more in rich ground, by more than chance."
  none          => "Any difference in your misses could be chance."
}

pub fn place_of(visit: Visit, length: Length) -> Text {
  "{visit.patch.shore.title}, patch {visit.position - length.start_of(visit.patch.shore) + 1}"
}

pub fn on_visit(visit: Visit) -> Text {
  time = seconds(Int(visit.answer.ms))
  match visit.outcome {
    :found => "Found in {time}"
    :walked_past | :clear => "Waved on after {time}"
    :mismarked | :false_mark => "Marked mud after {time}"
  }
}

pub fn seconds(ms: Int?) -> Text {
  if ms is some(known) { "{(F64(known) / 1000.0).to_fixed(1)} s" } else { "–" }
}
