// The results' headline, which compares the two grounds' times before giving up. It reports what
// happened, even if that isn't what usually does.
import ./evidence { Evidence }
import ./findings { Findings, Tally }
import ./giving_up
import ./verdict

// A smaller change in pace than this, in percent, isn't worth calling a difference.
const least_change = 10

// How the time before giving up on sparse ground compares with that on rich ground.
pub type Pace = sooner(percent: Int) | later(percent: Int) | steady | unknown

pub fn pace(rich_ms: Int?, sparse_ms: Int?) -> Pace {
  // Nobody is told that they gave up sooner unless they did, and the same goes for later.
  claim if result is :sooner(_) {
    rich_ms is some(rich) and sparse_ms is some(sparse) and sparse < rich
  }

  claim if result is :later(_) {
    rich_ms is some(rich) and sparse_ms is some(sparse) and sparse > rich
  }

  // There's a verdict whenever there are two times to compare. It's "steady" just when they differ
  // by under 10% once that's rounded, and any other gives the change to the nearest percent.
  claim if rich_ms is some(rich) and sparse_ms is some(sparse) and rich > 0 {
    match result {
      :steady => 200 * (rich - sparse).abs() < 19 * rich
      :sooner(percent) => percent >= 10 and is_nearest_percent(percent, rich - sparse, rich)
      :later(percent) => percent >= 10 and is_nearest_percent(percent, sparse - rich, rich)
      :unknown => false
    }
  } else {
    result == :unknown
  }

  // Nobody is told that they gave up more than 100% sooner.
  claim if result is :sooner(percent) and sparse_ms is some(sparse) and sparse >= 0 {
    percent <= 100
  }

  (some(rich), some(sparse)) = (rich_ms, sparse_ms) else return :unknown
  if rich <= 0 { return :unknown }
  percent = ((rich - sparse).abs() * 100 + rich / 2) / rich
  if percent < least_change {
    :steady
  } else if sparse < rich {
    :sooner(percent)
  } else {
    :later(percent)
  }
}

// A half rounds up.
spec fn is_nearest_percent(percent: Int, part: Int, whole: Int) -> Bool {
  (2 * percent - 1) * whole <= 200 * part < (2 * percent + 1) * whole
}

pub fn words(rich: Tally, sparse: Tally) -> Text {
  match pace(rich.giving_up_ms, sparse.giving_up_ms) {
    :sooner(percent) => "Where finds were rare, you gave up {percent}% sooner."
    :later(percent) => "Where finds were rare, you kept looking {percent}% longer."
    :steady => "You looked about as long where finds were rare."
    :unknown => "There's too little here to compare your pace."
  }
}

// Whatever a survey's times are, its headline never points the opposite way to its verdict on pace.
pub proof fn headline_follows_verdict(survey: Findings) {
  spec change = pace(survey.tally(:rich).giving_up_ms, survey.tally(:sparse).giving_up_ms)
  claim if verdict.gives_up_sooner_in(Evidence(survey)) == :sparse { change is not :later(_) }
  claim if verdict.gives_up_sooner_in(Evidence(survey)) == :rich { change is not :sooner(_) }

  evidence.median_leans_with_counts(
    giving_up.times_on(survey.visits, :landing),
    giving_up.times_on(survey.visits, :flats),
  )
  evidence.median_leans_with_counts(
    giving_up.times_on(survey.visits, :village),
    giving_up.times_on(survey.visits, :reach),
  )
}
