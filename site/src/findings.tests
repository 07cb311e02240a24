import ./helpers/surveys {
  at_pace, on_mud, on_object, position_of, sooner_in_sparse, visits_taking,
}

fn survey() -> Plan { Plan(3, :short) }

test "each kind of answer is judged" {
  plan = survey()
  patch = plan.patches[plan.twins[0].rich]
  expect judge(patch.target, :mark(on_object(patch))) == :found
  expect judge(patch.target, :mark(on_mud(patch))) == :mismarked
  expect judge(patch.target, :wave_on) == :walked_past
  expect judge(none, :mark(on_mud(patch))) == :false_mark
  expect judge(none, :wave_on) == :clear
}

test "each ground is tallied from its own patches, and its misses from test objects alone" {
  plan = survey()
  var answers = at_pace(3, [4000, 2000, 2000, 4000])
  for i, ms in [100, 200, 300, 400, 500, 9000] {
    answers[plan.twins[i].rich].ms = u32(ms)
    answers[plan.twins[i].sparse].ms = u32(ms + 10)
  }

  // Three test objects are missed, and so is the car, which has no twin.
  answers[position_of(plan, :car)].choice = :wave_on
  answers[plan.twins[0].sparse].choice = :wave_on
  answers[plan.twins[1].sparse].choice = :mark(on_mud(plan.patches[plan.twins[1].sparse]))
  answers[plan.twins[2].rich].choice = :wave_on
  answers[14].choice = :mark(on_mud(plan.patches[14]))

  findings = Findings(plan, answers)
  expect findings.found.size == 17 and findings.missed.size == 4
  expect findings.tally(:rich) == Tally {
    patches: 28,
    objects: 14,
    tests: 6,
    tests_missed: 1,
    false_marks: 0,
    giving_up_ms: 4000,
    testing_ms: 350,
    finding_ms: 500,
  }

  expect findings.tally(:sparse) == Tally {
    patches: 72,
    objects: 7,
    tests: 6,
    tests_missed: 2,
    false_marks: 2,
    giving_up_ms: 2000,
    testing_ms: 360,
    finding_ms: 510,
  }
}

test "a test object isn't compared until its twin has been passed too" {
  plan = survey()
  answers = sooner_in_sparse(3)
  expect [0, 14, 50, 86, 100].map(count => Findings(plan, answers[..count]).comparisons.size)
    == [0, 0, 3, 3, 6]
}

test "someone who marks every patch has no time for giving up" {
  plan = survey()
  tally = Findings(plan, plan.patches.map(patch => Answer { choice: :mark(on_mud(patch)), ms: 5 }))
    .tally(:rich)
  expect tally.giving_up_ms is none and tally.finding_ms is none and tally.false_marks == 28
}

test "a median copes with ties, any order, and the longest time that can be saved" {
  expect median_ms(visits_taking([])) is none and median_ms(visits_taking([7])) == 7
  expect median_ms(visits_taking([900, 4_294_967_295, 300])) == 900
  expect median_ms(visits_taking([500, 100, 500, 500])) == 500
    and median_ms(visits_taking([4, 1])) == 2
  expect median_ms(visits_taking([4_294_967_295, 4_294_967_295])) == 4_294_967_295
}
