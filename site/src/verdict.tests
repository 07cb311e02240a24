expect pace(4000, 2500) == :sooner(38)
expect pace(2000, 5000) == :later(150)
expect pace(1000, 900) == :sooner(10) and pace(1000, 910) == :steady and pace(1000, 1090) == :steady
expect pace(1000, 905) == :sooner(10) and pace(1000, 906) == :steady
expect pace(1000, 1095) == :later(10) and pace(1000, 1094) == :steady
expect pace(none, 900) == :unknown and pace(900, none) == :unknown and pace(0, 900) == :unknown
expect seconds(1260) == "1.3 s" and seconds(none) == "–"

fn tally(tests: Int, tests_missed: Int, giving_up_ms: Int? = none) -> Tally {
  Tally {
    patches: 9,
    objects: 9,
    tests,
    tests_missed,
    false_marks: 0,
    giving_up_ms,
    testing_ms: none,
    finding_ms: none,
  }
}

test "a result that goes against the usual one is reported as it is" {
  (rich, sparse) = (tally(6, 2, giving_up_ms: 1000), tally(6, 0, giving_up_ms: 1500))
  expect headline(rich, sparse) == "Where finds were rare, you kept looking 50% longer."
  expect on_misses(rich, sparse).ends_with("you missed 2 in rich ground and none in sparse.")
}

test "a tie is called a tie" {
  even = tally(1, 1, giving_up_ms: 1000)
  expect headline(even, even) == "You looked about as long where finds were rare."
  expect on_misses(even, even)
    == "Of 1 test object that lay in both kinds of ground, you missed 1 in each."
}
