import ./helpers/surveys { tally_of }

expect pace(4000, 2500) == :sooner(38)
expect pace(2000, 5000) == :later(150)
expect pace(1000, 900) == :sooner(10) and pace(1000, 910) == :steady and pace(1000, 1090) == :steady
expect pace(1000, 905) == :sooner(10) and pace(1000, 906) == :steady
expect pace(1000, 1095) == :later(10) and pace(1000, 1094) == :steady
expect pace(none, 900) == :unknown and pace(900, none) == :unknown and pace(0, 900) == :unknown

test "a result that goes against the usual one is reported as it is" {
  (rich, sparse) = (tally_of(6, 2, giving_up_ms: 1000), tally_of(6, 0, giving_up_ms: 1500))
  expect words(rich, sparse) == "Where finds were rare, you kept looking 50% longer."
}

test "a tie in pace is called a tie" {
  even = tally_of(1, 1, giving_up_ms: 1000)
  expect words(even, even) == "You looked about as long where finds were rare."
}
