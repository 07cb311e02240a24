import ./helpers/surveys { tally_of }

expect seconds(1260) == "1.3 s" and seconds(none) == "–"

test "more misses in rich ground are reported as they are" {
  expect on_misses(tally_of(6, 2), tally_of(6, 0))
    .ends_with("you missed 2 in rich ground and none in sparse.")
}

test "a tie in misses is called a tie" {
  expect on_misses(tally_of(1, 1), tally_of(1, 1))
    == "Of 1 test object that lay in both kinds of ground, you missed 1 in each."
}
