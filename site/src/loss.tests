import ./helpers/surveys { finished_early, short_survey, waved_on, waves }

test "one survey at two points is lost once, at the later point" {
  earlier = short_survey(6, waves([900]))
  later = each(short_survey(6, waves([900, 800])), finished_early(short_survey(6, waves([900]))))
  expect at_stake(earlier, later) == [later] and at_stake(later, earlier) == [later]
}

test "two tabs that went different ways with one survey each have something to lose" {
  own = short_survey(6, waves([900, 800]))
  saved = each(
    short_survey(6, waves([900, 700])),
    finished_early(short_survey(6, waves([900]))),
    short_survey(7, waves([900, 800])),
  )
  expect at_stake(own, saved) == [saved, own]
}

test "a survey with no answers is no loss" {
  (empty, begun) = (waved_on(6, 0), short_survey(7, waves([900])))
  expect at_stake(empty, none).is_empty() and at_stake(empty, waved_on(7, 0)).is_empty()
  expect at_stake(empty, begun) == [begun] and at_stake(begun, empty) == [begun]
}
