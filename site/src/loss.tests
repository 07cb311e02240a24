fn walked(seed: Int, times: [u32], is_ended: Bool = false) -> Logbook {
  var book = Logbook(seed, :short)
  for ms in times { expect book.record(book.turn(), :wave_on, ms) }
  if is_ended { book.cut_short(book.turn()) }
  book
}

test "one survey at two points is lost once, at the later point" {
  earlier = walked(6, [900])
  later = each(walked(6, [900, 800]), walked(6, [900], is_ended: true))
  expect at_stake(earlier, later) == [later] and at_stake(later, earlier) == [later]
}

test "two tabs that went different ways with one survey each have something to lose" {
  own = walked(6, [900, 800])
  saved = each(walked(6, [900, 700]), walked(6, [900], is_ended: true), walked(7, [900, 800]))
  expect at_stake(own, saved) == [saved, own]
}

test "a survey with no answers is no loss" {
  (empty, begun) = (walked(6, []), walked(7, [900]))
  expect at_stake(empty, none).is_empty() and at_stake(empty, walked(7, [])).is_empty()
  expect at_stake(empty, begun) == [begun] and at_stake(begun, empty) == [begun]
}
