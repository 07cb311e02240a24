import json

test "a patch takes one answer, and only in its turn" {
  var book = Logbook(5, :short)
  first = book.turn()
  expect not book.record(Turn { ..first, position: 1 }, :wave_on, 100)
  expect not book.record(Turn { ..first, seed: 6 }, :wave_on, 100)
  expect book.record(first, :wave_on, 700)
  expect not book.record(first, :mark(Spot { x: 1, y: 2 }), 900)
  expect book.answers == [Answer { choice: :wave_on, ms: 700 }]
}

test "time before a pause counts toward that patch alone" {
  var book = Logbook(5, :short)
  first = book.turn()
  book.pause(first, 300)
  book.pause(first, 40)
  expect book.record(first, :wave_on, 5)
  book.pause(first, 9000)
  expect book.record(book.turn(), :wave_on, 60)
  expect book.answers.map(answer => answer.ms) == [345, 60]
}

test "a finished survey takes no more answers" {
  var book = Logbook(5, :short)
  for _ in 0..100 {
    expect not book.is_finished() and book.record(book.turn(), :wave_on, 1)
  }

  expect book.is_finished() and not book.record(book.turn(), :wave_on, 1)
}

test "a logbook reads back as it was saved" (book: Logbook) {
  expect json.try_decode<Logbook>(json.encode(book)) == book
}

test "a saved logbook with more answers than patches isn't read" {
  for (count, is_read) in [(100, true), (101, false)] {
    answers = List.filled(count, `{"choice":"wave_on","ms":1}`).join(",")
    saved = `{"seed":1,"length":"short","ms_so_far":0,"answers":[` + answers + "]}"
    expect (json.try_decode<Logbook>(saved) is not none) == is_read
  }
}

test "a survey can be cut short, but not from a tab that's behind" {
  var book = Logbook(5, :short)
  first = book.turn()
  expect book.record(first, :wave_on, 1)
  book.cut_short(first)
  expect not book.is_finished()
  book.cut_short(book.turn())
  expect book.is_finished() and not book.record(book.turn(), :wave_on, 1)
}
