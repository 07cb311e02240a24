import ./helpers/surveys { finished_early, short_survey, sooner_in_sparse, three_misses, waved_on }

fn first_things(book: Logbook, count: Size) -> List<Thing?> {
  misses = misses_in(book)
  List.filled_by(count, round => offer(misses, round).patch().thing())
}

test "misses come first, however they were missed, and then the usual patches from the anchor" {
  book = short_survey(6, three_misses())
  expect misses_in(book).map(visit => visit.position) == [3, 45, 64]
  expect first_things(book, 5) == [:guitar, :teapot, :car, :anchor, :key]
}

test "a survey offers no misses until it ends, and then only those that it passed" {
  book = waved_on(6, 4)
  expect first_things(book, 2) == [:anchor, :key]
  expect first_things(finished_early(book), 3) == [:boot, :guitar, :anchor]
}

test "with everything found, or no survey at all, there are just the usual patches" {
  book = short_survey(6, sooner_in_sparse(6)[..each(100, 0)])
  expect first_things(book, 2) == [:anchor, :key]
}
