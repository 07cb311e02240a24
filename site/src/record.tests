import json
import ./helpers/surveys {
  even_paced, finished_early, leaning, short_survey, slow_start, sooner_in_sparse, waves,
}
import ./logbook { Answer }
import ./verdict

fn ended(seed: Int, answers: [Answer]) -> Line {
  line_for(finished_early(short_survey(seed, answers))) else panic("it hasn't ended")
}

test "a survey has a line once it has ended, at its last patch or early" {
  answers = sooner_in_sparse(6)
  expect line_for(short_survey(6, answers[..99])) is none
  expect line_for(short_survey(6, answers))?.patches == 100
  expect ended(6, answers[..23]) == Line {
    id: SurveyId { seed: 6, first_ms: answers[0].ms },
    length: :short,
    patches: 23,
    things: 7,
    found: 7,
    pairs: 0,
    rich: GroundResult { giving_up_ms: 3000, tests_missed: 0 },
    sparse: GroundResult { giving_up_ms: 2000, tests_missed: 0 },
    evidence: Evidence {},
  }
}

test "the totals add up each count" {
  var record = Record()
  for line in [ended(6, leaning(6)), ended(7, leaning(7)), ended(8, even_paced(8))] {
    record.enter(line)
  }

  half = PaceCounts { longer: 12, less: 2 }
  expect record.totals() == Totals {
    patches: 300,
    things: 63,
    found: 52,
    pairs: 18,
    missed_in_rich: 3,
    missed_in_sparse: 8,
    evidence: Evidence { first_half: half, second_half: half, only_sparse: 6, only_rich: 1 },
  }
}

test "ten slow starts could still be chance or practice" {
  var record = Record()
  for seed in 1..=10 { record.enter(ended(seed, slow_start(seed))) }
  expect record.totals().evidence == Evidence { first_half: PaceCounts { longer: 70 } }
  expect verdict.gives_up_sooner_in(record.totals().evidence) is none
}

test "a survey is entered once, and not at all after it has been cleared" {
  (first, second) = (ended(6, leaning(6)), ended(7, leaning(7)))
  var record = Record()
  for line in [first, second, first] { record.enter(line) }
  expect record.lines == [first, second]
  record.clear()
  record.clear()
  third = ended(8, leaning(8))
  for line in [first, third, second] { record.enter(line) }
  expect record.lines == [third] and not record.is_missing(first)
  expect record.has_cleared(first) and not record.has_cleared(third)
}

test "a survey that ends twice keeps its place, with the later figures" {
  (early, other, late) = (ended(6, leaning(6)[..30]), ended(7, leaning(7)), ended(6, leaning(6)))
  var record = Record()
  for line in [early, other, late] { record.enter(line) }
  expect record.lines == [late, other]
}

test "two surveys that drew the same seed each get a line" {
  var record = Record()
  for ms in [u32(900), 901] { record.enter(ended(6, waves([ms]))) }
  expect record.lines.size == 2
}

test "a record reads back as it was saved" (record: Record) {
  expect json.try_decode<Record>(json.encode(record)) == record
}
