// The record of every survey that has ended. A line holds its own figures, so it still reads the
// same once its survey is gone, or its seed gives other objects.
import json { Json }
import ./evidence { Evidence, PaceCounts }
import ./findings { Findings, Tally }
import ./logbook { Logbook }
import ./plan { Plan }
import ./route { Ground, Length }

// Tells one survey from another. A seed may come up twice, so the first answer's time goes with it.
pub data SurveyId { seed: Int, first_ms: u32? }

// What a line says of one kind of ground.
pub data GroundResult { giving_up_ms: Int?, tests_missed: Size }

// `things` is how many were passed, and `pairs` how many test objects were passed in both grounds.
pub data Line {
  id: SurveyId,
  length: Length,
  patches: Size,
  things: Size,
  found: Size,
  pairs: Size,
  rich: GroundResult,
  sparse: GroundResult,
  evidence: Evidence,
}

pub fn Line.on(self, ground: Ground) -> GroundResult {
  if ground == :rich { @rich } else { @sparse }
}

pub fn line_for(book: Logbook) -> Line? {
  // A line gives misses away, so a survey has one just when it has ended.
  claim (result is not none) == book.is_finished()

  // Its figures are those of the final survey.
  spec final = Findings(Plan(book.seed, book.length), book.answers)
  claim if result is some(line) {
    line.length == book.length
      and line.patches == book.answers.size
      and line.found == final.found.size
      and line.things == final.found.size + final.missed.size
      and agrees(line.rich, line.pairs, final.tally(:rich))
      and agrees(line.sparse, line.pairs, final.tally(:sparse))
      and line.evidence == Evidence(final)
  }

  // Neither of these changes once a survey has an answer, so it's always known by the same id.
  claim if result is some(line) {
    line.id.seed == book.seed and line.id.first_ms == book.answers.first()?.ms
  }

  if not book.is_finished() { return none }
  survey = Findings(Plan(book.seed, book.length), book.answers)
  Line {
    id: SurveyId { seed: book.seed, first_ms: book.answers.first()?.ms },
    length: book.length,
    patches: survey.visits.size,
    things: survey.found.size + survey.missed.size,
    found: survey.found.size,
    pairs: survey.comparisons.size,
    rich: result_of(survey.tally(:rich)),
    sparse: result_of(survey.tally(:sparse)),
    evidence: Evidence(survey),
  }
}

spec fn agrees(kept: GroundResult, pairs: Int, tally: Tally) -> Bool {
  kept.giving_up_ms == tally.giving_up_ms
    and kept.tests_missed == tally.tests_missed
    and pairs == tally.tests
}

fn result_of(tally: Tally) -> GroundResult {
  GroundResult { giving_up_ms: tally.giving_up_ms, tests_missed: tally.tests_missed }
}

// The lines are oldest first. A survey may still be saved, or open in another tab, after its line
// has been cleared, so its id is kept.
pub type Record { pub readonly lines: List<Line>, cleared: List<SurveyId> }
  // No survey has two lines.
  // allow(slow-guard): a line takes minutes to earn, and thousands are checked in a moment.
  claim every later in 0..@lines.size {
    every earlier in 0..later { @lines[earlier].id != @lines[later].id }
  }
  // A cleared line never returns.
  // allow(slow-guard): each cleared id was a line, so there are as few of those.
  claim every line in @lines { not @cleared.has(line.id) }
  claim every method { @cleared.starts_with(old @cleared) }

pub Record is Json

pub fn Record.new() -> Record {
  claim result.lines.is_empty() and result.cleared.is_empty()

  Record { lines: [], cleared: [] }
}

pub fn Record.has_cleared(self, line: Line) -> Bool {
  // Any other line is either here, or has yet to be entered.
  claim result == not (@lines.has(line) or @is_missing(line))

  @cleared.has(line.id)
}

pub fn Record.is_missing(self, line: Line) -> Bool {
  claim result == not (@lines.has(line) or @cleared.has(line.id))

  not @lines.has(line) and not @cleared.has(line.id)
}

// A survey can end twice, if two tabs answer its last patch at once or its end couldn't be saved.
// Its one line then follows the later ending, which is the final survey that can still be seen.
pub fn Record.enter(edit self, line: Line) {
  claim @cleared == old @cleared
  claim if @cleared.has(line.id) { @lines == old @lines } else { @lines.has(line) }

  // A new survey goes last, and no other survey's line is changed or moved.
  claim if not @cleared.has(line.id) and (old @lines).all(other => other.id != line.id) {
    @lines == old @lines + [line]
  } else {
    @lines.size == old @lines.size
  }

  claim every i, other in old @lines { other.id == line.id or @lines[i] == other }

  if @cleared.has(line.id) { return }
  if @lines.find_where(other => other.id == line.id) is some(i) {
    @lines[i] = line
  } else {
    @lines.push(line)
  }
}

pub fn Record.clear(edit self) {
  claim @lines.is_empty()
  claim @cleared == old @cleared + (old @lines).map(line => line.id)

  @cleared.append(@lines.map(line => line.id))
  @lines.clear()
}

pub data Totals {
  patches: Int,
  things: Int,
  found: Int,
  pairs: Int,
  missed_in_rich: Int,
  missed_in_sparse: Int,
  evidence: Evidence,
}

pub fn Record.totals(self) -> Totals {
  // Each count is added up over all of the lines, and the halves are kept apart.
  claim result.patches == @lines.sum(line => line.patches)
    and result.things == @lines.sum(line => line.things)
    and result.found == @lines.sum(line => line.found)
    and result.pairs == @lines.sum(line => line.pairs)
    and result.missed_in_rich == @lines.sum(line => line.rich.tests_missed)
    and result.missed_in_sparse == @lines.sum(line => line.sparse.tests_missed)
  claim result.evidence.first_half.longer == @lines.sum(line => line.evidence.first_half.longer)
    and result.evidence.first_half.less == @lines.sum(line => line.evidence.first_half.less)
    and result.evidence.second_half.longer == @lines.sum(line => line.evidence.second_half.longer)
    and result.evidence.second_half.less == @lines.sum(line => line.evidence.second_half.less)
    and result.evidence.only_sparse == @lines.sum(line => line.evidence.only_sparse)
    and result.evidence.only_rich == @lines.sum(line => line.evidence.only_rich)

  Totals {
    patches: @lines.sum(line => line.patches),
    things: @lines.sum(line => line.things),
    found: @lines.sum(line => line.found),
    pairs: @lines.sum(line => line.pairs),
    missed_in_rich: @lines.sum(line => line.rich.tests_missed),
    missed_in_sparse: @lines.sum(line => line.sparse.tests_missed),
    evidence: Evidence {
      first_half: add_up(@lines.map(line => line.evidence.first_half)),
      second_half: add_up(@lines.map(line => line.evidence.second_half)),
      only_sparse: @lines.sum(line => line.evidence.only_sparse),
      only_rich: @lines.sum(line => line.evidence.only_rich),
    },
  }
}

fn add_up(counts: [PaceCounts]) -> PaceCounts {
  PaceCounts { longer: counts.sum(it => it.longer), less: counts.sum(it => it.less) }
}
