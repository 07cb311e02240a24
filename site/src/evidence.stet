// The counts that tell whether a difference between the grounds is more than chance.
import json { Json }
import ./coin { is_rare_split }
import ./findings { Findings, Visit }
import ./giving_up
import ./median { doubled_middle }
import ./route { Half }

// A sparse shore has no usual time until this many of its empty patches have been waved on.
pub const least_waved_on = 10

// How many of a rich shore's empty patches were waved on after longer than the sparse shore's
// median time, and how many after less.
pub data PaceCounts { longer: Size = 0, less: Size = 0 }

pub fn PaceCounts.new(rich_ms: [Int], sparse_ms: [Int]) -> PaceCounts {
  // The median isn't rounded, so with an even number of times it may fall between two milliseconds.
  spec in_order = sparse_ms.sorted()
  spec middle = sparse_ms.size / 2
  claim if sparse_ms.size < 10 {
    result.longer == 0 and result.less == 0
  } else if sparse_ms.size % 2 == 1 {
    result.longer == rich_ms.count(ms => ms > in_order[middle])
      and result.less == rich_ms.count(ms => ms < in_order[middle])
  } else {
    result.longer == rich_ms.count(ms => 2 * ms > in_order[middle - 1] + in_order[middle])
      and result.less == rich_ms.count(ms => 2 * ms < in_order[middle - 1] + in_order[middle])
  }

  // Someone who takes the same time over every patch gives no evidence either way.
  claim if rich_ms.all(ms => sparse_ms.all(other => other == ms)) {
    result.longer == 0 and result.less == 0
  }

  if sparse_ms.size < least_waved_on { return PaceCounts {} }
  twice_usual = median.doubled(sparse_ms)
  PaceCounts {
    longer: rich_ms.count(ms => 2 * ms > twice_usual),
    less: rich_ms.count(ms => 2 * ms < twice_usual),
  }
}

// A half whose counts differ by more than chance has at least three times on each shore, and its
// rich shore's median isn't on the other side of its sparse shore's.
pub proof fn median_leans_with_counts(rich_ms: [Int], sparse_ms: [Int]) {
  spec counts = PaceCounts(rich_ms, sparse_ms)
  claim if is_rare_split(counts.longer, counts.less) {
    rich_ms.size >= 3
      and sparse_ms.size >= 3
      and (counts.longer <= counts.less or doubled_middle(rich_ms) >= doubled_middle(sparse_ms))
      and (counts.longer >= counts.less or doubled_middle(rich_ms) <= doubled_middle(sparse_ms))
  }

  coin.takes_three_tosses(counts.longer, counts.less)
  if not rich_ms.is_empty() and not sparse_ms.is_empty() {
    most_side_with_median(rich_ms, doubled_middle(sparse_ms))
  }
}

// If the median is on one side of a time, no more of the times are on the other.
proof fn most_side_with_median(times: [Int], twice_ms: Int) {
  require not times.is_empty()

  spec above = times.count(ms => 2 * ms > twice_ms)
  spec below = times.count(ms => 2 * ms < twice_ms)
  claim above + below <= times.size
  claim if doubled_middle(times) < twice_ms { above <= below }
  claim if doubled_middle(times) > twice_ms { below <= above }

  spec in_order = times.sorted()
  spec half = (times.size + 1) / 2
  if doubled_middle(times) < twice_ms {
    prove in_order[..half].count(ms => 2 * ms < twice_ms) == half
  }

  if doubled_middle(times) > twice_ms {
    prove in_order[times.size - half..].count(ms => 2 * ms > twice_ms) == half
  }
}

// The last two counts are of pairs of test objects, by where they were missed.
pub data Evidence {
  first_half: PaceCounts = PaceCounts {},
  second_half: PaceCounts = PaceCounts {},
  only_sparse: Size = 0,
  only_rich: Size = 0,
}

// A saved record calls each half by its rich shore.
pub Evidence is Json { first_half as "landing", second_half as "village" }

pub fn Evidence.new(survey: Findings) -> Evidence {
  claim result.first_half == PaceCounts(
    giving_up.times_on(survey.visits, :landing),
    giving_up.times_on(survey.visits, :flats),
  )
  claim result.second_half == PaceCounts(
    giving_up.times_on(survey.visits, :village),
    giving_up.times_on(survey.visits, :reach),
  )

  // A pair that was missed in both grounds, or in neither, counts for nothing.
  claim result.only_sparse == survey.comparisons.count(
    pair => pair.sparse.outcome is :walked_past | :mismarked
      and pair.rich.outcome is not :walked_past | :mismarked
  )
  claim result.only_rich == survey.comparisons.count(
    pair => pair.rich.outcome is :walked_past | :mismarked
      and pair.sparse.outcome is not :walked_past | :mismarked
  )

  pairs = survey.comparisons
  Evidence {
    first_half: count_pace(survey.visits, :first),
    second_half: count_pace(survey.visits, :second),
    only_sparse: pairs.count(it => it.sparse.outcome.is_miss() and not it.rich.outcome.is_miss()),
    only_rich: pairs.count(it => it.rich.outcome.is_miss() and not it.sparse.outcome.is_miss()),
  }
}

fn count_pace(visits: [Visit], half: Half) -> PaceCounts {
  PaceCounts(giving_up.times_on(visits, half.rich), giving_up.times_on(visits, half.sparse))
}

pub fn Evidence.pace_in(self, half: Half) -> PaceCounts {
  match half {
    :first => @first_half
    :second => @second_half
  }
}
