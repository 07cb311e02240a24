// How long the player looked at an empty patch before waving it on, in milliseconds.
import ./findings { Visit, median_ms }
import ./median { doubled_middle }
import ./route { Ground, Half, Shore }

// A half counts once this many empty patches have been waved on at each of its shores.
pub const least_on_each_shore = 3

pub fn times_on(visits: [Visit], shore: Shore) -> List<Int> {
  // They're the times of this shore's empty patches that were waved on, and of no others.
  claim result == visits
    .filter(it => it.patch.shore == shore and it.outcome == :clear)
    .map(it => Int(it.answer.ms))

  visits
    .filter(visit => visit.patch.shore == shore and visit.outcome == :clear)
    .map(visit => Int(visit.answer.ms))
}

// A ground's two shores weigh the same, however many empty patches each has, so that a change of
// pace between the halves falls on both grounds alike.
pub fn ground_ms(visits: [Visit], ground: Ground) -> Int? {
  spec landing = times_on(visits, :landing)
  spec flats = times_on(visits, :flats)
  spec village = times_on(visits, :village)
  spec reach = times_on(visits, :reach)
  spec first = if ground == :rich { landing } else { flats }
  spec second = if ground == :rich { village } else { reach }

  // It's the average of the shores' medians over the halves that count, rounded down.
  claim match (landing.size >= 3 and flats.size >= 3, village.size >= 3 and reach.size >= 3) {
    (true, true) => result == (doubled_middle(first) + doubled_middle(second)) / 4
    (true, false) => result == doubled_middle(first) / 2
    (false, true) => result == doubled_middle(second) / 2
    (false, false) => result
      == median_ms(visits.filter(it => it.patch.shore.ground == ground and it.outcome == :clear))
  }

  shores = Half.all.filter_map(half => counted_times(visits, half, ground))
  if shores.is_empty() {
    median_ms(visits.filter(it => it.ground() == ground and it.outcome == :clear))
  } else {
    median.average(shores)
  }
}

// The times on this ground's shore in one half, or none if that half doesn't count.
fn counted_times(visits: [Visit], half: Half, ground: Ground) -> List<Int>? {
  (rich_ms, sparse_ms) = (times_on(visits, half.rich), times_on(visits, half.sparse))
  if min(rich_ms.size, sparse_ms.size) < least_on_each_shore { return none }
  if ground == :rich { rich_ms } else { sparse_ms }
}
