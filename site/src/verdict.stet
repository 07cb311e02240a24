// The two verdicts, which say whether a difference in pace or in misses is more than chance.
import ./coin { beats, is_rare_split }
import ./evidence { Evidence }
import ./route { Ground }

// The ground where empty patches are given up on sooner, or none if it could be chance or practice.
pub fn gives_up_sooner_in(counts: Evidence) -> Ground? {
  spec first = counts.first_half
  spec second = counts.second_half
  spec are_both_rare =
    is_rare_split(first.longer, first.less) and is_rare_split(second.longer, second.less)
  claim (result == :sparse)
    == (are_both_rare and first.longer > first.less and second.longer > second.less)
  claim (result == :rich)
    == (are_both_rare and first.longer < first.less and second.longer < second.less)

  // A slow start or a tired finish shows in just one half, and is never put down to the ground.
  claim if first.longer == first.less or second.longer == second.less { result is none }

  halves = [counts.first_half, counts.second_half]
  if halves.all(half => beats(half.longer, half.less)) {
    :sparse
  } else if halves.all(half => beats(half.less, half.longer)) {
    :rich
  } else {
    none
  }
}

pub table on_pace(sooner_in: Ground?) -> Str {
  some(:sparse) => "You give up sooner where finds are rare, by more than chance."
  some(:rich)   => "You keep looking longer where finds are rare, by more than chance."
  none          => "Any difference in your pace could be chance or practice."
}

// The ground where more is missed, or none if it could be chance.
pub fn misses_more_in(counts: Evidence) -> Ground? {
  spec is_rare = is_rare_split(counts.only_sparse, counts.only_rich)
  claim (result == :sparse) == (is_rare and counts.only_sparse > counts.only_rich)
  claim (result == :rich) == (is_rare and counts.only_sparse < counts.only_rich)

  if beats(counts.only_sparse, counts.only_rich) {
    :sparse
  } else if beats(counts.only_rich, counts.only_sparse) {
    :rich
  } else {
    none
  }
}

pub table on_misses(more_in: Ground?) -> Str {
  some(:sparse) => "You miss more in sparse ground, by more than chance."
  some(:rich)   => "You miss more in rich ground, by more than chance."
  none          => "Any difference in your misses could be chance."
}
