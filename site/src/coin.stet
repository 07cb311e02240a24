// The coin rule, which says whether two counts differ by more than chance.
import big { Integer }

// In how many ways this many tosses can give this many heads. The last toss is a head or a tail.
spec fn ways(tosses: Int, heads: Int) -> Int {
  claim if heads == 0 and tosses >= 0 { result == 1 }

  if heads < 0 or heads > tosses { return 0 }
  if tosses == 0 { return 1 }
  ways(tosses - 1, heads - 1) + ways(tosses - 1, heads)
}

// In how many ways they can give fewer than `limit` heads, with heads and tails at least `gap`
// apart.
spec fn uneven_below(tosses: Int, gap: Int, limit: Int) -> Int {
  if limit <= 0 { return 0 }
  (heads, tails) = (limit - 1, tosses - (limit - 1))
  uneven_below(tosses, gap, heads)
    + if (heads - tails).abs() >= gap { ways(tosses, heads) } else { 0 }
}

// A fair coin, tossed as many times as their sum, would split at least this unevenly, either way,
// less than 1 time in 20.
pub spec fn is_rare_split(one: Int, other: Int) -> Bool {
  tosses = one + other
  20 * uneven_below(tosses, (one - other).abs(), tosses + 1) < big.power(2, tosses)
}

// No split of fewer than three tosses is rare.
pub proof fn takes_three_tosses(one: Size, other: Size) {
  claim if one + other < 3 { not is_rare_split(one, other) }
}

// Whether `count` is the larger, by more than chance. The ways are counted exactly, since a long
// record has more of them than a float can hold.
pub fn beats(count: Size, other: Size) -> Bool {
  claim result == (count > other and is_rare_split(count, other))

  if count <= other { return false }
  tosses: Size = count + other
  var exactly = Integer.from_int(1), at_most = Integer.from_int(1)
  for heads in 1..other + 1 {
    invariant exactly.value() == ways(tosses, heads - 1)
    invariant at_most.value() == ways_below(tosses, heads)

    proof one_more_head(tosses, heads)
    share = exactly.mul_int(tosses - heads + 1).div_rem_floor(Integer.from_int(heads))
    exactly = (share else panic("there's at least one head")).quotient
    at_most = at_most.add(exactly)
  }

  // There are just as many ways to get that few tails.
  proof both_ways(tosses, other, tosses + 1)
  at_most.mul_int(2 * 20).compare(Integer.from_int(1).shl(tosses)) < 0
}

spec fn ways_below(tosses: Int, limit: Int) -> Int {
  if limit <= 0 { 0 } else { ways_below(tosses, limit - 1) + ways(tosses, limit - 1) }
}

proof fn one_more_head(tosses: Int, heads: Int) {
  require tosses >= 0
  claim ways(tosses, heads) * heads == ways(tosses, heads - 1) * (tosses - heads + 1)

  if tosses > 0 {
    one_more_head(tosses - 1, heads)
    one_more_head(tosses - 1, heads - 1)
  }
}

proof fn tails_are_like_heads(tosses: Int, heads: Int) {
  require tosses >= 0
  claim ways(tosses, heads) == ways(tosses, tosses - heads)

  if tosses > 0 {
    tails_are_like_heads(tosses - 1, heads)
    tails_are_like_heads(tosses - 1, heads - 1)
  }
}

// Adding up the uneven splits from no heads on, the second end mirrors the first.
proof fn both_ways(tosses: Int, fewer: Int, limit: Int) {
  require 0 <= 2 * fewer < tosses and 0 <= limit <= tosses + 1
  claim uneven_below(tosses, tosses - 2 * fewer, limit)
    == if limit <= tosses - fewer {
      ways_below(tosses, min(limit, fewer + 1))
    } else {
      2 * ways_below(tosses, fewer + 1) - ways_below(tosses, tosses + 1 - limit)
    }

  if limit > 0 {
    both_ways(tosses, fewer, limit - 1)
    tails_are_like_heads(tosses, limit - 1)
  }
}
