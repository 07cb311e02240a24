test "these differ by more than chance, and only the larger count wins" {
  (more, fewer) = each((6, 0), (8, 1), (12, 3), (61, 39), (1555, 1445))
  expect beats(more, fewer) and not beats(fewer, more)
}

test "these could be chance, either way round" {
  (more, fewer) = each((0, 0), (5, 0), (7, 1), (11, 4), (60, 40), (1554, 1446), (900, 900))
  expect not beats(more, fewer) and not beats(fewer, more)
}

test "every split of up to 120 tosses is judged as Pascal's triangle has it" {
  var row: List<i128> = [1]
  for tosses in 0..=120 {
    for heads in 0..=tosses {
      var as_uneven: i128 = 0, all: i128 = 0
      for other_heads, count in row {
        all += count
        if (2 * other_heads - tosses).abs() >= (2 * heads - tosses).abs() { as_uneven += count }
      }

      expect beats(heads, tosses - heads) == (2 * heads > tosses and 20 * as_uneven < all)
    }

    row = List.filled_by(tosses + 2, i => (row.get(i - 1) else 0) + (row.get(i) else 0))
  }
}
