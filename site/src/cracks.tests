fn area(line: [Point]) -> F64 {
  var twice = 0.0
  for i, a in line {
    b = line[(i + 1) % line.size]
    twice += a.x * b.y - b.x * a.y
  }

  twice / 2.0
}

test "a cut keeps the near side of a square" {
  square = [Point {}, Point { x: 4.0 }, Point { x: 4.0, y: 4.0 }, Point { y: 4.0 }]
  expect area(cut(square, Point {}, Point { x: 1.0 }, 1.0)) == 4.0
}

test "plates cover most of a patch, and leave the rest as cracks" {
  var rng = random.new(each(0..5)), covered = 0.0
  for plate in plates(edit rng) {
    if 0.0 <= plate.middle.x < 816.0 and 0.0 <= plate.middle.y < 816.0 {
      covered += area(plate.line)
    }
  }

  expect 0.85 < covered / (816.0 * 816.0) < 0.98
}
