import ./lines { circle, path }

fn is_about(shapes: [List<Point>], length: F64) -> Bool {
  (of(shapes).sum(step => step[0].distance_to(step[1])) - length).abs() < 0.5
}

test "a rod has two sides and two round ends, and a ring has an inside" {
  expect is_about([round(path("M 0 0 L 30 0"), 4.0)], 60.0 + 4.0 * pi)
  expect is_about([round(circle(0.0, 0.0, 10.0), 4.0)], 24.0 * pi + 16.0 * pi)
}

test "a line with a shape on both sides isn't edge, and one that two shapes share counts once" {
  square = path("M 0 0 L 10 0 L 10 10 L 0 10 Z")
  expect is_about([square, path("M 5 0 L 20 0 L 20 10 L 5 10 Z")], 60.0)
  expect is_about([square, path("M 10 0 L 10 10 L 20 10 L 20 0 Z")], 60.0)
  expect is_about([round(circle(0.0, 0.0, 10.0), 4.0), circle(0.0, 0.0, 10.0)], 24.0 * pi)
}
