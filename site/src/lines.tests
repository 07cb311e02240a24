fn at(x: F64, y: F64) -> Point { Point { x, y } }

expect path("M 0 0 L 4 0 L 4 3 Z") == [at(0.0, 0.0), at(4.0, 0.0), at(4.0, 3.0), at(0.0, 0.0)]
expect length(path("M 0 0 L 4 0 L 4 3 Z")) == 12.0

test "a curve bends halfway to its control point, and ends where it says" {
  line = path("M 0 0 Q 10 20 20 0")
  expect line[5] == at(10.0, 10.0) and line.last() == at(20.0, 0.0)
}

test "points are spread by length, and none falls in the gap between two lines" {
  points = spread([path("M 0 0 L 2 0 L 6 0"), path("M 50 50 L 50 52")], 4)
  expect points == [at(1.0, 0.0), at(3.0, 0.0), at(5.0, 0.0), at(50.0, 51.0)]
}
