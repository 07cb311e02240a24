test "every figure is about 100 long, and is centered" {
  for thing in Thing.all {
    farthest = of(thing).parts.flat_map(part => part.line).map(point => point.length()).max()
    expect 45.0 <= (farthest else 0.0) <= 60.0
  }
}

test "details are left out of an outline" {
  expect of(:padlock).parts.size == 4 and of(:padlock).outline().size == 2
}

expect Thing.car.title() == "An entire car"
