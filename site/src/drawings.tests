test "every drawing is about 100 long, and is centered" {
  for thing in Thing.all {
    farthest = of(thing).parts.flat_map(part => part.line).map(point => point.length()).max()
    expect 45.0 <= (farthest else 0.0) <= 60.0
  }
}

fn comes_near(thing: Thing, x: F64, y: F64) -> Bool {
  of(thing).outline().any(step => step[0].distance_to(Point { x, y }) < 1.0)
}

test "an outline has the inside of a key's ring, but not a keyhole or the rim of a lens" {
  expect comes_near(:key, -32.0, 10.0) and not comes_near(:padlock, 0.0, 6.0)
  expect comes_near(:spectacles, 24.0, 33.5) and not comes_near(:spectacles, 24.0, 28.5)
}

expect Thing.car.title() == "An entire car"
