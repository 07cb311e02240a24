import random

test "the mud takes the share of a bottle that it's given, from the bottom end" {
  upright = Pose { thing: :bottle, size: 100, turn: 270, rise: 270, ripple: 0 }
  expect Specimen(upright, 0).percent_exposed() == 100

  sunk = Specimen(upright, 40)
  expect 60 <= sunk.percent_exposed() <= 62
  expect sunk.exposed().all(bead => bead.y < 20) and sunk.exposed().any(bead => bead.y == -50)
}

test "the mud stops at the feature, even when that's the low end" {
  neck_down = Pose { thing: :bottle, size: 100, turn: 90, rise: 270, ripple: 0 }
  expect Specimen(neck_down, 40).percent_exposed() > 80
}

test "whatever is buried is partly hidden, and mostly showing" (seed: u32, thing: Thing) {
  var rng = random.new(seed)
  expect 60 <= bury(edit rng, thing).percent_exposed() <= 80
}

test "the mud line that's painted is the one that's measured" (seed: u32, thing: Thing, level: i8) {
  var rng = random.new(seed)
  lying = pose.choose(edit rng, thing)
  expect lying.mud_line(F64(level)).all(point => (lying.height(point) - F64(level)).abs() < 0.001)
}
