import random
import ./burial
import ./pose { Pose }
import ./things { Thing }

// An upright bottle, 30 wide, with its mouth at a height of 150 and its bottom end in the mud.
fn bottle() -> Target {
  upright = Pose { thing: :bottle, size: 100, turn: 270, rise: 270, ripple: 0 }
  Target { specimen: Specimen(upright, 40), at: Spot { x: 300, y: 200 } }
}

test "a mark counts up to 24 away from what shows, and no farther" {
  expect bottle().is_hit_by(Spot { x: 300, y: 180 })
  expect bottle().is_hit_by(Spot { x: 339, y: 200 })
    and not bottle().is_hit_by(Spot { x: 340, y: 200 })
  expect bottle().is_hit_by(Spot { x: 300, y: 126 })
    and not bottle().is_hit_by(Spot { x: 300, y: 125 })
}

test "a mark on the buried end doesn't count" {
  expect not bottle().is_hit_by(Spot { x: 300, y: 249 })
}

test "anything can be placed, and is found by its middle" (seed: u32, thing: Thing) {
  var rng = random.new(seed)
  target = place(edit rng, burial.bury(edit rng, thing))
  box = target.bounds()
  expect target.is_hit_by(Spot { x: (box.left + box.right) / 2, y: (box.top + box.bottom) / 2 })
}
