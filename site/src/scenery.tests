import ./burial
import ./things { Thing }

fn object_for(seed: Int, thing: Thing) -> Target {
  var rng = random.new(seed)
  target.place(edit rng, burial.bury(edit rng, thing))
}

test "an object makes no difference to the mud, or to the amount of clutter" {
  (bare, hiding) = (Scenery(9, none), Scenery(9, object_for(9, each(Thing.key, Thing.car))))
  expect bare.plates == hiding.plates
    and bare.stains == hiding.stains
    and bare.prints == hiding.prints
  expect bare.stones.size == 480 and hiding.stones.size == 480
  expect bare.branches.size == 67 and hiding.branches.size == 67
}

test "no stone or branch lies on what shows of an outline" (seed: u32, thing: Thing) {
  object = object_for(seed, thing)
  (scenery, outline) = (Scenery(seed, object), object.exposed_points())
  for stone in scenery.stones {
    expect stone.line.all(corner => corner.distance_to(stone.middle) <= stone.radius + 0.001)
    expect outline.all(point => point.distance_to(stone.middle) > stone.radius)
  }

  for limb in scenery.branches.flat_map(grown => grown.limbs) {
    for i in 1..limb.line.size {
      between = limb.line[i - 1].toward(limb.line[i], 0.5)
      expect outline.all(point => point.distance_to(between) > limb.width / 2.0)
    }
  }
}
