// The clutter in a patch. It never knows which shore it's for, so both grounds are as hard to
// search.
import random { Rng }
import ./at_random
import ./cracks { Plate }
import ./point { Point, polar }
import ./target { Target, side }

// `sunk_toward` is the direction of the end that's in the mud.
pub data Stone {
  line: List<Point>,
  middle: Point,
  radius: F64,
  tint: F64,
  sunk_toward: F64,
  is_shard: Bool,
}

pub data Limb { line: List<Point>, width: F64 }
pub data Branch { limbs: List<Limb>, tint: F64 }
pub data Print { at: Point, heading: F64 }
pub data Stain { middle: Point, radius: F64, tint: F64 }

pub data Scenery {
  plates: List<Plate>,
  stains: List<Stain>,
  hairlines: List<List<Point>>,
  prints: List<Print>,
  stones: List<Stone>,
  branches: List<Branch>,
  grain_turn: F64,
}

// Each row is a count, and the least and greatest size.
const stone_sizes = [(320, 2.0, 6.0), (110, 7.0, 16.0), (50, 17.0, 38.0)]
const branch_sizes = [(60, 40.0, 95.0), (7, 140.0, 260.0)]

// Every patch gets the same amount of clutter. A piece that would lie on the object is put
// somewhere else, so it can't hide any of the outline.
pub fn Scenery.new(seed: Int, target: Target?) -> Scenery {
  claim result.stones.size == 480 and result.branches.size == 67
  claim result.stains.size == 16 and result.hairlines.size == 110
  claim if target is some(object) {
    result.stones.all(stone => stone.is_clear_of(object.exposed_points()))
      and result.branches.all(grown => grown.is_clear_of(object.exposed_points()))
  }

  var rng = random.new(seed)
  keep_clear = if target is some(object) { object.exposed_points() } else { [] }
  Scenery {
    plates: cracks.plates(edit rng),
    stains: List.filled_by(16, _ => stain(edit rng)),
    hairlines: List.filled_by(110, _ => hairline(edit rng)),
    prints: bird_tracks(edit rng),
    grain_turn: at_random.angle(edit rng),
    stones: stones(edit rng, keep_clear),
    branches: branches(edit rng, keep_clear),
  }
}

spec fn Stone.is_clear_of(self, points: [Point]) -> Bool {
  every point in points { not (point.distance_to(@middle) < @radius + 3.0) }
}

// A limb's joints are 10 apart, so this leaves room between them too.
spec fn Branch.is_clear_of(self, points: [Point]) -> Bool {
  every limb in @limbs {
    every joint in limb.line {
      every point in points { not (point.distance_to(joint) < 10.0 + limb.width / 2.0) }
    }
  }
}

fn anywhere(edit rng: Rng) -> Point { at_random.in_square(edit rng, F64(side)) }

fn stain(edit rng: Rng) -> Stain {
  Stain {
    middle: anywhere(edit rng),
    radius: at_random.between(edit rng, 70.0, 210.0),
    tint: rng.float(),
  }
}

fn hairline(edit rng: Rng) -> List<Point> {
  at_random.wander(
    edit rng,
    anywhere(edit rng),
    at_random.angle(edit rng),
    rng.between(3, 8),
    6.0,
    0.7,
  )
}

fn bird_tracks(edit rng: Rng) -> List<Print> {
  path = at_random.wander(edit rng, anywhere(edit rng), at_random.angle(edit rng), 11, 44.0, 0.3)
  List.filled_by(path.size - 1, i => {
    heading = (path[i + 1] - path[i]).angle()
    Print { at: path[i] + polar(heading + 1.57, if i % 2 == 0 { 8.0 } else { -8.0 }), heading }
  })
}

fn stones(edit rng: Rng, keep_clear: [Point]) -> List<Stone> {
  claim result.size == 480
  claim every stone in result { stone.is_clear_of(keep_clear) }

  var all = List<Stone>()
  for (count, least, most) in stone_sizes {
    for _ in 0..count {
      radius = at_random.between(edit rng, least, most)
      var middle = anywhere(edit rng)
      while keep_clear.any(point => point.distance_to(middle) < radius + 3.0) {
        middle = anywhere(edit rng)
      }

      line = at_random.lump(edit rng, middle, radius)
      all.push(Stone {
        line,
        middle,
        radius,
        tint: rng.float(),
        sunk_toward: at_random.angle(edit rng),
        is_shard: rng.chance(0.35),
      })
    }
  }

  all
}

fn branches(edit rng: Rng, keep_clear: [Point]) -> List<Branch> {
  claim result.size == 67
  claim every grown in result { grown.is_clear_of(keep_clear) }

  var all = List<Branch>()
  for row, (count, least, most) in branch_sizes {
    invariant all.size == branch_sizes[..row].sum(sizes => sizes.0)

    for done in 0..count {
      invariant all.size == branch_sizes[..row].sum(sizes => sizes.0) + done

      length = at_random.between(edit rng, least, most)
      var grown = branch(edit rng, length)
      while grown.touches(keep_clear) { grown = branch(edit rng, length) }
      all.push(grown)
    }
  }

  all
}

const limb_stride = 10.0

fn branch(edit rng: Rng, length: F64) -> Branch {
  (heading, steps, width) =
    (at_random.angle(edit rng), (length / limb_stride).to_int_clamped(3, 40), 2.6 + length / 28.0)

  // Some twigs curl, so that a curve isn't enough to give an object away.
  veer = if length < 100.0 { at_random.between(edit rng, 0.1, 0.7) } else { 0.2 }
  trunk = at_random.wander(edit rng, anywhere(edit rng), heading, steps, limb_stride, veer)
  var limbs: List<Limb> = []
  for _ in 0..rng.between(steps / 8, steps / 5 + 1) {
    fork = rng.between(1, steps - 1)
    away = (trunk[fork + 1] - trunk[fork]).angle() + if rng.chance(0.5) { 0.8 } else { -0.8 }
    line =
      at_random.wander(edit rng, trunk[fork], away, rng.between(1, steps / 3), limb_stride, 0.3)
    limbs.push(Limb { line, width: width * 0.6 })
  }

  limbs.push(Limb { line: trunk, width })
  Branch { limbs, tint: rng.float() }
}

fn Branch.touches(self, points: [Point]) -> Bool {
  @limbs.any(limb => {
    limb.line.any(
      joint => points.any(point => point.distance_to(joint) < limb_stride + limb.width / 2.0)
    )
  })
}
