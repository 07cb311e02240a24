// What lies in every patch of a survey. It all follows from a seed.
import random { Rng }
import ./burial
import ./route { Ground, Half, Length, Shore }
import ./target { Target }
import ./things { Thing }

// A patch has room for one target, or none. `seed` decides its stones, cracks and branches.
pub data Patch { shore: Shore, seed: Int, target: Target? = none }

pub fn Patch.thing(self) -> Thing? { @target?.specimen.pose.thing }

// The positions of two patches that hold the same test object, one in each kind of ground.
pub data Twins { rich: Size, sparse: Size }

spec fn holds_in(patches: [Patch], position: Int, ground: Ground) -> Bool {
  position < patches.size
    and patches[position].shore.ground == ground
    and patches[position].target is not none
}

pub type Plan { pub readonly patches: List<Patch>, pub readonly twins: List<Twins> }
  // Twins are in opposite kinds of ground, and are the same in size, pose and burial.
  claim every pair in @twins {
    holds_in(@patches, pair.rich, :rich)
      and holds_in(@patches, pair.sparse, :sparse)
      and @patches[pair.rich].target?.specimen == @patches[pair.sparse].target?.specimen
  }
  // They lie on opposite sides of their patches' middles, so neither is nearer to the edge.
  claim every pair in @twins {
    @patches[pair.rich].target is some(one)
      and @patches[pair.sparse].target is some(other)
      and one.at.x + other.at.x == 800
      and one.at.y + other.at.y == 800
  }
  // No object is in two pairs.
  claim every later in 0..@twins.size {
    every earlier in 0..later {
      @twins[earlier].rich != @twins[later].rich and @twins[earlier].sparse != @twins[later].sparse
    }
  }

pub fn Plan.new(seed: Int, length: Length) -> Plan {
  claim result.patches.size == length.patch_count() and result.twins.size == 2 * length.tests

  var rng = random.new(seed)
  var plan = Plan { patches: empty_patches(edit rng, length), twins: [] }
  var kinds = things.common()
  rng.shuffle(edit kinds)

  // The first half's pairs are met in rich ground first, and the second half's in sparse ground,
  // since it may be easier to see a shape for the second time.
  plan.stock(edit rng, length, :first, kinds)
  plan.stock(edit rng, length, :second, kinds.reversed())
  plan.add(edit rng, :reach, :car)
  plan
}

fn empty_patches(edit rng: Rng, length: Length) -> List<Patch> {
  claim result.size == length.patch_count()

  var patches = List<Patch>()
  for shore in Shore.all {
    for _ in 0..length.patches_on(shore) { patches.push(Patch { shore, seed: rng.below(1 << 30) }) }
  }

  patches
}

// The first few kinds become twins, and the next few are the strays that make a shore rich.
fn Plan.stock(edit self, edit rng: Rng, length: Length, half: Half, kinds: [Thing]) {
  claim @patches.size == old @patches.size and @twins.size == old @twins.size + length.tests

  for i in 0..length.tests { @add_twins(edit rng, half, kinds[i]) }
  for i in 0..length.strays { @add(edit rng, half.rich, kinds[length.tests + i]) }
}

fn Plan.add_twins(edit self, edit rng: Rng, half: Half, thing: Thing) {
  pair = Twins {
    rich: @free_patch(edit rng, half.rich, is_late: true),
    sparse: @free_patch(edit rng, half.sparse, is_late: true),
  }

  (first, second) = target.places_for_twins(edit rng, burial.bury(edit rng, thing))
  @patches[pair.rich].target = first
  @patches[pair.sparse].target = second
  @twins.push(pair)
}

fn Plan.add(edit self, edit rng: Rng, shore: Shore, thing: Thing) {
  position = @free_patch(edit rng, shore, is_late: shore.ground == :sparse)
  @patches[position].target = target.place(edit rng, burial.bury(edit rng, thing))
}

// Picks an empty patch. A late one is past the shore's first fifth, by when the eye has had time to
// learn what kind of ground this is.
fn Plan.free_patch(self, edit rng: Rng, shore: Shore, is_late: Bool) -> Size {
  claim result < @patches.size
    and @patches[result].shore == shore
    and @patches[result].target is none

  on_shore = @positions_on(shore)
  skipped = if is_late { on_shore.size / 5 } else { 0 }
  free = on_shore[skipped..].filter(position => @patches[position].target is none)
  free[rng.below(free.size)]
}

fn Plan.positions_on(self, shore: Shore) -> List<Size> {
  var positions = List<Size>()
  for position, patch in @patches {
    if patch.shore == shore { positions.push(position) }
  }

  positions
}
