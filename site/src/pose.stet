// How a thing lies in the mud. Distances are in a patch's units, from the middle of the thing.
import random { Rng }
import ./features
import ./point { Point, polar }
import ./things { Thing }

// The mud line is traced this far to each side, which is past the ends of the largest thing.
const mud_line_reach = 220

// The angles are in degrees. `turn` is how far the drawing is rotated, `rise` points to the end
// that sticks up, and `ripple` shifts the waves in the mud's edge.
pub data Pose { thing: Thing, size: Int, turn: Int, rise: Int, ripple: Int }

// The thing lies any way round, but it's roughly the end with its feature that sticks up.
pub fn choose(edit rng: Rng, thing: Thing) -> Pose {
  claim result.thing == thing

  turn = rng.below(360)
  to_feature = features.raised_end(thing).to_degrees().to_int_clamped(-180, 180)
  Pose {
    thing,
    size: thing.size * rng.between(90, 115) / 100,
    turn,
    rise: turn + to_feature + rng.between(-55, 55),
    ripple: rng.below(360),
  }
}

pub fn Pose.scale(self) -> F64 { F64(@size) / 100.0 }

// Where a point of the thing's drawing ends up.
pub fn Pose.place(self, point: Point) -> Point { point.turned(F64(@turn).to_radians()) * @scale() }

pub fn Pose.uphill(self) -> Point { polar(F64(@rise).to_radians(), 1.0) }
fn Pose.sideways(self) -> Point { polar(F64(@rise + 90).to_radians(), 1.0) }

fn Pose.wave(self, along: F64) -> F64 {
  phase = F64(@ripple).to_radians()
  4.0 * (along / 11.0 + phase).sin() + 1.5 * (along / 4.3 + 3.0 * phase).sin()
}

// The mud covers each point whose height is below its level.
pub fn Pose.height(self, point: Point) -> F64 {
  point.dot(@uphill()) + @wave(point.dot(@sideways()))
}

// The points whose height is `level`, which is where the painter has the mud begin.
pub fn Pose.mud_line(self, level: F64) -> List<Point> {
  List.filled_by(mud_line_reach + 1, step => {
    along = F64(2 * step - mud_line_reach)
    @sideways() * along + @uphill() * (level - @wave(along))
  })
}
