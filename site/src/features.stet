// The feature that gives each thing away, such as a key's teeth or a teapot's spout.
import ./lines { circle }
import ./point { Point }
import ./things { Thing }

// Points of a thing's drawing, all of which the mud has to stay below. The first also decides which
// end of the thing sticks up. A feature needs others only if it's wide enough for the mud to reach.
pub type Feature = List<Point> where not it.is_empty()

// It's a little wider than the hole, since the mud's wavy edge can come in between its points.
const sound_hole_ring = circle(-16, 0, 6.5)

pub fn of(thing: Thing) -> Feature {
  match thing {
    :key => [at(36, 12)]  // teeth
    :padlock => [at(0, -38), at(-21, -6), at(-21, -20), at(21, -20), at(21, -6)]  // shackle
    :watch => [at(8, 14), at(-14, 3), at(-7, 8), at(0, 13), at(19, -2)]  // hands
    :spectacles => [at(0, 8)]  // bridge
    :horseshoe => [at(0, 36)]  // toe
    :scissors => [at(-34, 0), at(-35, -28), at(-35, 28)]  // rings
    :spanner => [at(40, 0)]  // jaws
    :duck => [at(30, -22)]  // eye and beak
    :fork => [at(38, 0), at(25, -11), at(25, 11)]  // tines
    :bottle => [at(38, 0)]  // neck
    :boot => [at(24, 30)]  // toe
    :teapot => [at(42, -12)]  // spout
    :anchor => [at(0, 40)]  // crown
    :sword => [at(-34, 0)]  // hilt
    :guitar => [at(4, 0)] + sound_hole_ring  // head, neck and sound hole
    :bicycle => [at(22, -14)]  // handlebars
    :car => [at(14, -8)]  // windscreen
  }
}

// The direction of the end that sticks up, in radians, before the drawing is turned.
pub fn raised_end(thing: Thing) -> F64 { of(thing)[0].angle() }

fn at(x: F64, y: F64) -> Point { Point { x, y } }
