// An object's place in its patch, and the rule for whether a mark is on it.
import random { Rng }
import ./burial { Bead, Specimen }
import ./point { Point }

// A patch is a square with sides of this length.
pub const side = 800

// An outline keeps this far inside the patch.
const margin = 30

// A mark may be this far outside the object's exposed part, which allows for a fingertip.
const slack = 24

pub type Coordinate = Int where 0 <= it <= side
pub data Spot { x: Coordinate, y: Coordinate }

pub fn Spot.point(self) -> Point { Point { x: F64(@x), y: F64(@y) } }

pub type Target { pub readonly specimen: Specimen, pub readonly at: Spot }
  // The patch's edge cuts off none of the outline.
  claim every bead in @specimen.outline {
    margin <= @at.x + bead.x <= side - margin and margin <= @at.y + bead.y <= side - margin
  }

// Puts a specimen anywhere that it fits.
pub fn place(edit rng: Rng, take specimen: Specimen) -> Target {
  claim result.specimen == specimen

  (first, second) = places_for_twins(edit rng, specimen)
  if rng.chance(0.5) { first } else { second }
}

// The same specimen twice, on opposite sides of the middle. So neither is nearer to where the eye
// starts, and having seen one doesn't say to look in the same place for the other.
pub fn places_for_twins(edit rng: Rng, specimen: Specimen) -> (Target, Target) {
  claim result.0.specimen == specimen and result.1.specimen == specimen
  claim result.0.at.x + result.1.at.x == side and result.0.at.y + result.1.at.y == side

  room = margin + reach(specimen.outline)
  (x, y) = (rng.between(room, side - room), rng.between(room, side - room))
  (
    Target { specimen, at: Spot { x, y } },
    Target { specimen, at: Spot { x: side - x, y: side - y } },
  )
}

fn reach(beads: [Bead]) -> Int {
  beads.map(bead => max(bead.x.abs(), bead.y.abs())).max() else 0
}

// The beads of the outline that show, as points of the patch.
pub fn Target.exposed_points(self) -> List<Point> {
  claim result.size == @specimen.exposed().size
  claim every i, bead in @specimen.exposed() {
    identical(result[i], Point { x: F64(@at.x + bead.x), y: F64(@at.y + bead.y) })
  }

  @specimen.exposed().map(bead => Spot { x: @at.x + bead.x, y: @at.y + bead.y }.point())
}

pub data Bounds { left: Int, top: Int, right: Int, bottom: Int }

// The smallest box round the part of the outline that shows.
pub fn Target.bounds(self) -> Bounds {
  beads = @specimen.exposed()
  (xs, ys) = (beads.map(bead => @at.x + bead.x), beads.map(bead => @at.y + bead.y))
  (some(left), some(top), some(right), some(bottom)) =
    (xs.min(), ys.min(), xs.max(), ys.max()) else panic("some of every object shows")
  Bounds { left, top, right, bottom }
}

pub fn Bounds.middle(self) -> Point {
  Point { x: F64(@left + @right), y: F64(@top + @bottom) } / 2.0
}

pub fn Bounds.radius(self) -> F64 { @middle().distance_to(Point { x: F64(@left), y: F64(@top) }) }

pub fn Target.is_hit_by(self, mark: Spot) -> Bool {
  // A mark on any of the outline that shows is a find, and so is one that's just beside it.
  claim every bead in @specimen.exposed() {
    if (@at.x + bead.x - mark.x).abs() <= 24 and (@at.y + bead.y - mark.y).abs() <= 24 { result }
  }

  // A mark that's well off to one side of all that shows isn't a find.
  claim if @specimen.exposed().all(bead => mark.x < @at.x + bead.x - 24) { not result }
  claim if @specimen.exposed().all(bead => mark.x > @at.x + bead.x + 24) { not result }
  claim if @specimen.exposed().all(bead => mark.y < @at.y + bead.y - 24) { not result }
  claim if @specimen.exposed().all(bead => mark.y > @at.y + bead.y + 24) { not result }

  // Nor is one on bare mud between its ends. A find is always beside something that shows.
  claim if result {
    any bead in @specimen.outline + @specimen.exposed_inside() {
      bead.height >= @specimen.mud_level
        and (@at.x + bead.x - mark.x).abs() <= 24
        and (@at.y + bead.y - mark.y).abs() <= 24
    }
  }

  box = @bounds()
  box.left - slack <= mark.x <= box.right + slack
    and box.top - slack <= mark.y <= box.bottom + slack
    and (@is_beside(@specimen.exposed(), mark) or @is_beside(@specimen.exposed_inside(), mark))
}

fn Target.is_beside(self, beads: [Bead], mark: Spot) -> Bool {
  beads.any(bead => max((@at.x + bead.x - mark.x).abs(), (@at.y + bead.y - mark.y).abs()) <= slack)
}
