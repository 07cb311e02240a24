// The rule that enough of an object shows to recognize it. Its outline is measured at evenly
// spaced beads, so a count of beads stands for a length.
import random { Rng }
import ./drawings
import ./features { Feature }
import ./lines
import ./point { Point }
import ./pose { Pose }
import ./things { Thing }

const beads_per_percent = 4
const bead_count = 100 * beads_per_percent
pub const least_exposed = 60
const most_exposed = 80

// The beads can be this many points out, so a burial keeps that far inside the limits.
const allowance = 2

// Finding an outline is slow, so each thing's beads are placed when the page is built.
const bead_points: List<List<Point>> = Thing.all.map(place_beads)

// Even on the largest car these are under 21 apart, so a mark on it is never far from one.
const inner_points: List<List<Point>> = Thing.all.map(thing => drawings.of(thing).inside(6))

// The points are sent with the page, so they're rounded to keep it small.
fn place_beads(thing: Thing) -> List<Point> {
  lines.spread(drawings.of(thing).outline(), bead_count).map(point => {
    Point { x: (point.x * 10.0).round() / 10.0, y: (point.y * 10.0).round() / 10.0 }
  })
}

// The percentage of an outline that the mud may take.
pub type Burial = Int where 0 <= it <= 100 - least_exposed

pub type Offset = Int where -200 <= it <= 200
pub data Bead { x: Offset, y: Offset, height: Int }

// An object with the mud over it. Two equal specimens are the same thing at the same size, lying
// the same way, with the same part buried.
pub type Specimen {
  pub readonly pose: Pose,
  pub readonly outline: List<Bead>,
  pub readonly lowest_of_feature: Bead,
  pub readonly mud_level: Int,
}
  // At least 60% of the outline is out of the mud, and so is the feature that gives it away.
  claim @outline.size == 400 and @outline.count(bead => bead.height >= @mud_level) >= 240
  claim @lowest_of_feature.height >= @mud_level

// Raises the mud over `burial` percent of the outline, but stops short at the feature.
pub fn Specimen.new(pose: Pose, burial: Burial) -> Specimen {
  claim result.pose == pose
  claim result.percent_exposed() >= 100 - burial

  // What's measured is this thing's own outline, and its own feature.
  claim every i, bead in result.outline { bead == bead_at(pose, bead_points[Int(pose.thing)][i]) }
  claim result.lowest_of_feature == lowest_bead(pose, features.of(pose.thing))

  // The mud is as high as it may be, so an object isn't simply left lying on top.
  claim result.mud_level == result.lowest_of_feature.height
    or result.outline.count(bead => bead.height <= result.mud_level) > 4 * burial

  points = bead_points[Int(pose.thing)]
  outline = List.filled_by(bead_count, i => bead_at(pose, points[i]))
  lowest_of_feature = lowest_bead(pose, features.of(pose.thing))
  lowest_first = outline.sorted_by(bead => bead.height)
  mud_level = min(lowest_first[burial * beads_per_percent].height, lowest_of_feature.height)
  Specimen { pose, outline, lowest_of_feature, mud_level }
}

fn lowest_bead(pose: Pose, points: Feature) -> Bead {
  claim every point in points { result.height <= bead_at(pose, point).height }

  beads = points.map(point => bead_at(pose, point))
  var lowest = beads[0]
  for bead in beads {
    if bead.height < lowest.height { lowest = bead }
  }

  lowest
}

// A thing in a random pose, with 28% to 38% of its outline meant for the mud. Now and then the mud
// can't take enough of it, and it's posed again.
pub fn bury(edit rng: Rng, thing: Thing) -> Specimen {
  claim result.pose.thing == thing
  claim 62 <= result.percent_exposed() <= 78

  loop {
    lying = pose.choose(edit rng, thing)
    specimen = Specimen(lying, rng.between(28, 100 - least_exposed - allowance))
    if specimen.percent_exposed() <= most_exposed - allowance { return specimen }
  }
}

// The height is rounded down, so a bead that counts as exposed really is.
fn bead_at(pose: Pose, drawing_point: Point) -> Bead {
  point = pose.place(drawing_point)
  Bead {
    x: whole(point.x.round()),
    y: whole(point.y.round()),
    height: whole(pose.height(point).floor()),
  }
}

fn whole(number: F64) -> Int { number.to_int() else panic("a drawing isn't finite") }

pub fn Specimen.exposed(self) -> List<Bead> {
  // The rules for marks and for clutter rely on this being all that shows, and nothing else.
  claim every bead in @outline { result.has(bead) == (bead.height >= @mud_level) }
  claim every bead in result { @outline.has(bead) }

  @outline.filter(bead => bead.height >= @mud_level)
}

// Beads that are scattered over the part that shows, inside its outline.
pub fn Specimen.exposed_inside(self) -> List<Bead> {
  claim every bead in result { bead.height >= @mud_level }

  inner_points[Int(@pose.thing)]
    .map(point => bead_at(@pose, point))
    .filter(bead => bead.height >= @mud_level)
}

// To the nearest whole number.
pub fn Specimen.percent_exposed(self) -> Int {
  claim 60 <= result <= 100 and (4 * result - @exposed().size).abs() <= 2

  (@outline.count(bead => bead.height >= @mud_level) + beads_per_percent / 2) / beads_per_percent
}
