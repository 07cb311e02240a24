// The rule that enough of an object shows to recognize it. Its outline is measured at a hundred
// evenly spaced beads, so a count of beads is a percentage.
import random { Rng }
import ./figures
import ./lines
import ./point { Point }
import ./pose { Pose }
import ./things { Thing }

const bead_count = 100
pub const least_exposed = 60

// The percentage of an outline that the mud may take.
pub type Burial = Int where 0 <= it <= bead_count - least_exposed

pub type Offset = Int where -200 <= it <= 200
pub data Bead { x: Offset, y: Offset, height: Int }

// An object with the mud over it. Two equal specimens are the same thing at the same size, lying
// the same way, with the same part buried.
pub type Specimen {
  pub readonly pose: Pose,
  pub readonly outline: List<Bead>,
  pub readonly telltale: Bead,
  pub readonly mud_level: Int,
}
  // At least 60% of the outline is out of the mud, and so is the feature that gives it away.
  claim @outline.size == 100 and @outline.count(bead => bead.height >= @mud_level) >= 60
  claim @telltale.height >= @mud_level

// Raises the mud over `burial` percent of the outline, but stops short at the telltale.
pub fn Specimen.new(pose: Pose, burial: Burial) -> Specimen {
  claim result.pose == pose
  claim result.percent_exposed() >= 100 - burial

  // The mud is as high as it may be, so an object isn't simply left lying on top.
  claim result.mud_level == result.telltale.height
    or result.outline.count(bead => bead.height <= result.mud_level) > burial

  figure = figures.of(pose.thing)
  outline = lines.spread(figure.outline(), bead_count).map(point => bead_at(pose, point))
  telltale = bead_at(pose, figure.telltale)
  lowest_first = outline.sorted_by(bead => bead.height)
  Specimen { pose, outline, telltale, mud_level: min(lowest_first[burial].height, telltale.height) }
}

// A thing in a random pose, with 28% to 40% of its outline meant for the mud.
pub fn bury(edit rng: Rng, thing: Thing) -> Specimen {
  claim result.pose.thing == thing

  Specimen(pose.choose(edit rng, thing), rng.between(28, 40))
}

// The height is rounded down, so a bead that counts as exposed really is.
fn bead_at(pose: Pose, figure_point: Point) -> Bead {
  point = pose.place(figure_point)
  Bead {
    x: whole(point.x.round()),
    y: whole(point.y.round()),
    height: whole(pose.height(point).floor()),
  }
}

fn whole(number: F64) -> Int { number.to_int() else panic("a figure isn't finite") }

pub fn Specimen.exposed(self) -> List<Bead> { @outline.filter(bead => bead.height >= @mud_level) }
pub fn Specimen.percent_exposed(self) -> Int { @outline.count(bead => bead.height >= @mud_level) }
