import random
import ./burial
import ./drawings
import ./helpers/tracing { clearance, in_drawing, shows, trace_round }
import ./lines
import ./pose { Pose }
import ./things { Thing }

// An upright bottle, 30 wide, with its mouth at a height of 150 and its bottom end in the mud.
fn bottle() -> Target {
  upright = Pose { thing: :bottle, size: 100, turn: 270, rise: 270, ripple: 0 }
  Target { specimen: Specimen(upright, 40), at: Spot { x: 300, y: 200 } }
}

test "a mark counts up to 24 away from what shows, and no farther" {
  expect bottle().is_hit_by(Spot { x: 300, y: 180 })
  expect bottle().is_hit_by(Spot { x: 339, y: 200 })
    and not bottle().is_hit_by(Spot { x: 340, y: 200 })
  expect bottle().is_hit_by(Spot { x: 300, y: 126 })
    and not bottle().is_hit_by(Spot { x: 300, y: 125 })
}

test "a mark on the buried end doesn't count" {
  expect not bottle().is_hit_by(Spot { x: 300, y: 249 })
}

test "anything can be placed, and is found by its middle" (seed: u32, thing: Thing) {
  var rng = random.new(seed)
  target = place(edit rng, burial.bury(edit rng, thing))
  box = target.bounds()
  expect target.is_hit_by(Spot { x: (box.left + box.right) / 2, y: (box.top + box.bottom) / 2 })
}

// A sword that lies across the patch, with its hilt at the top left and none of it buried.
fn sword() -> Target {
  slanting = Pose { thing: :sword, size: 150, turn: 45, rise: 225, ripple: 0 }
  Target { specimen: Specimen(slanting, 0), at: Spot { x: 400, y: 400 } }
}

test "the bare mud in the corners of the box round an object isn't a find" {
  expect sword().is_hit_by(Spot { x: 400, y: 400 }) and sword().is_hit_by(Spot { x: 425, y: 375 })
  expect not sword().is_hit_by(Spot { x: 450, y: 350 })
  expect not sword().is_hit_by(Spot { x: 350, y: 450 })
}

// The slack is 24 each way, which is 34 across a corner, and a bead is rounded by up to 1 more.
test "a mark anywhere on what shows is a find, and one that's 35 from all of it isn't" {
  set_time_limit(2m)
  thing = each(Thing.all)
  (parts, outline) = (drawings.of(thing).parts, trace_round(thing))
  var rng = random.new(Int(thing)), on_it = 0, off_it = 0
  for _ in 0..12 {
    target = place(edit rng, burial.bury(edit rng, thing))
    (specimen, box) = (target.specimen, target.bounds())
    edge = outline.map(step => step.middle).filter(point => shows(specimen, point))
    mud_edge = lines.spread([specimen.pose.mud_line(F64(specimen.mud_level))], 1000)
      .map(point => in_drawing(specimen.pose, point))
      .filter(point => clearance(parts, point) <= 0.0)
    border = edge + mud_edge
    for _ in 0..150 {
      mark = Spot {
        x: rng.between(box.left - 30, box.right + 30),
        y: rng.between(box.top - 30, box.bottom + 30),
      }

      point = in_drawing(specimen.pose, mark.point() - target.at.point())
      if clearance(parts, point) <= 0.0 and shows(specimen, point) {
        expect target.is_hit_by(mark)
        on_it += 1
      } else if border.all(other => other.distance_to(point) * specimen.pose.scale() > 35.0) {
        expect not target.is_hit_by(mark)
        off_it += 1
      }
    }
  }

  expect on_it >= 20 and off_it >= 20
}
