// How much of each object's outline shows, as it's measured by tracing round it, and that its
// feature does.
import random
import ./burial { Specimen }
import ./helpers/feature_lines { feature_of }
import ./helpers/surveys { object_at }
import ./helpers/tracing { Step, percent_showing, shows, trace_round }
import ./lines { path }
import ./plan { Plan }
import ./point { Point, polar }
import ./pose { Pose }
import ./practice
import ./route { Length }
import ./target { Spot }
import ./things { Thing }

fn specimen_in(seed: Int, position: Size, length: Length = :short) -> Specimen {
  object_at(Plan(seed, length), position).specimen
}

fn expect_measured(specimen: Specimen, traced: F64) {
  expect (F64(specimen.percent_exposed()) - traced).abs() <= 3.0
}

fn expect_fair(specimen: Specimen, outline: [Step]) {
  traced = percent_showing(specimen, outline)
  expect 60.0 <= traced <= 80.0
  expect_measured(specimen, traced)
}

// Tracing is slow, so these two trace each thing once, and draw their own cases.
test "however a thing is buried, 60% to 80% of its outline shows, and that's what is reported" {
  set_time_limit(2m)
  thing = each(Thing.all)
  outline = trace_round(thing)
  var rng = random.new(Int(thing))
  for _ in 0..500 { expect_fair(burial.bury(edit rng, thing), outline) }
}

test "every object in a survey or a practice patch shows 60% to 80% of its outline, as reported" {
  set_time_limit(2m)
  outlines = Thing.all.map(trace_round)
  for seed in 0..20 {
    for patch in Length.all.flat_map(length => Plan(seed, length).patches)
        + [practice.patch(seed)] {
      specimen = patch.target?.specimen else continue
      expect_fair(specimen, outlines[Int(specimen.pose.thing)])
    }
  }
}

test "enough of a key shows, with its teeth" {
  key = specimen_in(40, 1)
  expect key.pose == Pose { thing: :key, size: 78, turn: 266, rise: 314, ripple: 18 }
  expect_fair(key, trace_round(:key))
  expect path("M 22 4 L 22 23 L 31 23 L 38 23 L 46 23 L 46 4").all(point => shows(key, point))
}

test "enough of some spectacles shows, and the same part of their twin" {
  spectacles = specimen_in(24, 61)
  expect spectacles.pose == Pose { thing: :spectacles, size: 86, turn: 222, rise: 316, ripple: 218 }
  expect_fair(spectacles, trace_round(:spectacles))
  twin = Plan(24, :short).twins.first_where(pair => pair.sparse == 61) else panic("there's no twin")
  expect twin.rich >= 86 and specimen_in(24, twin.rich) == spectacles
}

test "enough of a teapot shows, with its spout" {
  teapot = specimen_in(89, 11)
  expect teapot.pose == Pose { thing: :teapot, size: 89, turn: 107, rise: 64, ripple: 317 }
  expect_fair(teapot, trace_round(:teapot))
  expect path("M 30 2 Q 34 4 36 -8 Q 38 -20 52 -20 Q 45 -14 45 -4 Q 43 18 28 22")
    .all(point => shows(teapot, point))
}

test "enough of a bottle shows" {
  bottle = specimen_in(137, 5)
  expect bottle.pose == Pose { thing: :bottle, size: 107, turn: 21, rise: 70, ripple: 226 }
  expect 60 <= bottle.percent_exposed() <= 80
  expect_measured(bottle, percent_showing(bottle, trace_round(:bottle)))
}

const sound_hole = Point { x: -16.0 }
const rim_of_hole = List.filled_by(360, i => sound_hole + polar(F64(i).to_radians(), 6.0))

test "a guitar that's sunk at a slant shows its whole sound hole" {
  guitar = specimen_in(9, 238, length: :full)
  expect guitar.pose == Pose { thing: :guitar, size: 142, turn: 266, rise: 308, ripple: 165 }
  expect_fair(guitar, trace_round(:guitar))
  expect rim_of_hole.all(point => shows(guitar, point))
}

test "twin guitars both show the whole hole, and are the same in size, angle and burial" {
  guitar = specimen_in(3, 182, length: :full)
  expect guitar.pose == Pose { thing: :guitar, size: 134, turn: 101, rise: 57, ripple: 309 }
  expect specimen_in(3, 222, length: :full) == guitar
  expect_fair(guitar, trace_round(:guitar))
  expect rim_of_hole.all(point => shows(guitar, point))
}

test "a mark anywhere on a guitar's sound hole is a find" {
  guitar = object_at(Plan(6, :short), 3)
  lying = guitar.specimen.pose
  expect lying == Pose { thing: :guitar, size: 146, turn: 160, rise: 128, ripple: 3 }
  for point in rim_of_hole + [sound_hole] {
    expect shows(guitar.specimen, point)
    at = guitar.at.point() + lying.place(point)
    expect guitar.is_hit_by(Spot { x: at.x.to_int_clamped(0, 800), y: at.y.to_int_clamped(0, 800) })
  }
}

test "a guitar's sound hole may be only just clear of the mud" {
  guitar = specimen_in(6, 26, length: :full)
  expect guitar.pose == Pose { thing: :guitar, size: 124, turn: 51, rise: 35, ripple: 55 }
  expect guitar.mud_level == -25 and rim_of_hole.all(point => shows(guitar, point))
}

test "the feature that gives a thing away shows from end to end" {
  thing = each(Thing.all)
  points = lines.spread([path(feature_of(thing))], 20)
  var rng = random.new(Int(thing))
  for _ in 0..2000 {
    specimen = burial.bury(edit rng, thing)
    expect points.all(point => shows(specimen, point))
  }
}

test "every guitar shows its head, neck and whole sound hole, and 60% to 80% of its outline" {
  set_time_limit(2m)
  head_and_neck = path("M -16 -3 L 38 -3 L 38 -4 L 51 -5.5 L 51 5.5 L 38 4 L 38 3 L -16 3 Z")
  (feature, outline) = (lines.spread([head_and_neck], 150) + rim_of_hole, trace_round(:guitar))
  var rng = random.new(1)
  for _ in 0..2000 {
    guitar = burial.bury(edit rng, :guitar)
    expect feature.all(point => shows(guitar, point))
    expect_fair(guitar, outline)
  }
}
