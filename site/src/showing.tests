// How much of each object shows, as it's measured by tracing round it.
import random
import ./burial { Specimen }
import ./helpers/surveys { object_at }
import ./lines { path }
import ./plan { Plan }
import ./point { Point, polar }
import ./pose { Pose }
import ./practice
import ./route { Length }
import ./target { Spot }
import ./things { Thing }
import ./tracing { Step, percent_showing, shows, trace_round }

fn specimen_in(seed: Int, position: Size, length: Length = :short) -> Specimen {
  object_at(Plan(seed, length), position).specimen
}

fn expect_measured(specimen: Specimen, traced: F64) {
  expect (F64(specimen.percent_exposed()) - traced).abs() <= 3.0
}

fn expect_fair(specimen: Specimen, outline: [Step]) {
  traced = percent_showing(specimen, outline)
  expect 60.0 <= traced <= 80.0
  expect_measured(specimen, traced)
}

// Tracing is slow, so these two trace each thing once, and draw their own cases.
test "however a thing is buried, 60% to 80% of its outline shows, and that's what is reported" {
  set_time_limit(2m)
  thing = each(Thing.all)
  outline = trace_round(thing)
  var rng = random.new(Int(thing))
  for _ in 0..500 { expect_fair(burial.bury(edit rng, thing), outline) }
}

test "that goes for everything in a survey or a practice patch" {
  set_time_limit(2m)
  outlines = Thing.all.map(trace_round)
  for seed in 0..20 {
    for patch in Length.all.flat_map(length => Plan(seed, length).patches)
        + [practice.patch(seed)] {
      specimen = patch.target?.specimen else continue
      expect_fair(specimen, outlines[Int(specimen.pose.thing)])
    }
  }
}

test "enough of a key shows, with its teeth" {
  key = specimen_in(40, 1)
  expect key.pose == Pose { thing: :key, size: 78, turn: 266, rise: 314, ripple: 18 }
  expect_fair(key, trace_round(:key))
  expect path("M 22 4 L 22 23 L 31 23 L 38 23 L 46 23 L 46 4").all(point => shows(key, point))
}

test "enough of some spectacles shows, and the same part of their twin" {
  spectacles = specimen_in(24, 61)
  expect spectacles.pose == Pose { thing: :spectacles, size: 86, turn: 222, rise: 316, ripple: 218 }
  expect_fair(spectacles, trace_round(:spectacles))
  twin = Plan(24, :short).twins.first_where(pair => pair.sparse == 61) else panic("there's no twin")
  expect twin.rich >= 86 and specimen_in(24, twin.rich) == spectacles
}

test "enough of a teapot shows, with its spout" {
  teapot = specimen_in(89, 11)
  expect teapot.pose == Pose { thing: :teapot, size: 89, turn: 107, rise: 64, ripple: 317 }
  expect_fair(teapot, trace_round(:teapot))
  expect path("M 30 2 Q 34 4 36 -8 Q 38 -20 52 -20 Q 45 -14 45 -4 Q 43 18 28 22")
    .all(point => shows(teapot, point))
}

test "enough of a bottle shows" {
  bottle = specimen_in(137, 5)
  expect bottle.pose == Pose { thing: :bottle, size: 107, turn: 21, rise: 70, ripple: 226 }
  expect 60 <= bottle.percent_exposed() <= 80
  expect_measured(bottle, percent_showing(bottle, trace_round(:bottle)))
}

const sound_hole = Point { x: -16.0 }
const rim_of_hole = List.filled_by(360, i => sound_hole + polar(F64(i).to_radians(), 6.0))

test "a guitar that looked like a spade shows its whole sound hole" {
  guitar = specimen_in(9, 238, length: :full)
  expect guitar.pose == Pose { thing: :guitar, size: 142, turn: 266, rise: 308, ripple: 165 }
  expect_fair(guitar, trace_round(:guitar))
  expect rim_of_hole.all(point => shows(guitar, point))
}

test "twin guitars both show the whole hole, and are the same in size, angle and burial" {
  guitar = specimen_in(3, 182, length: :full)
  expect guitar.pose == Pose { thing: :guitar, size: 134, turn: 101, rise: 57, ripple: 309 }
  expect specimen_in(3, 222, length: :full) == guitar
  expect_fair(guitar, trace_round(:guitar))
  expect rim_of_hole.all(point => shows(guitar, point))
}

test "a mark anywhere on a guitar's sound hole is a find" {
  guitar = object_at(Plan(6, :short), 3)
  lying = guitar.specimen.pose
  expect lying == Pose { thing: :guitar, size: 146, turn: 160, rise: 128, ripple: 3 }
  for point in rim_of_hole + [sound_hole] {
    expect shows(guitar.specimen, point)
    at = guitar.at.point() + lying.place(point)
    expect guitar.is_hit_by(Spot { x: at.x.to_int_clamped(0, 800), y: at.y.to_int_clamped(0, 800) })
  }
}

test "a guitar whose hole is only just clear of the mud is left as it lies" {
  guitar = specimen_in(6, 26, length: :full)
  expect guitar.pose == Pose { thing: :guitar, size: 124, turn: 51, rise: 35, ripple: 55 }
  expect guitar.mud_level == -25 and rim_of_hole.all(point => shows(guitar, point))
}

// The feature that gives each thing away, by a line round it or along it. It's written here from
// the pictures, so that a telltale can't be moved unnoticed, and a new thing needs a row.
pub table feature_of(thing: Thing) -> Str {
  :key        => "M 22 4 L 22 23 L 46 23 L 46 4"  // teeth
  :padlock    => "M -21 -6 L -21 -20 Q -21 -42 0 -42 Q 21 -42 21 -20 L 21 -6"  // shackle
  :watch      => "M -14 3 L 0 13 L 19 -2"  // hands
  :spectacles => "M -8 10 Q 0 1 8 10"  // bridge
  :horseshoe  => "M -19 31 L -26 31 Q -16 47 0 47 Q 16 47 26 31 L 19 31 L 0 28 Z"  // toe
  :scissors   => "M -35 -28 L -46 -17 L -46 17 L -35 28"  // rings
  :spanner    => "M 37 -18 L 51 -8 L 30 0 L 51 8 L 37 18"  // jaws
  :duck       => "M 22 -27 L 34 -28 L 52 -25 L 32 -13"  // eye and beak
  :fork       => "M 25 -11 L 49 -11 L 49 11 L 25 11"  // tines
  :bottle     => "M 22 -6 L 50 -7 L 50 7 L 22 6"  // neck
  :boot       => "M 14 17 L 32 19 Q 46 22 46 38 L 14 38"  // toe
  :teapot     => "M 30 2 Q 34 4 36 -8 Q 38 -20 52 -20 Q 45 -14 45 -4 Q 43 18 28 22"  // spout
  :anchor     => "M -22 35 Q -13 42 0 43 Q 13 42 22 35 L 0 25 Z"  // crown
  :sword      => "M -22 -15 L -47 0 L -22 15"  // hilt
  :guitar     => "M -22 0 L 51 0"  // sound hole, neck and head
  :bicycle    => "M 22 -14 L 19 -25 L 10 -27"  // handlebars
  :car        => "M 8 -17 L 21 -6 L 40 -3"  // windscreen and bonnet
}

test "the feature that gives a thing away shows from end to end" {
  thing = each(Thing.all)
  points = lines.spread([path(feature_of(thing))], 20)
  var rng = random.new(Int(thing))
  for _ in 0..2000 {
    specimen = burial.bury(edit rng, thing)
    expect points.all(point => shows(specimen, point))
  }
}

test "every guitar shows its head, neck and whole sound hole, and 60% to 80% of its outline" {
  set_time_limit(2m)
  head_and_neck = path("M -16 -3 L 38 -3 L 38 -4 L 51 -5.5 L 51 5.5 L 38 4 L 38 3 L -16 3 Z")
  (feature, outline) = (lines.spread([head_and_neck], 150) + rim_of_hole, trace_round(:guitar))
  var rng = random.new(1)
  for _ in 0..2000 {
    guitar = burial.bury(edit rng, :guitar)
    expect feature.all(point => shows(guitar, point))
    expect_fair(guitar, outline)
  }
}
