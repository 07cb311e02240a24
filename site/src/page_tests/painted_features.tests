// That the feature which gives a thing away is in its pictures, and not just above the mud's level.
import test_tabs
import ../burial { Specimen }
import ../helpers/pictures { Picture, look_at, median }
import ../helpers/surveys { position_of }
import ../helpers/tracing { shows }
import ../lines { circle, path }
import ../plan { Plan }
import ../point { Point }
import ../target { Target }
import ../things { Thing }

with test_tabs

// The mud's edge is a dark, wet line, which reaches 1.5 above its level.
fn is_dry(specimen: Specimen, point: Point) -> Bool {
  specimen.pose.height(specimen.pose.place(point)) >= F64(specimen.mud_level + 2)
}

// The hole's radius is 6. It's dark out to 5 and the body is light from 7, so it has to be round.
fn Picture.expect_dark_round_hole(self, guitar: Target) {
  expect guitar.specimen.pose.thing == :guitar
  hole = @shades_of(guitar, lines.spread([circle(-16, 0, 5), circle(-16, 0, 1.5)], 20))
  body = lines.spread([circle(-16, 0, 7.3)], 16).filter(point => is_dry(guitar.specimen, point))
  expect body.size >= 10 and hole.all(shade => shade < 65.0)
  for shade in @shades_of(guitar, body) { expect shade - median(hole) >= 35.0 }
}

test "a guitar's sound hole is plainly darker than the body round it" {
  set_time_limit(2m)
  look_at(6, :full, 26, (picture, guitar) => picture.expect_dark_round_hole(guitar))
}

test "however a guitar lies, its hole is dark and round, and the rest of it stays muddy" {
  set_time_limit(5m)
  seed = each(1, 2, 3, 4, 9)
  look_at(seed, :full, position_of(Plan(seed, :full), :guitar), (picture, guitar) => {
    picture.expect_dark_round_hole(guitar)

    // Clean, the neck would have a shade under 60, and the wood's red would be 120 above its blue.
    expect picture.shade_along(guitar, "M 5 0 L 36 0") >= 75.0
    for color in picture.colors_of(guitar, path("M -9 -8 L -9 8 L 47 0")) {
      expect color.r - color.b <= 100
    }
  })
}

// The usual shade along a line of the object's drawing, all of which has to be out of the mud.
fn Picture.shade_along(self, object: Target, line: Str) -> F64 {
  points = lines.spread([path(line)], 9)
  expect points.all(point => shows(object.specimen, point))
  median(@shades_of(object, points))
}

// Two lines of a drawing that lie side by side, on a dark marking and on what it's seen against.
data Contrast { dark: Text, light: Text }

// How each feature that's drawn inside the outline is told from what's round it. It's written here
// from the pictures, and a new thing needs an arm.
fn contrasts_of(thing: Thing) -> List<Contrast> {
  match thing {
    :watch => [
      Contrast { dark: "M -14 3 L 0 13", light: "M -17 8 L -3 18" },
      Contrast { dark: "M 0 13 L 19 -2", light: "M 4 18 L 22 3" },
    ]
    :duck => [
      Contrast {
        dark: "M 21 -28 L 23 -28 L 22 -26 Z",
        light: "M 17 -32 L 17 -22 L 27 -22 L 27 -32",
      },
    ]
    :guitar => [Contrast { dark: "M -16 -4 L -16 4", light: "M -12 -9 L -4 -7" }]
    :car => [Contrast { dark: "M 22 1 L 38 1", light: "M 3 -12 L 10 -8" }]
    :key | :padlock | :spectacles | :horseshoe | :scissors | :spanner | :fork => []
    :bottle | :boot | :teapot | :anchor | :sword | :bicycle => []
  }
}

fn Picture.expect_contrasts(self, object: Target) {
  for contrast in contrasts_of(object.specimen.pose.thing) {
    expect @shade_along(object, contrast.light) - @shade_along(object, contrast.dark) >= 25.0
  }
}

test "a pocket watch has a pale face, and hands that are darker" {
  set_time_limit(2m)
  look_at(9, :full, 20, (picture, watch) => {
    expect watch.specimen.pose.thing == :watch
    picture.expect_contrasts(watch)

    // The face is nearly gray, where the brass under it has far more red than blue.
    for color in picture.colors_of(watch, path("M 0 0 L -10 24 L 10 24")) {
      expect color.r - color.b <= 55
    }
  })
}

test "a feature that's drawn inside the outline stands out, in its patch and its close-up" {
  set_time_limit(5m)
  thing = each(Thing.all.filter(kind => not contrasts_of(kind).is_empty()))
  seed = each(2, 3, 6)
  look_at(seed, :full, position_of(Plan(seed, :full), thing), (picture, object) => {
    picture.expect_contrasts(object)
  })
}

// How light the picture is at each of these points of the car that's out of the mud.
fn Picture.shades(self, car: Target, points: Str) -> List<F64> {
  (lying, level) = (car.specimen.pose, car.specimen.mud_level)
  @shades_of(car, path(points).filter(point => lying.height(lying.place(point)) > F64(level + 3)))
}

// Points of the car's drawing.
const car_body = "M 22 1 L 30 -1 L 38 1 L -16 1 L -16 8 L -24 -1 L -40 3 L -8.5 -20.3"
const windows = "M -4 -14 L -3 -8 L 3 -12 L 9 -8 L -13 -14 L -14 -8 L -20 -11 L -25 -8"
const door = "M -8.5 0 L -8.5 7 L 4 10 L 16.5 3"
const front_wheel = "M 30 6.5 L 36.5 13 L 30 19.5 L 23.5 13"
const back_wheel = "M -29 6.5 L -22.5 13 L -29 19.5 L -35.5 13"

// Wherever the feature is above the mud, its shade is well away from any that the body has.
fn Picture.expect_to_stand_out(self, car: Target, feature: Str) {
  (shades, body_shades) = (@shades(car, feature), @shades(car, car_body))
  expect body_shades.size >= 3
  for shade in shades {
    for body_shade in body_shades { expect (shade - body_shade).abs() >= 25.0 }
  }
}

fn look_at_car(seed: Int, look: fn(Picture, Target)) {
  look_at(seed, :short, position_of(Plan(seed, :short), :car), look)
}

test "a car's windows are plainly a different shade from its body" {
  set_time_limit(2m)
  look_at_car(40, (picture, car) => {
    expect picture.shades(car, windows).size >= 6
    picture.expect_to_stand_out(car, windows)
  })
}

test "however a car lies, its windows, door and wheels stand out where they're above the mud" {
  set_time_limit(5m)
  var seen = Set<Text>()
  for seed in [40, 1, 2, 4, 5, 6, 10] {
    look_at_car(seed, (picture, car) => {
      for feature in [windows, door, front_wheel, back_wheel] {
        picture.expect_to_stand_out(car, feature)
        if not picture.shades(car, feature).is_empty() { seen.add(feature) }
      }
    })
  }

  expect seen.size == 4
}
