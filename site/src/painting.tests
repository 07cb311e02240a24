// What the canvases show of the things, and of the clutter round them.
import test_tabs { TestColor, css, open_tab }
import ./figures
import ./helpers/pictures { Picture, look_at, median, search }
import ./helpers/surveys { position_of }
import ./lines { path }
import ./paint/brush { away_from_sun }
import ./plan { Plan }
import ./point { Point }
import ./scenery { Scenery }
import ./target { Target }
import ./things { Thing }
import ./tracing { clearance, trace_round }

with test_tabs

fn is_shadow(color: TestColor) -> Bool {
  (color.r - 50).abs() <= 2 and (color.g - 38).abs() <= 2 and (color.b - 25).abs() <= 2
}

// A washed picture is 116 units and 144 pixels across, so a pixel reaches 0.57 from its middle.
test "a washed thing stops, and its shadow begins, at the edge that's measured" {
  set_time_limit(5m)
  tab = open_tab("/")
  for thing in Thing.all {
    canvas = css(".shelf .washed:nth-child({Int(thing) + 1})")
    (parts, outline) = (figures.of(thing).parts, trace_round(thing))
    width = tab.bounding_box(canvas).width
    (padding, scale) = (0.08 * width, 0.84 * width / 144.0)
    var seen = Set<Bool>()
    for i in 0..outline.size by outline.size / 20 {
      near = (outline[i].middle + Point { x: 58.0, y: 58.0 }) * (144.0 / 116.0)
      for (x, y) in [(-0.5, -0.5), (1.5, 1.5), (0.5, -0.5), (0.5, 1.5), (-0.5, 0.5), (1.5, 0.5)] {
        pixel = Point { x: near.x.floor() + x, y: near.y.floor() + y }
        gap = clearance(parts, pixel * (116.0 / 144.0) - Point { x: 58.0, y: 58.0 })
        if not (0.6 < gap.abs() < 0.9) { continue }
        color = tab.color_at(canvas, padding + pixel.x * scale, padding + pixel.y * scale)
        expect is_shadow(color) == (gap > 0.0)
        seen.add(gap > 0.0)
      }
    }

    expect seen.size == 2
  }
}

// How light the picture is at each of these points of the car that's out of the mud.
fn Picture.shades(self, car: Target, points: Str) -> List<F64> {
  (lying, level) = (car.specimen.pose, car.specimen.mud_level)
  @shades_of(car, path(points).filter(point => lying.height(lying.place(point)) > F64(level + 3)))
}

// Points of the car's figure.
const body = "M 22 1 L 30 -1 L 38 1 L -16 1 L -16 8 L -24 -1 L -40 3 L -8.5 -20.3"
const windows = "M -4 -14 L -3 -8 L 3 -12 L 9 -8 L -13 -14 L -14 -8 L -20 -11 L -25 -8"
const door = "M -8.5 0 L -8.5 7 L 4 10 L 16.5 3"
const front_wheel = "M 30 6.5 L 36.5 13 L 30 19.5 L 23.5 13"
const back_wheel = "M -29 6.5 L -22.5 13 L -29 19.5 L -35.5 13"

// Wherever the feature is above the mud, its shade is well away from any that the body has.
fn Picture.expect_to_stand_out(self, car: Target, feature: Str) {
  (shades, body_shades) = (@shades(car, feature), @shades(car, body))
  expect body_shades.size >= 3
  for shade in shades {
    for body_shade in body_shades { expect (shade - body_shade).abs() >= 25.0 }
  }
}

fn look_at_car(seed: Int, look: fn(Picture, Target)) {
  look_at(seed, :short, position_of(Plan(seed, :short), :car), look)
}

test "a car's windows are plainly a different shade from its body" {
  set_time_limit(2m)
  look_at_car(40, (picture, car) => {
    expect picture.shades(car, windows).size >= 6
    picture.expect_to_stand_out(car, windows)
  })
}

test "however a car lies, its windows, door and wheels stand out where they're above the mud" {
  set_time_limit(5m)
  var seen = Set<Text>()
  for seed in [40, 1, 2, 4, 5, 6, 10] {
    look_at_car(seed, (picture, car) => {
      for feature in [windows, door, front_wheel, back_wheel] {
        picture.expect_to_stand_out(car, feature)
        if not picture.shades(car, feature).is_empty() { seen.add(feature) }
      }
    })
  }

  expect seen.size == 4
}

fn Picture.usual_shade(self, points: [Point]) -> F64 {
  in_view = points.filter(point => 0.0 < point.x < 799.0 and 0.0 < point.y < 799.0)
  expect in_view.size >= 40
  median(@shades_at(in_view[..40]))
}

test "a patch's cracks, stones and branches are painted where its scenery has them" {
  set_time_limit(2m)
  (picture, scenery) = (search(3, :short, 16), Scenery(Plan(3, :short).patches[16].seed, none))
  mud = picture.usual_shade(scenery.plates.map(plate => plate.middle))

  // Each plate and stone is dark on the side that's away from the sun, and most wood is dark.
  cracks = scenery.plates.filter_map(plate => plate.line.max_by(point => point.dot(away_from_sun)))
  stones = scenery.stones
    .filter(stone => stone.radius > 17.0)
    .filter_map(stone => stone.line.max_by(point => point.dot(away_from_sun)))
  branches = scenery.branches.map(branch => branch.limbs[branch.limbs.size - 1].line[1])
  for points in [cracks.map(point => point + away_from_sun), stones, branches] {
    expect mud - picture.usual_shade(points) >= 20.0
  }
}
