// That the pictures show what's measured: each thing above its mud line, and mud below it. They're
// read by the dark rim round a thing, which has a shade of about 55, where mud has about 130.
import test_tabs { TestColor, css, open_tab, wait }
import ../burial { Specimen }
import ../drawings { Part }
import ../helpers/feature_lines { feature_of }
import ../helpers/page { open_survey }
import ../helpers/pictures { Picture, close_up, median, search }
import ../helpers/surveys { object_at, position_of, waved_on }
import ../helpers/tracing { clearance, trace_round }
import ../lines { path }
import ../plan { Plan }
import ../point { Point, polar }
import ../practice
import ../target { Target }
import ../things { Thing }

with test_tabs

// Its full survey has one of everything.
const seed = 3

// Points of the drawing that are `gap` outside its outline once it's in a patch, or inside it if
// that's negative.
fn beside_outline(specimen: Specimen, gap: F64) -> List<Point> {
  (parts, scale) = (drawings.of(specimen.pose.thing).parts, specimen.pose.scale())
  trace_round(specimen.pose.thing).filter_map(step => {
    List
      .filled_by(8, i => step.middle + polar(F64(45 * i).to_radians(), gap.abs() / scale))
      .first_where(point => clearance(parts, point) * scale / gap > 0.9)
  })
}

// An even sample of the points that are from `low` to `high` above the mud's level. An outline
// crosses a narrow band in only a few points, which are then repeated.
fn sample(specimen: Specimen, points: [Point], low: Int, high: Int, count: Size) -> List<Point> {
  (lying, level) = (specimen.pose, specimen.mud_level)
  within = points.filter(
    point => F64(level + low) <= lying.height(lying.place(point)) <= F64(level + high)
  )
  expect within.size >= 3
  List.filled_by(count, i => within[i * within.size / count])
}

// The parts of the outline that the thing's feature is made of.
fn parts_of_feature(thing: Thing) -> List<Part> {
  feature = lines.spread([path(feature_of(thing))], 20)
  parts = drawings.of(thing).parts.filter(part => {
    not part.is_detail and feature.any(point => clearance([part], point) <= 0.5)
  })

  expect not parts.is_empty()
  parts
}

fn Picture.expect_to_show(self, object: Target) {
  specimen = object.specimen
  (rim, body) = (beside_outline(specimen, 0.7), beside_outline(specimen, -1.0))

  // What's measured as showing is painted, with its rim round it.
  rim_shades = @shades_of(object, sample(specimen, rim, 2, 999, 24))
  body_shades = @shades_of(object, sample(specimen, body, 2, 999, 24))
  expect rim_shades.count(shade => shade < 80.0) >= 20
  expect median(body_shades) - median(rim_shades) >= 25.0

  // So is each part of its feature, even one that's as small as a duck's beak.
  for part in parts_of_feature(specimen.pose.thing) {
    shades = [rim, body].map(points => {
      near = points.filter(point => clearance([part], point).abs() * specimen.pose.scale() < 1.2)
      median(@shades_of(object, sample(specimen, near, 2, 999, 9)))
    })

    // A dark spectacle frame is about 20 lighter than its rim, and a missing part is no lighter.
    expect shades[0] < 80.0 and shades[1] - shades[0] >= 15.0
  }

  // The rim goes under the mud within a few units of the level that's measured.
  just_above = median(@shades_of(object, sample(specimen, rim, 2, 4, 9)))
  just_below = median(@shades_of(object, sample(specimen, rim, -4, -2, 9)))
  expect just_below - just_above >= 25.0
}

test "every thing is painted in its patch, down to the mud's level and no farther" {
  set_time_limit(5m)
  plan = Plan(seed, :full)
  position = position_of(plan, each(Thing.all))
  search(seed, :full, position).expect_to_show(object_at(plan, position))
}

test "every thing is painted in its close-up, down to the mud's level and no farther" {
  set_time_limit(5m)
  objects = Plan(seed, :full).patches.filter_map(patch => patch.target)
  tab = open_survey(waved_on(seed, 240, length: :full))
  wait(2s)
  expect tab.texts(css(".walked-past h3")) == objects.map(it => it.specimen.pose.thing.title())
  for thing in Thing.all {
    i = objects.find_where(object => object.specimen.pose.thing == thing) else panic("it's missing")
    close_up(tab, css(".walked-past li:nth-child({i + 1}) canvas"), objects[i])
      .expect_to_show(objects[i])
  }
}

test "a second look shows the patch that it names" {
  set_time_limit(2m)
  objects = Plan(seed, :short).patches.filter_map(patch => patch.target)
  tab = open_survey(waved_on(seed, 100))
  tab.click(css(".walked-past li:nth-child(2) button"))
  picture = Picture { tab, canvas: css(".viewer .quadrat canvas"), corner: Point {}, span: 800.0 }
  for object in objects[1..3] {
    wait(1s)
    expect tab.texts(css(".viewer strong")) == [object.specimen.pose.thing.title()]
    picture.expect_to_show(object)
    tab.click("Next")
  }
}

// A seed gives a position the same mud at either length. An object moves the stones and branches,
// so the two pictures agree only where neither has one.
test "what's deep in the mud leaves no trace, and what's above it leaves no mud bare" {
  set_time_limit(2m)
  (short, full) = (Plan(seed, :short), Plan(seed, :full))
  position = position_of(short, :car)
  expect full.patches[position].seed == short.patches[position].seed
  expect full.patches[position].target is none

  car = object_at(short, position)
  body = beside_outline(car.specimen, -1.0)
  points = sample(car.specimen, body, -999, -26, 40) + sample(car.specimen, body, 2, 999, 40)
  hiding = search(seed, :short, position).shades_of(car, points)
  bare = search(seed, :full, position).shades_of(car, points)
  is_same = List.filled_by(80, i => hiding[i] == bare[i])
  expect is_same[..40].count(it => it) >= 8 and not is_same[40..].has(true)
}

test "a test object is painted as plainly on its sparse shore as on its rich one" {
  set_time_limit(5m)
  plan = Plan(seed, :short)

  // The first pair is from the first two shores, and the last is from the other two.
  pair = plan.twins[each(0, 5)]
  specimen = object_at(plan, pair.rich).specimen
  rim = sample(specimen, beside_outline(specimen, 0.7), 2, 999, 60)
  body = sample(specimen, beside_outline(specimen, -1.0), 2, 999, 60)
  twins = [pair.rich, pair.sparse].map(position => {
    (picture, object) = (search(seed, :short, position), object_at(plan, position))
    (median(picture.shades_of(object, rim)), median(picture.shades_of(object, body)))
  })

  expect (twins[0].0 - twins[1].0).abs() <= 6.0 and (twins[0].1 - twins[1].1).abs() <= 6.0
}

fn is_shadow(color: TestColor) -> Bool {
  (color.r - 50).abs() <= 2 and (color.g - 38).abs() <= 2 and (color.b - 25).abs() <= 2
}

// A washed picture is 116 units and 144 pixels across, so a pixel reaches 0.57 from its middle.
test "a washed thing stops, and its shadow begins, at the edge that's measured" {
  set_time_limit(5m)
  tab = open_tab("/")
  for thing in Thing.all {
    canvas = css(".shelf .washed:nth-child({Int(thing) + 1})")
    (parts, outline) = (drawings.of(thing).parts, trace_round(thing))
    width = tab.bounding_box(canvas).width
    (padding, scale) = (0.08 * width, 0.84 * width / 144.0)
    var seen = Set<Bool>()
    for i in 0..outline.size by outline.size / 20 {
      near = (outline[i].middle + Point { x: 58.0, y: 58.0 }) * (144.0 / 116.0)
      for (x, y) in [(-0.5, -0.5), (1.5, 1.5), (0.5, -0.5), (0.5, 1.5), (-0.5, 0.5), (1.5, 0.5)] {
        pixel = Point { x: near.x.floor() + x, y: near.y.floor() + y }
        gap = clearance(parts, pixel * (116.0 / 144.0) - Point { x: 58.0, y: 58.0 })
        if not (0.6 < gap.abs() < 0.9) { continue }
        color = tab.color_at(canvas, padding + pixel.x * scale, padding + pixel.y * scale)
        expect is_shadow(color) == (gap > 0.0)
        seen.add(gap > 0.0)
      }
    }

    expect seen.size == 2
  }
}

test "a bottle is painted where it's judged to be, with its low end under the mud" {
  tab = open_tab("/")
  for label in ["Show me", "Try another", "Show me", "Try another"] { tab.click(label) }
  bottle = practice.patch(2).target else panic("a practice patch is empty")
  scale = tab.bounding_box(css(".mud")).width / 800.0
  is_green = [31.0, 12.0, -46.0].map(x => {
    at = (bottle.at.point() + bottle.specimen.pose.place(Point { x, y: 2.0 })) * scale
    color = tab.color_at(css(".mud"), at.x, at.y)
    color.g > color.r
  })

  expect is_green == [true, true, false]
}
