// What a patch's picture shows of the clutter in it.
import test_tabs
import ../helpers/pictures { Picture, median, search }
import ../paint/brush { away_from_sun }
import ../plan { Plan }
import ../point { Point }
import ../scenery { Scenery }

with test_tabs

fn Picture.usual_shade(self, points: [Point]) -> F64 {
  in_view = points.filter(point => 0.0 < point.x < 799.0 and 0.0 < point.y < 799.0)
  expect in_view.size >= 40
  median(@shades_at(in_view[..40]))
}

test "a patch's cracks, stones and branches are painted where its scenery has them" {
  set_time_limit(2m)
  (picture, scenery) = (search(3, :short, 16), Scenery(Plan(3, :short).patches[16].seed, none))
  mud = picture.usual_shade(scenery.plates.map(plate => plate.middle))

  // Each plate and stone is dark on the side that's away from the sun, and most wood is dark.
  cracks = scenery.plates.filter_map(plate => plate.line.max_by(point => point.dot(away_from_sun)))
  stones = scenery.stones
    .filter(stone => stone.radius > 17.0)
    .filter_map(stone => stone.line.max_by(point => point.dot(away_from_sun)))
  branches = scenery.branches.map(branch => branch.limbs[branch.limbs.size - 1].line[1])
  for points in [cracks.map(point => point + away_from_sun), stones, branches] {
    expect mud - picture.usual_shade(points) >= 20.0
  }
}
