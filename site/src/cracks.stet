// Mud shrinks as it dries, and breaks into plates. Each plate here is the ground that's nearest to
// one of many scattered sites, less a gap for the cracks.
import random { Rng }
import ./at_random
import ./point { Point }

const spacing = 68.0

// The grid of sites runs past the patch on every side.
const sites_across = 14

pub data Plate { line: List<Point>, middle: Point, shade: F64 }

pub fn plates(edit rng: Rng) -> List<Plate> {
  drift = at_random.in_square(edit rng, 5000.0)
  var sites = List<Point>()
  for row in 0..sites_across {
    for column in 0..sites_across {
      corner = Point { x: F64(column - 1), y: F64(row - 1) } * spacing
      sites.push(corner + at_random.in_square(edit rng, spacing))
    }
  }

  var all = List<Plate>()
  for site in sites {
    all.push(Plate {
      line: roughen(cell(site, sites, drift), drift),
      middle: site,
      shade: rng.float(),
    })
  }

  all
}

fn cell(site: Point, sites: [Point], drift: Point) -> List<Point> {
  reach = 1.5 * spacing
  var corners = [(-1.0, -1.0), (1.0, -1.0), (1.0, 1.0), (-1.0, 1.0)].map(
    ((x, y)) => site + Point { x, y } * reach
  )
  for other in sites {
    distance = site.distance_to(other)
    if distance == 0.0 or distance > 2.0 * reach { continue }
    gap = half_crack(site.toward(other, 0.5) + drift)
    corners = cut(corners, site, (other - site) / distance, distance / 2.0 - gap)
  }

  corners
}

// Cracks gape where the mud is dry and close where it's damp, and no two neighbors are alike.
fn half_crack(at: Point) -> F64 {
  dryness = 0.5 + 0.5 * (at.x / 150.0).sin() * (at.y / 130.0 + (at.x / 210.0).cos()).sin()
  0.55 + 3.0 * dryness * (0.25 + 0.75 * (at.x * 1.7 + at.y * 2.3).sin().abs())
}

// Keeps the part of a convex polygon that's at most `limit` from `origin` in this direction.
fn cut(corners: [Point], origin: Point, direction: Point, limit: F64) -> List<Point> {
  var kept = List<Point>()
  for i, corner in corners {
    next = corners[(i + 1) % corners.size]
    (over, next_over) =
      ((corner - origin).dot(direction) - limit, (next - origin).dot(direction) - limit)
    if over <= 0.0 { kept.push(corner) }
    if (over <= 0.0) != (next_over <= 0.0) {
      kept.push(corner.toward(next, over / (over - next_over)))
    }
  }

  kept
}

fn roughen(corners: [Point], drift: Point) -> List<Point> {
  var line = List<Point>()
  for i, corner in corners {
    next = corners[(i + 1) % corners.size]
    steps = (corner.distance_to(next) / 6.0).ceil().to_int_clamped(1, 40)
    for step in 0..steps {
      at = corner.toward(next, F64(step) / F64(steps))
      line.push(at + warp(at + drift))
    }
  }

  line
}

// It depends only on the position, so both sides of a crack bend together.
fn warp(at: Point) -> Point {
  Point {
    x: 6.0 * (at.y / 31.0 + at.x / 57.0).sin()
      + 1.6 * (at.y / 7.3 + 2.0 * (at.x / 19.0).sin()).sin(),
    y: 6.0 * (at.x / 37.0 - at.y / 49.0).sin()
      + 1.6 * (at.x / 6.7 + 2.0 * (at.y / 23.0).sin()).sin(),
  }
}
