// Raises a squashed outline into a plump lump of clay, with a whorl that's squashed along with it.
import math { pi, tau }
import ./clay { lump_radius }
import ./engraving { Hatching, Solid }
import ./geometry { Point, direction, fraction, raised, ramp, xy }
import ./mesh { Mesh }
import ./outline { Outline, point_count }
import ./whorls { Whorl }

const spokes = 2 * point_count
const top_circles = 60
const underside_circles = 6

// A lump is widest at its waist, where it has exactly the outline that it was given.
const waist_height = 3.0
const dome_height = 6.4

const crease_distance = 3.6

// The thumb lands a little on the near side, which the eye sees more of.
const thumb = xy(0, 0.12)

// The kinds of whorl are told apart by what's within this distance of the thumb, on the unit disc.
const middle_radius = 0.55

// `dents` are the lumps that were pressed in after this one.
pub fn solid(outline: Outline, whorl: Whorl, dents: [Outline], scale: F64 = 1.0) -> Solid {
  // The circles crowd toward the waist, where the dome is steep.
  unsquashed = List.filled_by(top_circles * spokes, i => {
    share = fraction(i / spokes, top_circles - 1)
    direction(tau * fraction(i % spokes, spokes)) * (share * pi / 2.0).sin()
  })

  places = squashed(unsquashed[..unsquashed.size - spokes], outline) + waist(outline)

  // A narrow lump is kept lower, or its whorl would be lost on its steep sides.
  plumpness = 0.25 - 0.75 * outline.nearest_edge(places[0]).distance / lump_radius
  var points = List.filled_by(places.size, i => {
    rise = dome(unsquashed[i].length(), fold(distance_to_dent(places[i], dents)))
    raised(places[i], waist_height + plumpness * rise)
  })

  // The underside carries on the ridges that reach the waist.
  var printed = unsquashed.map(at => at - thumb)
  var phases = printed.map(at => whorl.phase(at, scale))
  for circle in 1..=underside_circles {
    above = (top_circles - 1 - 3 * circle) * spokes
    z = waist_height * (1.0 - fraction(circle, underside_circles - 1))
    for i in above..above + spokes {
      points.push(raised(places[i], z))
      printed.push(printed[printed.size - spokes])
      phases.push(phases[phases.size - spokes] + 0.45 * scale)
    }
  }

  swirls = whorl.swirls(printed, scale)
  Solid {
    mesh: Mesh.wrapped(points, spokes),
    hatchings: [
      Hatching { pen: :sanguine, values: phases, swirls, from: -9.0 },
      Hatching { pen: :ochre, values: phases, offset: 0.5, swirls, from: 0.16 },
      Hatching { pen: :black, values: points.map(at => (at.x + 0.6 * at.y) / 0.66), from: 0.44 },
      Hatching { pen: :black, values: points.map(at => at.z / 0.6 + 0.1), from: 0.7 },
    ],
    mark: middle_of_whorl(unsquashed),
  }
}

fn middle_of_whorl(unsquashed: [Point]) -> List<Size> {
  grid = List.filled_by(11 * 11, i => xy(fraction(i % 11 - 5, 10), fraction(i / 11 - 5, 10)))
  grid.filter(at => at.length() <= middle_radius).map(at => {
    unsquashed.find_min_by(point => (point - thumb - at).length_squared())
      else panic("a lump has points")
  })
}

fn waist(outline: Outline) -> List<Point> {
  List.filled_by(spokes, i => outline.point(i / 2).mix(outline.point((i + 1) / 2), 0.5))
}

// `reach` runs from 0 at the core of the whorl to 1 at the waist. The thumb leaves a shallow dish.
fn dome(reach: F64, ruck: F64) -> F64 {
  profile = max(1.0 - reach.pow(2.3), 0.0).sqrt()
  dish = 0.7 * (1.0 - ramp(reach, 0.0, 0.6))
  profile * (dome_height - dish + ruck)
}

// A later lump rucks the clay up ahead of it into a lip, with a crease behind that.
fn fold(dent_distance: F64) -> F64 {
  lip = 1.0 - ramp(dent_distance, crease_distance, 12.0)
  crease = 1.0 - ramp((dent_distance - crease_distance).abs(), 0.0, 1.9)
  1.0 * lip - 1.1 * crease
}

fn distance_to_dent(at: Point, dents: [Outline]) -> F64 {
  var nearest = F64.infinity()
  for dent in dents { nearest = min(nearest, dent.nearest_edge(at).distance) }
  nearest
}

// Carries points of the unit disc into an outline, with the center kept deep inside it. Left alone,
// the center would drift to the hollow side of a crescent, and the whorl's core with it.
fn squashed(points: [Point], outline: Outline) -> List<Point> {
  candidates = geometry.disc(8, 16).map(at => at * 0.42)
  depths = eased(candidates, outline).map(at => -outline.nearest_edge(at).distance)
  var core = Point.zero(), best = 0.0
  for i, candidate in candidates {
    score = depths[i] - 3.0 * candidate.length()
    if score > best { (core, best) = (candidate, score) }
  }

  eased(points.map(at => at + core * (1.0 - at.length_squared())), outline)
}

// Eases the disc into shape in stages, since a single step would throw points out of a crescent.
fn eased(points: [Point], outline: Outline) -> List<Point> {
  stages = 8
  center = outline.center()
  var twist = Point.zero()
  for i in 0..point_count {
    twist += (outline.point(i) - center).rotate(direction(-tau * fraction(i, point_count)))
  }

  twist = twist.normalize_or_zero() * lump_radius
  var round = Outline.circle(Point.zero(), 1.0)
  for edit corner in round.points { corner = center + corner.rotate(twist) }

  // The polygon lies a little inside the circle, and every point has to start inside the polygon.
  var moved = points.map(point => center + point.rotate(twist) * 0.998)
  for stage in 0..stages {
    before = between(round, outline, fraction(stage, stages))
    after = between(round, outline, fraction(stage + 1, stages))
    for edit point in moved { point = carried(point, before, after) }
  }

  moved
}

fn between(first: Outline, second: Outline, share: F64) -> Outline {
  var outline = first
  for i in 0..point_count {
    outline.points[i] = first.points[i].mix(second.points[i], share)
  }

  outline
}

// Moves a point as the outline around it moves, by Floater's mean value coordinates.
fn carried(point: Point, before: Outline, after: Outline) -> Point {
  var total = Point.zero(), total_weight = 0.0
  for i in 0..point_count {
    (start, end) = (before.point(i) - point, before.point(i + 1) - point)
    half_tangent = start.cross(end) / (start.length() * end.length() + start.dot(end))
    weights = (half_tangent / start.length(), half_tangent / end.length())
    total += after.point(i) * weights.0 + after.point(i + 1) * weights.1
    total_weight += weights.0 + weights.1
  }

  total / total_weight
}
