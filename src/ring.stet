// The rolled coil of clay around a rally. Its center is the origin.
import math { pi, tau }
import ./engraving { Hatching, Solid }
import ./geometry { Point, Point3, direction, fraction, nearest_on_segment, noise, raised, xy }
import ./mesh { Mesh }
import ./sculpture

pub const coil_radius = 4.4

// The side where the coil's two ends were joined, which is toward the viewer.
pub const joint_angle = 0.53 * pi

const spine_segments = 120

// `radius` is the floor's. The spine runs along the middle of the coil, from one end to the other.
pub data Ring { radius: F64, spine: List<Point>, is_split: Bool }

pub fn Ring.whole(radius: F64) -> Ring {
  claim not result.is_split

  spine = List.filled_by(spine_segments + 1, i => {
    direction(joint_angle + tau * fraction(i, spine_segments)) * (radius + coil_radius)
  })

  Ring { radius, spine, is_split: false }
}

// How far around from the joint each arm of a split ring begins to peel back.
const peel_angle = 0.27 * pi

// The same coil, torn at its joint. Its arms keep their length, and curl outward.
pub fn Ring.split(take self) -> Ring {
  claim result.is_split

  var spine = @spine
  arm = (F64(spine_segments) * peel_angle / tau).to_int_clamped()
  for (end, way) in [(0, 1), (spine_segments, -1)] {
    for i in reverse 0..arm {
      (here, before) = (end + way * i, end + way * (i + 1))
      turn = F64(way) * 2.0 * fraction(arm - i, arm).pow(0.85)
      spine[here] = spine[before] + (@spine[here] - @spine[before]).rotate(direction(turn))
    }
  }

  Ring { radius: @radius, spine, is_split: true }
}

// Returns the nearest place to a point on the floor that's at least `gap` from the coil.
pub fn Ring.keep_off(self, point: Point, gap: F64) -> Point {
  if point.length() <= @radius - gap { return point }
  var nearest = @spine[0]
  for i in 1..@spine.size {
    candidate = nearest_on_segment(point, @spine[i - 1], @spine[i])
    if (point - candidate).length_squared() < (point - nearest).length_squared() {
      nearest = candidate
    }
  }

  away = point - nearest
  nearest + away * max(1.0, (coil_radius + gap) / away.length())
}

const girth_points = 40

// How much of each torn end is drawn out into a ragged point.
const tear_length = 7.0

pub fn Ring.solid(self) -> Solid {
  path = geometry.rounded(geometry.rounded(@spine))
  total = geometry.length_of(path)
  var points = List<Point3>(), wraps = List<F64>(), length = 0.0
  for i, center in path {
    along = geometry.tangent(path, i)
    length += (center - path[max(i - 1, 0)]).length()
    to_end = min(length, total - length)
    for step in 0..girth_points {
      around = direction(-tau * fraction(step, girth_points))
      var thickness = rolled_thickness(center, around), axis = center
      if @is_split and to_end < tear_length {
        rag = noise(around * 2.0 + xy(along.x.sign() * 7.0, 3.0), 0.8)
        torn = 1.0 - to_end / tear_length
        thickness *= max(1.0 - torn.powi(3), 0.0).pow(0.6)
        axis += along * ((length - total / 2.0).sign() * rag * torn * thickness * 1.5)
      }

      offset = around * thickness
      points.push(raised(axis + along.perpendicular() * offset.x, 3.8 + 1.1 * offset.y))
      wraps.push((length + 2.2 * around.x) / 0.68)
    }
  }

  Solid {
    mesh: Mesh.wrapped(points, girth_points),
    hatchings: [
      Hatching { pen: :slate, values: wraps, from: -0.02 },
      Hatching { pen: :black, values: wraps, offset: 0.5, from: 0.46 },
      Hatching { pen: :black, values: points.map(at => at.z / 0.55), from: 0.78 },
    ],
  }
}

// Rolling by hand leaves the coil thinner in places, and dented by fingers.
fn rolled_thickness(center: Point, around: Point) -> F64 {
  coil_radius * (0.9 + 0.09 * noise(center, 13.0) + 0.07 * noise(center + around * 3.0, 4.2))
}

// The bits that fell from a split ring's ends.
pub fn Ring.crumbs(self) -> List<Solid> {
  var crumbs = List<Solid>()
  if not @is_split { return crumbs }
  for (end, before) in [(0, 1), (spine_segments, spine_segments - 1)] {
    away = (@spine[end] - @spine[before]).normalize_or_zero()
    for (reach, veer, size) in [(8.0, 0.1, 1.6), (10.0, -0.55, 1.0), (14.0, -0.1, 0.8)] {
      at = @spine[end] + away.rotate(direction(veer * away.x.sign())) * reach
      tip = at + direction(9.0 * noise(at, 1.0)) * size
      shape = sculpture.Shape.sausage(raised(at, 0.8 * size), raised(tip, size), size, 0.6 * size)
      skin = sculpture.surface([sculpture.Piece { shape, blend: 1.0 }])
      values = skin.spots.map(spot => (spot.at.x + spot.at.y) / 0.7)
      crumbs.push(Solid { mesh: skin, hatchings: [Hatching { pen: :slate, values, from: 0.0 }] })
    }
  }

  crumbs
}

test "a split ring keeps its length, and opens wide enough for a lump" {
  whole = Ring.whole(each(28.0, 43.0))
  spine = whole.split().spine
  expect geometry.length_of(spine).is_near(geometry.length_of(whole.spine), 1e-6)
  expect (whole.spine[0] - whole.spine[spine_segments]).length() < 1e-6
  expect (spine[0] - spine[spine_segments]).length() > 24.0 + 2.0 * coil_radius
}
