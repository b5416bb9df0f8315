// The rolled coil of clay around a rally. Its center is the origin.
import math { pi, tau }
import ./engraving { Hatching, Solid }
import ./geometry { Point, Point3, direction, fraction, nearest_on_segment, noise, raised }
import ./mesh { Mesh }

pub const coil_radius = 4.4

// The side where the coil's two ends were joined, which is toward the viewer.
pub const joint_angle = 0.53 * pi

const spine_segments = 120

// `radius` is the floor's. The spine runs along the middle of the coil, from one end to the other.
pub data Ring { radius: F64, spine: List<Point> }

pub fn Ring.whole(radius: F64) -> Ring {
  spine = List.filled_by(spine_segments + 1, i => {
    direction(joint_angle + tau * fraction(i, spine_segments)) * (radius + coil_radius)
  })

  Ring { radius, spine }
}

// Returns the nearest place to a point on the floor that's at least `gap` from the coil.
pub fn Ring.keep_off(self, point: Point, gap: F64) -> Point {
  if point.length() <= @radius - gap { return point }
  var nearest = @spine[0]
  for i in 1..@spine.size {
    candidate = nearest_on_segment(point, @spine[i - 1], @spine[i])
    if (point - candidate).length_squared() < (point - nearest).length_squared() {
      nearest = candidate
    }
  }

  away = point - nearest
  nearest + away * max(1.0, (coil_radius + gap) / away.length())
}

const girth_points = 40

pub fn Ring.solid(self) -> Solid {
  path = geometry.rounded(geometry.rounded(@spine))
  var points = List<Point3>(), wraps = List<F64>(), lengthwise = List<F64>(), length = 0.0
  for i, center in path {
    along = (path[min(i + 1, path.size - 1)] - path[max(i - 1, 0)]).normalize_or_zero()
    length += (center - path[max(i - 1, 0)]).length()
    for step in 0..girth_points {
      around = direction(-tau * fraction(step, girth_points))

      // Rolling by hand leaves the coil a little thinner in places, and dented by fingers.
      dents = noise(center + around * 3.0, 4.5)
      thickness = coil_radius * (0.86 + 0.09 * noise(center, 14.0) + 0.05 * dents)
      offset = around * thickness
      points.push(raised(center + along.perpendicular() * offset.x, 3.8 + 1.1 * offset.y))
      wraps.push((length + 2.2 * around.x) / 0.62)
      lengthwise.push(offset.y / 0.5)
    }
  }

  Solid {
    mesh: Mesh.wrapped(points, girth_points),
    hatchings: [
      Hatching { pen: :slate, values: wraps, from: -0.04 },
      Hatching { pen: :black, values: wraps.map(value => value + 0.5), from: 0.46 },
      Hatching { pen: :black, values: lengthwise, from: 0.74 },
    ],
  }
}
