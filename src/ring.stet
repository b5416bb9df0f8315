// The rolled coil of clay around a rally, as seen from above. Its center is the origin.
import math { pi, tau }
import ./geometry { Point, direction, fraction, nearest_on_segment }

pub const coil_radius = 4.4

// The side where the coil's two ends were joined, which is toward the viewer.
pub const joint_angle = 0.53 * pi

const spine_segments = 120

// `radius` is the floor's. The spine runs along the middle of the coil, from one end to the other.
pub data Ring { radius: F64, spine: List<Point> }

pub fn Ring.whole(radius: F64) -> Ring {
  spine = List.filled_by(spine_segments + 1, i => {
    direction(joint_angle + tau * fraction(i, spine_segments)) * (radius + coil_radius)
  })

  Ring { radius, spine }
}

// Returns the nearest place to a point on the floor that's at least `gap` from the coil.
pub fn Ring.keep_off(self, point: Point, gap: F64) -> Point {
  if point.length() <= @radius - gap { return point }
  var nearest = @spine[0]
  for i in 1..@spine.size {
    candidate = nearest_on_segment(point, @spine[i - 1], @spine[i])
    if (point - candidate).length_squared() < (point - nearest).length_squared() {
      nearest = candidate
    }
  }

  away = point - nearest
  nearest + away * max(1.0, (coil_radius + gap) / away.length())
}
