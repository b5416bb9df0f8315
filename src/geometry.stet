// Points, boxes, polylines and polygons. Lengths are roughly millimeters.
//
// On the table, x runs to the right, y toward the viewer and z up. On the page, y runs down.
import math { tau }
import shading
import vectors { Vec2, Vec3 }

pub type Point = Vec2<F64>
pub type Point3 = Vec3<F64>

pub fn xy(x: F64, y: F64) -> Point { Point { x, y } }

pub fn raised(point: Point, z: F64) -> Point3 { Point3 { x: point.x, y: point.y, z } }

pub fn xyz(x: F64, y: F64, z: F64) -> Point3 { Point3 { x, y, z } }

pub fn direction(angle: F64) -> Point { xy(angle.cos(), angle.sin()) }

pub fn fraction(part: Int, whole: Int) -> F64 { F64(part) / F64(whole) }

pub fn angle_of(point: Point) -> F64 { point.y.atan2(point.x) }

// An upright box. `extent` is half of its size.
pub data Area { middle: Point, extent: Point }

pub fn Area.nearest(self, to: Point) -> Point { to.max(@middle - @extent).min(@middle + @extent) }

pub fn Area.distance(self, to: Point) -> F64 { (to - @nearest(to)).length() }

pub fn Area.inset(self, margin: F64) -> Area {
  Area { middle: @middle, extent: @extent - xy(margin, margin) }
}

// Returns points that cover the unit disc, in circles from the center outward.
pub fn disc(circles: Int, spokes: Int) -> List<Point> {
  List.filled_by(circles * spokes, i => {
    direction(tau * fraction(i % spokes, spokes)) * fraction(i / spokes, circles - 1)
  })
}

// Eases from 0 at `start` to 1 at `end`.
pub fn ramp(value: F64, start: F64, end: F64) -> F64 {
  share = ((value - start) / (end - start)).clamp(0.0, 1.0)
  share * share * (3.0 - 2.0 * share)
}

// Smooth noise from -1 to 1, whose bumps are about `size` apart.
pub fn noise(at: Point, size: F64) -> F64 { 2.0 * F64(shading.noise((at / size).to_f32())) - 1.0 }

// The smaller of two values, with the corner between them rounded over the given width.
pub fn smooth_min(a: F64, b: F64, width: F64) -> F64 {
  overlap = width - (a - b).abs()
  if overlap <= 0.0 { return min(a, b) }
  min(a, b) - overlap * overlap / (4.0 * width)
}

pub fn nearest_on_segment(point: Point, start: Point, end: Point) -> Point {
  along = end - start
  if along.length_squared() == 0.0 { return start }
  start + along * ((point - start).dot(along) / along.length_squared()).clamp(0.0, 1.0)
}

pub fn distance_to_segment(point: Point, start: Point, end: Point) -> F64 {
  (point - nearest_on_segment(point, start, end)).length()
}

// Whether a segment crosses the level line that runs to the right from a point. A point is inside a
// polygon if an odd number of its edges do.
pub fn passes_right_of(point: Point, start: Point, end: Point) -> Bool {
  (start.y > point.y) != (end.y > point.y)
    and ((end - start).cross(point - start) > 0.0) == (end.y > start.y)
}

pub fn length_of(line: [Point]) -> F64 {
  var length = 0.0
  for i in 1..line.size { length += (line[i] - line[i - 1]).length() }
  length
}

// The direction of a polyline at one of its points.
pub fn tangent(line: [Point], i: Int) -> Point {
  (line[min(i + 1, line.size - 1)] - line[max(i - 1, 0)]).normalize_or_zero()
}

// Returns points that are `step` apart along a polyline, from its start.
pub fn resampled(line: [Point], step: F64) -> List<Point> {
  var points: List<Point> = [line[0]], ahead = step
  for i in 1..line.size {
    length = (line[i] - line[i - 1]).length()
    while ahead <= length {
      points.push(line[i - 1].mix(line[i], ahead / length))
      ahead += step
    }

    ahead -= length
  }

  points
}

// Cuts each corner of a polyline, and leaves its ends where they are.
pub fn rounded(line: [Point]) -> List<Point> {
  var result: List<Point> = [line[0]]
  for i in 1..line.size - 1 {
    result.push(line[i].mix(line[i - 1], 0.25))
    result.push(line[i].mix(line[i + 1], 0.25))
  }

  result.push(line[line.size - 1])
  result
}

// Irons the kinks out of a polyline, more with each round, and leaves its ends where they are.
pub fn smoothed(line: [Point], rounds: Int) -> List<Point> {
  var points = copy line
  for _ in 0..rounds {
    for i in 1..points.size - 1 {
      points[i] = points[i].mix(points[i - 1].mix(points[i + 1], 0.5), 0.5)
    }
  }

  points
}

// Drops the points that move a polyline by less than the tolerance (Douglas and Peucker's method).
pub fn simplified(line: [Point], tolerance: F64) -> List<Point> {
  last = line.size - 1
  var farthest = 0, distance = tolerance
  for i in 1..last {
    offset = distance_to_segment(line[i], line[0], line[last])
    if offset > distance { (farthest, distance) = (i, offset) }
  }

  if farthest == 0 { return [line[0], line[last]] }
  var result = simplified(line[..farthest + 1], tolerance)
  result.extend(simplified(line[farthest..], tolerance)[1..])
  result
}

expect simplified([xy(0, 0), xy(1, 0.01), xy(2, 0), xy(2, 2)], 0.1)
  == [xy(0, 0), xy(2, 0), xy(2, 2)]

expect rounded([xy(0, 0), xy(4, 0), xy(4, 4)]) == [xy(0, 0), xy(3, 0), xy(4, 1), xy(4, 4)]

expect resampled([xy(0, 0), xy(3, 0), xy(3, 4)], 2.0) == [xy(0, 0), xy(2, 0), xy(3, 1), xy(3, 3)]
