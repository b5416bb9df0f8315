// A closed outline of clay, and the small moves that reshape it. Its points run the way that
// angles grow.
import math { tau }
import ./geometry { Point, direction, fraction, nearest_on_segment }

pub const point_count = 64

pub data Outline { points: [Point; 64] }

pub fn Outline.circle(center: Point, radius: F64) -> Outline {
  var points = [center; 64]
  for i in 0..point_count {
    points[i] += direction(tau * fraction(i, point_count)) * radius
  }

  Outline { points }
}

// Counts around the outline in either direction.
pub fn Outline.point(self, i: Int) -> Point { @points[i.floor_mod(point_count)] }

pub fn Outline.area(self) -> F64 {
  var twice = 0.0
  for i in 0..point_count { twice += @point(i).cross(@point(i + 1)) }
  twice / 2.0
}

fn Outline.perimeter(self) -> F64 {
  var length = 0.0
  for i in 0..point_count { length += (@point(i + 1) - @point(i)).length() }
  length
}

pub fn Outline.center(self) -> Point {
  var total = Point.zero()
  for point in @points { total += point }
  total / F64(point_count)
}

pub fn Outline.shift(edit self, by: Point) {
  for edit point in @points { point += by }
}

// The corners of the smallest upright box around the outline.
pub fn Outline.bounds(self) -> (Point, Point) {
  var low = @points[0], high = @points[0]
  for point in @points { (low, high) = (low.min(point), high.max(point)) }
  (low, high)
}

// The way out of an outline, and how far away its edge is. The distance is negative inside.
pub data Edge { outward: Point, distance: F64 }

pub fn Outline.nearest_edge(self, point: Point) -> Edge {
  var nearest = @points[0], least = F64.infinity(), is_inside = false
  for i in 0..point_count {
    (start, end) = (@point(i), @point(i + 1))
    candidate = nearest_on_segment(point, start, end)
    squared = (point - candidate).length_squared()
    if squared < least { (nearest, least) = (candidate, squared) }
    if geometry.passes_right_of(point, start, end) { is_inside = not is_inside }
  }

  sign = if is_inside { -1.0 } else { 1.0 }
  Edge { outward: (point - nearest).normalize_or_zero() * sign, distance: least.sqrt() * sign }
}

// Swells or shrinks the outline evenly until it has this area.
pub fn Outline.restore_area(edit self, area: F64) {
  for _ in 0..2 {
    before = self
    step = (area - @area()) / @perimeter()
    for i in 0..point_count {
      along = (before.point(i + 1) - before.point(i - 1)).normalize_or_zero()
      @points[i] -= along.perpendicular() * step
    }
  }
}

// Evens out the points and blunts the corners. Gentle curves stay, as they do in clay, except that
// `tension` pulls them toward a circle.
pub fn Outline.relax(edit self, tension: F64) {
  before = self
  for i in 0..point_count {
    here = before.point(i)
    near = before.point(i - 1).mix(before.point(i + 1), 0.5) - here
    far = before.point(i - 2).mix(before.point(i + 2), 0.5) - here
    along = (before.point(i + 1) - before.point(i - 1)).normalize_or_zero()
    @points[i] += (near * 4.0 - far) * 0.11 + along * (0.2 * near.dot(along)) + near * tension
  }
}

// Finds the point that faces point `i` across the lump, and returns the way from there to here.
// Points within a quarter of the outline are on the same side, or on the same tip.
fn Outline.across(self, i: Int) -> Point {
  var shortest = @point(i) - @point(i + point_count / 2)
  for step in point_count / 4..=3 * point_count / 4 {
    candidate = @point(i) - @point(i + step)
    if candidate.length_squared() < shortest.length_squared() { shortest = candidate }
  }

  shortest
}

// Widens any neck that's thinner than this, a little, and returns the thinnest that it found.
pub fn Outline.widen_necks(edit self, thickness: F64) -> F64 {
  before = self
  var thinnest = F64.infinity()
  for i in 0..point_count {
    across = before.across(i)
    thinnest = min(thinnest, across.length())
    @points[i] += across.normalize_or_zero()
      * (0.04 * (thickness - across.length())).clamp(0.0, 0.1)
  }

  thinnest
}

test "distance is negative inside" {
  circle = Outline.circle(geometry.xy(5, 5), 10.0)
  expect circle.nearest_edge(geometry.xy(8, 5)).distance.is_near(-7.0, 0.02)
  expect circle.nearest_edge(geometry.xy(-8, 5)).distance.is_near(3.0, 0.02)
  expect circle.nearest_edge(geometry.xy(8, 5)).outward.x > 0.99
}

test "a dented outline gets its area back" {
  var outline = Outline.circle(Point.zero(), 10.0)
  area = outline.area()
  for edit point in outline.points { point.x = min(point.x, 8.0) }
  outline.restore_area(area)
  expect outline.area().is_near(area, 1e-3)
}
