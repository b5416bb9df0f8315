import ./clay { Lump }
import ./geometry { direction, xy }
import ./ring { joint_angle }

const whole = Ring.whole(42.0)

fn round(center: Point) -> Outline { with_full_area(Outline.circle(center, lump_radius)) }

fn with_full_area(take shape: Outline) -> Outline {
  (center, scale) = (shape.center(), (lump_area / shape.area()).sqrt())
  for edit point in shape.points { point = center + (point - center) * scale }
  shape
}

fn flaw_of(shapes: [Outline], ring: Ring = whole, needed: Size = 11) -> Flaw? {
  find_flaw(Pressing { ring, lumps: shapes.map(outline => Lump { sneezer: 0, outline }) }, needed)
}

test "the gap is judged by the coil's shape, whatever the ring is marked as" {
  lumps = [round(xy(0, 0))]
  is_split = each(false, true)
  (closed, torn) = (Ring { ..whole, is_split }, Ring { ..whole.split(), is_split })
  expect flaw_of(lumps, closed, needed: 2) is none
  expect flaw_of(lumps, closed, needed: 1) == :wrong_gap
  expect flaw_of(lumps, torn, needed: 2) == :wrong_gap
  expect flaw_of(lumps, torn, needed: 1) is none

  cracked = Ring { ..closed, spine: whole.spine[1..] }
  expect flaw_of(lumps, cracked, needed: each(1, 2)) == :wrong_gap
}

test "a lump that has shrunk, swollen or lost a point is found" {
  var shape = round(xy(0, 0))
  shape.points[0].x += each(-0.01, 0.01, F64.nan())
  expect flaw_of([round(xy(0, 26)), shape]) == :wrong_area
}

test "a lump that passes through itself is found" {
  var shape = round(xy(0, 0))
  shape.points.swap(20, 21)
  expect flaw_of([with_full_area(shape)]) == :tangled
}

test "a lump with a narrow neck is found" {
  (half_neck, expected) = each((2.5, some(Flaw.pinched)), (4.0, none))
  var shape = round(xy(0, 0))
  for edit point in shape.points {
    if point.x.abs() < 3.0 { point.y = point.y.sign() * half_neck }
  }

  expect flaw_of([with_full_area(shape)]) == expected
}

test "lumps that overlap are found, and lumps that nearly touch pass" {
  (distance, expected) =
    each((0.0, some(Flaw.overlapping)), (23.9, some(Flaw.overlapping)), (24.1, none))
  expect flaw_of([round(xy(0, 0)), round(xy(0, -26)), round(xy(0, distance))]) == expected
}

test "a lump in the coil, or beyond it, is found" {
  toward = direction(each(0.0, joint_angle, 4.0))
  expect flaw_of([round(toward * 29.9)]) is none
  expect flaw_of([round(toward * 30.1)]) == :in_coil
  expect flaw_of([round(toward * 70.0)]) == :outside_ring
}

test "a lump may slump into a split ring's gap, but not out of it" {
  toward = direction(joint_angle)
  expect flaw_of([round(toward * 45.0)], whole.split(), needed: 1) is none
  expect flaw_of([round(toward * 70.0)], whole.split(), needed: 1) == :outside_ring
}
