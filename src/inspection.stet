// Looks over what a rally leaves on the table. Pressing is a simulation that no proof follows, so
// its rules are checked here on every run, before anything is drawn.
import ./clay { Pressing, lump_area, lump_radius }
import ./geometry { Point, distance_to_segment }
import ./outline { Outline, point_count }
import ./ring { Ring, coil_radius }

pub table Flaw | message: Str {
  wrong_gap    | "the coil has a gap exactly when the count is reached"
  tangled      | "no lump passes through itself"
  wrong_area   | "each lump keeps its area"
  pinched      | "each lump stays wide enough to read"
  overlapping  | "lumps stay out of each other"
  in_coil      | "lumps stay out of the coil"
  outside_ring | "lumps stay inside the ring"
}

// A third of a round lump's width.
const readable_width = 8.0

// Returns the first rule that's broken, for a rally that needs this many sneezes.
pub fn find_flaw(pressing: Pressing, needed: Size) -> Flaw? {
  ring = pressing.ring
  has_right_gap = if pressing.lumps.size == needed { is_open(ring) } else { is_closed(ring) }
  if not has_right_gap { return :wrong_gap }

  for i, lump in pressing.lumps {
    shape = lump.outline
    if outlines_cross(shape, shape) { return :tangled }
    if not shape.area().is_near(lump_area, 0.001) { return :wrong_area }
    if is_pinched(shape) { return :pinched }
    if pressing.lumps[..i].any(other => overlap(shape, other.outline)) { return :overlapping }
    if shape.points.any(point => is_in_coil(point, ring)) { return :in_coil }
    if not shape.points.all(point => is_within(point, ring)) { return :outside_ring }
  }

  none
}

fn gap(ring: Ring) -> F64 { (ring.spine[0] - ring.spine[ring.spine.size - 1]).length() }

fn is_closed(ring: Ring) -> Bool { gap(ring) < 1e-6 }

// A round lump would fit between the torn ends.
fn is_open(ring: Ring) -> Bool { gap(ring) > 2.0 * (lump_radius + coil_radius) }

// Points that are a quarter of the outline apart, or more, are on different sides of the lump.
fn is_pinched(shape: Outline) -> Bool {
  for i in 0..point_count {
    for step in point_count / 4..=point_count / 2 {
      if (shape.point(i) - shape.point(i + step)).length() <= readable_width { return true }
    }
  }

  false
}

// If no edges cross, then either all of an outline is in the other or none of it is.
fn overlap(first: Outline, second: Outline) -> Bool {
  outlines_cross(first, second)
    or first.nearest_edge(second.point(0)).distance <= 0.0
    or second.nearest_edge(first.point(0)).distance <= 0.0
}

fn outlines_cross(first: Outline, second: Outline) -> Bool {
  for i in 0..point_count {
    (a, b) = (first.point(i), first.point(i + 1))
    for j in 0..point_count {
      (c, d) = (second.point(j), second.point(j + 1))
      if separates(a, b, c, d) and separates(c, d, a, b) { return true }
    }
  }

  false
}

// Whether two points are on opposite sides of the line through `start` and `end`.
fn separates(start: Point, end: Point, first: Point, second: Point) -> Bool {
  (end - start).cross(first - start) * (end - start).cross(second - start) < 0.0
}

fn is_in_coil(point: Point, ring: Ring) -> Bool {
  for i in 1..ring.spine.size {
    if distance_to_segment(point, ring.spine[i - 1], ring.spine[i]) <= coil_radius { return true }
  }

  false
}

// A lump may slump into a split ring's gap, as far as the line between the torn ends.
fn is_within(point: Point, ring: Ring) -> Bool {
  var is_inside = false
  for i, start in ring.spine {
    if geometry.passes_right_of(point, start, ring.spine[(i + 1) % ring.spine.size]) {
      is_inside = not is_inside
    }
  }

  is_inside
}
