// Surfaces made of triangles, and the lines that run across them.
import ./geometry { Point, Point3 }

// A place on a surface. The normal points out of the clay. Pigment adds to the darkness that the
// light gives, and is negative for a pale patch.
pub data Spot { at: Point3, normal: Point3, pigment: F64 = 0.0 }

pub fn Spot.mix(self, other: Spot, share: F64) -> Spot {
  Spot {
    at: @at.mix(other.at, share),
    normal: @normal.mix(other.normal, share),
    pigment: @pigment + (other.pigment - @pigment) * share,
  }
}

// Every triangle winds the same way around its outward normal.
pub data Mesh { spots: List<Spot>, triangles: List<[Int; 3]> }

// Builds a surface that wraps around in its columns, such as a tube or a disc. The surface faces
// along the cross product of the way that its rows advance and the way that its columns do.
pub fn Mesh.wrapped(points: [Point3], columns: Int) -> Mesh {
  var triangles = List<[Int; 3]>()
  for row in 0..points.size / columns - 1 {
    for column in 0..columns {
      here = row * columns + column
      beside = row * columns + (column + 1) % columns
      triangles.push([here, here + columns, beside + columns])
      triangles.push([here, beside + columns, beside])
    }
  }

  Mesh.shaded(points, triangles)
}

// Gives each point the average normal of the triangles around it.
pub fn Mesh.shaded(points: [Point3], take triangles: List<[Int; 3]>) -> Mesh {
  var spots = points.map(at => Spot { at, normal: Point3.zero() })
  for corners in triangles {
    origin = points[corners[0]]
    normal = (points[corners[1]] - origin).cross(points[corners[2]] - origin)
    for corner in corners { spots[corner].normal += normal }
  }

  for edit spot in spots { spot.normal = spot.normal.normalize_or_zero() }
  Mesh { spots, triangles }
}

pub fn Mesh.add(edit self, other: Mesh) {
  first = @spots.size
  @spots.extend(other.spots)
  for corners in other.triangles {
    @triangles.push([first + corners[0], first + corners[1], first + corners[2]])
  }
}

pub fn Mesh.shift(edit self, by: Point) {
  for edit spot in @spots { spot.at += geometry.raised(by, 0) }
}

// Where one contour crosses one edge: the edge's ends, lower first, and the contour's level.
type Crossing = (Int, Int, Int)

data Link { start: Spot, end: Spot, next: Crossing }

// A place that a value winds around, gaining `arms` with each turn, so that this many lines end
// there. `turns` has each spot's bearing from it, which jumps by a whole turn somewhere.
pub data Swirl { arms: Int, turns: List<F64> }

// Returns what to add to the values at a triangle's corners to undo the swirls' jumps, or none if
// it has the middle of a swirl in it. The values themselves can't tell a jump from a steep slope.
fn unwound(swirls: [Swirl], corners: [Int; 3]) -> [Int; 3]? {
  var shifts = [0; 3]
  for swirl in swirls {
    (a, b, c) = (swirl.turns[corners[0]], swirl.turns[corners[1]], swirl.turns[corners[2]])
    (to_b, to_c) = (whole((a - b).round()), whole((a - c).round()))
    if to_c - to_b != whole((b - c).round()) { return none }
    shifts[1] += swirl.arms * to_b
    shifts[2] += swirl.arms * to_c
  }

  shifts
}

// Returns the lines along which a value, given for each spot, is a whole number. They spiral, fork
// and end at any swirls that the values have in them.
pub fn Mesh.contours(self, values: [F64], swirls: [Swirl] = []) -> List<List<Spot>> {
  require values.size == @spots.size

  var links = Map<Crossing, Link>()
  for corners in @triangles {
    shifts = unwound(swirls, corners) else continue
    levels = [
      values[corners[0]] + F64(shifts[0]),
      values[corners[1]] + F64(shifts[1]),
      values[corners[2]] + F64(shifts[2]),
    ]

    lowest = min(levels[0], min(levels[1], levels[2]))
    highest = max(levels[0], max(levels[1], levels[2]))
    for level in whole(lowest.floor()) + 1..=whole(highest.floor()) {
      // Each line enters by the edge that rises through its level, and leaves by the one that
      // falls, so that neighboring triangles agree on its direction.
      var rising = 0, falling = 0
      for i in 0..3 {
        (from, to) = (levels[i], levels[(i + 1) % 3])
        if from < F64(level) <= to { rising = i }
        if to < F64(level) <= from { falling = i }
      }

      (key, start) = @cross(corners, levels, shifts, rising, level)
      (next, end) = @cross(corners, levels, shifts, falling, level)
      links[key] = Link { start, end, next }
    }
  }

  chain(links)
}

fn whole(value: F64) -> Int { value.to_int() else panic("a contour's values are finite") }

fn Mesh.cross(
  self,
  corners: [Int; 3],
  levels: [F64; 3],
  shifts: [Int; 3],
  edge: Int,
  level: Int,
) -> (Crossing, Spot) {
  other = (edge + 1) % 3
  (low, high) = if corners[edge] < corners[other] { (edge, other) } else { (other, edge) }
  share = (F64(level) - levels[low]) / (levels[high] - levels[low])
  spot = @spots[corners[low]].mix(@spots[corners[high]], share)
  ((corners[low], corners[high], level - shifts[low]), spot)
}

// Joins links end to end. Open lines go first, from their heads, and what's left are loops.
fn chain(take links: Map<Crossing, Link>) -> List<List<Spot>> {
  followers = Set.of(links.map((_, link) => link.next))
  keys = links.keys()
  var lines = List<List<Spot>>()
  for head in keys.filter(key => not followers.has(key)) + keys {
    first = links.swap_remove(head) else continue
    var line: List<Spot> = [first.start, first.end], next = first.next
    while links.swap_remove(next) is some(link) {
      line.push(link.end)
      next = link.next
    }

    lines.push(line)
  }

  lines
}
