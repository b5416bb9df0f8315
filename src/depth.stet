// What's in front, seen from one direction. It serves the eye for hidden lines, and each light for
// its shadows.
import ./geometry { Point, Point3, direction, raised, xy, xyz }
import ./mesh { Mesh }

// A parallel projection. `toward` points at the viewer.
pub data View { right: Point3, down: Point3, toward: Point3 }

// Looks from a compass bearing on the table, and an elevation above it.
pub fn View.from(bearing: F64, elevation: F64) -> View {
  level = direction(bearing)
  View {
    right: raised(-level.perpendicular(), 0),
    down: raised(level * elevation.sin(), -elevation.cos()),
    toward: raised(level * elevation.cos(), elevation.sin()),
  }
}

pub fn View.flatten(self, at: Point3) -> Point { xy(at.dot(@right), at.dot(@down)) }

// A grid over the view, which holds how near the nearest surface is at each of its nodes.
pub type DepthMap {
  pub readonly view: View,
  origin: Point,
  cell: F64,
  columns: Int,
  rows: Int,
  nearness: List<F32>,
}

// The map covers the box from `low` to `high`, and starts out empty.
pub fn DepthMap.new(view: View, low: Point3, high: Point3, cell: F64) -> DepthMap {
  middle = view.flatten(low.mix(high, 0.5))
  half = (high - low) / 2.0
  reach = xy(half.dot(view.right.abs()), half.dot(view.down.abs())) + xy(cell, cell) * 2.0
  (columns, rows) = (node(2.0 * reach.x / cell) + 1, node(2.0 * reach.y / cell) + 1)
  nearness = List.filled(columns * rows, -F32.infinity())
  DepthMap { view, origin: middle - reach, cell, columns, rows, nearness }
}

fn node(position: F64) -> Int { position.floor().to_int() else panic("positions are finite") }

fn DepthMap.locate(self, at: Point3) -> Point3 {
  raised((@view.flatten(at) - @origin) / @cell, at.dot(@view.toward))
}

// Adds a surface, which has to lie in the map's box.
pub fn DepthMap.add(edit self, surface: Mesh) { @paint(surface, (had, new) => max(had, new)) }

// Adds a surface that leaves nothing else exposed wherever it's in front, however near that is.
pub fn DepthMap.cover(edit self, surface: Mesh) {
  @paint(surface, (had, new) => if new > had { F32.infinity() } else { had })
}

// At each node under a surface, `merge` is given the map's nearness and then the surface's.
fn DepthMap.paint(edit self, surface: Mesh, merge: fn(F32, F32) -> F32) {
  points = surface.spots.map(spot => @locate(spot.at))
  for corners in surface.triangles {
    (a, b, c) = (points[corners[0]], points[corners[1]], points[corners[2]])
    (first, second) = ((b - a).xy(), (c - a).xy())
    area = first.cross(second)
    if area == 0.0 { continue }
    (low, high) = (a.min(b).min(c), a.max(b).max(c))
    for row in node(low.y.ceil())..=node(high.y) {
      for column in node(low.x.ceil())..=node(high.x) {
        offset = xy(F64(column), F64(row)) - a.xy()
        (u, v) = (offset.cross(second) / area, first.cross(offset) / area)
        if u < -1e-9 or v < -1e-9 or u + v > 1.0 + 1e-9 { continue }
        edit nearest = @nearness[row * @columns + column]
        nearest = merge(nearest, F32(a.z + u * (b.z - a.z) + v * (c.z - a.z)))
      }
    }
  }
}

// Returns 1 if nothing is more than `slack` in front of a point and 0 if something is, and blends
// them at an edge.
pub fn DepthMap.exposure(self, at: Point3, slack: F64) -> F64 {
  place = @locate(at)
  (column, row) = (node(place.x), node(place.y))
  if not (0 <= column < @columns - 1 and 0 <= row < @rows - 1) { return 1.0 }
  (u, v) = (place.x - F64(column), place.y - F64(row))
  var exposed = 0.0
  for (step, weight) in [
    (0, (1.0 - u) * (1.0 - v)),
    (1, u * (1.0 - v)),
    (@columns, (1.0 - u) * v),
    (@columns + 1, u * v),
  ] {
    if F64(@nearness[row * @columns + column + step]) <= place.z + slack { exposed += weight }
  }

  exposed
}

test "a roof hides what's under it, and nothing else" {
  var map = DepthMap(View.from(1.0, 1.5707963), xyz(-9, -9, 0), xyz(9, 9, 9), 0.2)
  map.add(Mesh.wrapped(geometry.disc(5, 40).map(at => raised(at * 5.0, 4)), 40))
  expect map.exposure(xyz(3, 3, 1), 0.1) == 0.0
  for at in [xyz(3, 3, 4), xyz(3, 3, 6), xyz(4, 4, 1), xyz(90, 0, 0)] {
    expect map.exposure(at, 0.1) > 0.999
  }
}
