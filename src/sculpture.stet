// Pinches separate pieces of clay together into one smooth surface.
import ./geometry { Point3, smooth_min, xyz }
import ./mesh { Mesh, Spot }

pub type Shape =
  | sausage(start: Point3, end: Point3, start_radius: F64, end_radius: F64)
  // An oval that's hollowed on the side that it faces. Its axes have length 1.
  | dish(center: Point3, up: Point3, facing: Point3, half_width: F64, half_height: F64)

// A piece is smoothed into the ones before it over the distance `blend`. With no pigment of its
// own, it takes the coat's.
pub data Piece { shape: Shape, blend: F64, pigment: F64? = none }

const dish_thickness = 0.85
const dish_depth = 2.2

// How far a point is outside the shape. It's negative inside.
fn Shape.distance(self, at: Point3) -> F64 {
  match self {
    :sausage(start, end, start_radius, end_radius) => {
      along = end - start
      share = ((at - start).dot(along) / along.length_squared()).clamp(0.0, 1.0)
      (at - start - along * share).length() - start_radius - (end_radius - start_radius) * share
    }
    :dish(center, up, facing, half_width, half_height) => {
      offset = at - center
      reach = geometry.xy(offset.dot(up.cross(facing)) / half_width, offset.dot(up) / half_height)
        .length()
      beyond_rim = max(reach - 1.0, 0.0) * half_width
      above_bowl = offset.dot(facing) + dish_depth * (1.0 - min(reach * reach, 1.0))
      geometry.xy(beyond_rim, above_bowl).length() - dish_thickness
    }
  }
}

fn Shape.bounds(self) -> (Point3, Point3) {
  (low, high, reach) = match self {
    :sausage(start, end, first, second) => (start.min(end), start.max(end), max(first, second))
    :dish(center, _, _, width, height) => (center, center, max(width, height) + dish_thickness)
  }

  margin = xyz(1, 1, 1) * (reach + 1.5)
  (low - margin, high + margin)
}

pub fn distance(pieces: [Piece], at: Point3) -> F64 {
  var nearest = 1000.0
  for piece in pieces {
    nearest = smooth_min(nearest, piece.shape.distance(at), piece.blend)
  }

  nearest
}

// Returns the position of the piece that's nearest to a point.
pub fn nearest_piece(pieces: [Piece], at: Point3) -> Size {
  pieces.find_min_by(piece => piece.shape.distance(at)) else panic("a sculpture has pieces")
}

const cell = 0.5

// The distance is sampled in blocks of this many cells a side, and only closely near the surface.
const block = 4

// Distances at the nodes of a grid, x first.
type Grid { origin: Point3, size: [Int; 3], distances: List<F64> }

fn Grid.index(self, x: Int, y: Int, z: Int) -> Int { x + @size[0] * (y + @size[1] * z) }

fn Grid.place(self, x: Int, y: Int, z: Int) -> Point3 {
  @origin + xyz(F64(x), F64(y), F64(z)) * cell
}

fn Grid.new(pieces: [Piece]) -> Grid {
  var low = pieces[0].shape.bounds().0, high = low
  for piece in pieces {
    bounds = piece.shape.bounds()
    (low, high) = (low.min(bounds.0), high.max(bounds.1))
  }

  cells = (high - low) / cell
  size = [node_count(cells.x), node_count(cells.y), node_count(cells.z)]
  var grid = Grid { origin: low, size, distances: List.filled(size[0] * size[1] * size[2], 0.0) }
  for z in 0..size[2] by block {
    for y in 0..size[1] by block {
      for x in 0..size[0] by block { grid.sample_block(pieces, x, y, z) }
    }
  }

  grid
}

fn node_count(cells: F64) -> Int { (cells.to_int_clamped() + 2).round_up(block) }

fn Grid.sample_block(edit self, pieces: [Piece], left: Int, back: Int, bottom: Int) {
  rough = distance(pieces, @place(left, back, bottom) + 0.75)
  is_near = rough.abs() < 1.3 * cell * F64(block)
  for z in bottom..bottom + block {
    for y in back..back + block {
      for x in left..left + block {
        @distances[@index(x, y, z)] = if is_near {
          distance(pieces, @place(x, y, z))
        } else {
          rough
        }
      }
    }
  }
}

// Builds the surface as a net: a point in each cell that it passes through, and a quad across each
// grid edge that it cuts.
pub fn surface(pieces: [Piece]) -> Mesh {
  grid = Grid(pieces)
  strides = [1, grid.size[0], grid.size[0] * grid.size[1]]
  var spots = List<Spot>(), triangles = List<[Int; 3]>(), spot_in = Map<Int, Int>()
  for z in 0..grid.size[2] - 1 {
    for y in 0..grid.size[1] - 1 {
      for x in 0..grid.size[0] - 1 {
        here = grid.index(x, y, z)
        is_inside = grid.distances[here] < 0.0
        if not grid.is_cut(here, strides) { continue }
        spot_in[here] = spots.size
        spots.push(nearest_spot(pieces, grid.place(x, y, z) + 0.25))
        for axis in 0..3 {
          if (grid.distances[here + strides[axis]] < 0.0) == is_inside { continue }
          (u, v) = (strides[(axis + 1) % 3], strides[(axis + 2) % 3])
          around = if is_inside { [0, u, u + v, v] } else { [0, v, u + v, u] }
          quad = around.map(step => {
            spot_in.get(here - step) else panic("the cells around a cut edge are cut too")
          })

          triangles.push([quad[0], quad[1], quad[2]])
          triangles.push([quad[0], quad[2], quad[3]])
        }
      }
    }
  }

  Mesh { spots, triangles }
}

fn Grid.is_cut(self, node: Int, strides: [Int; 3]) -> Bool {
  (x, y, z) = (strides[0], strides[1], strides[2])
  is_inside = @distances[node] < 0.0
  [x, y, x + y, z, x + z, y + z, x + y + z].any(
    step => (@distances[node + step] < 0.0) != is_inside
  )
}

// Slides a point that's close to the surface onto it.
pub fn nearest_spot(pieces: [Piece], near: Point3) -> Spot {
  var slope = Point3.zero(), total = 0.0
  for corner in [xyz(1, 1, 1), xyz(1, -1, -1), xyz(-1, 1, -1), xyz(-1, -1, 1)] {
    sample = distance(pieces, near + corner * 0.1)
    slope += corner * sample
    total += sample
  }

  normal = slope.normalize_or_zero()
  Spot { at: near - normal * (total / 4.0), normal }
}
