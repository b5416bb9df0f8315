// A slow, exact model of what the eye sees, to judge drawings by. It follows one ray at a time
// through the triangles, and shares nothing with the depth maps.
import ./engraving { eye }
import ./geometry { Point, Point3, raised, xy }
import ./mesh { Mesh }
import ./plot { Pen, Stroke }

// A surface that a ray meets: its position among the surfaces, and how near to the eye it's met.
pub data Hit { surface: Size, nearness: F64 }

// A corner has its place on the page in x and y, and its nearness in z.
data Facet { surface: Size, corners: [Point3; 3] }

// The facets that may cover each unit square of the page.
pub type Sight { facets: List<Facet> = [], squares: Map<(Int, Int), List<Size>> = Map() }

pub fn square_at(at: Point) -> (Int, Int) {
  (at.x.floor().to_int_clamped(), at.y.floor().to_int_clamped())
}

// The squares that a box touches.
pub fn squares_in(low: Point, high: Point) -> List<(Int, Int)> {
  (first, last) = (square_at(low), square_at(high))
  var squares = List<(Int, Int)>()
  for x in first.0..=last.0 {
    for y in first.1..=last.1 { squares.push((x, y)) }
  }

  squares
}

pub fn Sight.new(surfaces: [Mesh]) -> Sight {
  var sight = Sight {}
  for surface, skin in surfaces {
    seen = skin.spots.map(spot => raised(eye.flatten(spot.at), spot.at.dot(eye.toward)))
    for triangle in skin.triangles {
      (a, b, c) = (seen[triangle[0]], seen[triangle[1]], seen[triangle[2]])
      for square in squares_in(a.min(b).min(c).xy(), a.max(b).max(c).xy()) {
        sight.squares.get_or_insert(square, []).push(sight.facets.size)
      }

      sight.facets.push(Facet { surface, corners: [a, b, c] })
    }
  }

  sight
}

// Everything above the table at a point of the page, nearest first.
pub fn Sight.hits(self, at: Point) -> List<Hit> {
  var hits = List<Hit>()
  near = @squares.get(square_at(at)) else return hits
  for i in near {
    Facet { surface, corners } = @facets[i]
    (a, b, c) = (corners[0].xy() - at, corners[1].xy() - at, corners[2].xy() - at)
    (u, v, w) = (b.cross(c), c.cross(a), a.cross(b))
    total = u + v + w
    if total.abs() < 1e-12 or u / total < 0.0 or v / total < 0.0 or w / total < 0.0 { continue }
    nearness = (u * corners[0].z + v * corners[1].z + w * corners[2].z) / total
    if at.y * eye.down.z + nearness * eye.toward.z >= 0.0 { hits.push(Hit { surface, nearness }) }
  }

  hits.sorted_by(hit => -hit.nearness)
}

// The surface that's seen at a point of the page, or none for the bare table.
pub fn Sight.front(self, at: Point) -> Size? { @hits(at).first()?.surface }

// How far a stroke may overshoot an edge, or stop short of it.
pub const overshoot = 0.22

// Whether something is true at a point, and as far around it as a stroke may overshoot.
pub fn holds_around(at: Point, holds: fn(Point) -> Bool) -> Bool {
  holds(at) and around.all(offset => holds(at + offset * overshoot))
}

const around: List<Point> = geometry.disc(3, 12)

// Points close together along everything that a pen draws.
pub fn ink_of(all: [Stroke], pen: Pen) -> List<Point> {
  strokes = all.filter(stroke => stroke.pen == pen)
  strokes.flat_map(stroke => geometry.resampled(stroke.points, 0.3) + stroke.points.last_items(1))
}
