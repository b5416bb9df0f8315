// Finds a way through a crowd of lumps that keeps to the creases between them.
import ./geometry { Point, xy }
import ./outline { Outline }

// How hard it is to cross each cell of a grid, whose cells are one unit wide.
pub type Terrain { origin: Point, columns: Int, costs: List<F64> }

// The terrain covers the box from `low` to `high`. `wall` lists the middles of a thick barrier.
pub fn Terrain.new(lumps: [Outline], wall: [Point], low: Point, high: Point) -> Terrain {
  (columns, rows) = (cells(high.x - low.x) + 1, cells(high.y - low.y) + 1)
  costs = List.filled_by(columns * rows, i => {
    at = low + xy(F64(i % columns), F64(i / columns))
    var depth = 0.0
    for lump in lumps { depth = max(depth, 1.0 - lump.nearest_edge(at).distance) }
    for middle in wall { depth = max(depth, 6.0 - (at - middle).length()) }
    1.0 + 0.5 * depth * depth
  })

  Terrain { origin: low, columns, costs }
}

fn cells(length: F64) -> Int { length.round().to_int() else panic("lengths are finite") }

fn Terrain.cell_at(self, at: Point) -> Int {
  cells(at.y - @origin.y) * @columns + cells(at.x - @origin.x)
}

// Returns the cheapest way between two points of the terrain, by Dijkstra's method.
pub fn Terrain.route(self, start: Point, end: Point) -> List<Point> {
  (first, last) = (@cell_at(start), @cell_at(end))
  var totals = List.filled(@costs.size, F64.infinity()), onward = List.filled(@costs.size, last)
  var frontier = Heap<(F64, Int)>()
  frontier.push((0.0, last), is_cheaper)
  totals[last] = 0.0
  while frontier.pop(is_cheaper) is some((total, cell)) and cell != first {
    for (across, down) in [(1, 0), (1, 1), (0, 1), (-1, 1), (-1, 0), (-1, -1), (0, -1), (1, -1)] {
      next = cell + down * @columns + across
      if not (0 <= cell % @columns + across < @columns and 0 <= next < @costs.size) { continue }
      through = total + @costs[next] * xy(F64(across), F64(down)).length()
      if through < totals[next] {
        (totals[next], onward[next]) = (through, cell)
        frontier.push((through, next), is_cheaper)
      }
    }
  }

  var way = List<Point>(), at = first
  while at != last {
    at = onward[at]
    way.push(@origin + xy(F64(at % @columns), F64(at / @columns)))
  }

  way
}

fn is_cheaper(first: (F64, Int), second: (F64, Int)) -> Bool { first.0 < second.0 }

test "a route goes between two lumps, and not over either" {
  lumps = [Outline.circle(xy(20, 30), 12.0), Outline.circle(xy(44.5, 30), 12.0)]
  way = Terrain(lumps, [], xy(0, 0), xy(70, 60)).route(xy(25, 5), xy(25, 55))
  expect way.last() == xy(25, 55)
  expect way.all(at => lumps.all(lump => lump.nearest_edge(at).distance > -0.6))
  expect way.any(at => (at - xy(32, 30)).length() < 1.5)
}
