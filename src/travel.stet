// Puts one pen's lines in an order that keeps it from traveling far in the air.
import ./geometry { Point }

// Returns the lines, some of them reversed, so that each starts as near as it can to where the one
// before it ended.
pub fn ordered(lines: [List<Point>], start: Point) -> List<List<Point>> {
  var waiting = Waiting(lines), route = List<List<Point>>(), pen = start
  for _ in 0..lines.size {
    end = waiting.nearest(pen)
    line = lines[end.line]
    waiting.remove(line[0], end.line)
    waiting.remove(line[line.size - 1], end.line)
    route.push(if end.is_last { line.reversed() } else { line })
    pen = line[if end.is_last { 0 } else { line.size - 1 }]
  }

  route
}

data End { at: Point, line: Size, is_last: Bool }

// The ends of the lines that are still to be drawn, filed under squares of the paper. No square's
// list is empty.
type Waiting { squares: Map<(Int, Int), List<End>> = Map() }

// In millimeters.
const square_size = 3.0

fn square_at(at: Point) -> (Int, Int) {
  ((at.x / square_size).floor().to_int_clamped(), (at.y / square_size).floor().to_int_clamped())
}

fn Waiting.new(lines: [List<Point>]) -> Waiting {
  var waiting = Waiting {}
  for line, points in lines {
    for (at, is_last) in [(points[0], false), (points[points.size - 1], true)] {
      waiting.squares.get_or_insert(square_at(at), []).push(End { at, line, is_last })
    }
  }

  waiting
}

fn Waiting.remove(edit self, at: Point, line: Size) {
  square = square_at(at)
  edit ends = @squares.get_or_insert(square, [])
  ends.retain(end => end.line != line)
  if ends.is_empty() { _ = @squares.swap_remove(square) }
}

// Looks in a block of squares around the pen, which doubles until nothing outside it could be
// nearer.
fn Waiting.nearest(self, pen: Point) -> End {
  require not @squares.is_empty()

  (column, row) = square_at(pen)
  var reach = 1
  loop {
    var near = List<End>()
    for x in column - reach..=column + reach {
      for y in row - reach..=row + reach {
        if @squares.get((x, y)) is some(ends) { near.extend(ends) }
      }
    }

    if near.min_by(end => (end.at - pen).length_squared()) is some(end)
        and (end.at - pen).length() <= square_size * F64(reach) {
      return end
    }

    reach *= 2
  }
}

fn as_points(pairs: [(u8, u8)]) -> List<Point> {
  pairs.map(((x, y)) => geometry.xy(F64(x), F64(y)))
}

type Corners = List<(u8, u8)> where it.size >= 2

test "every line is drawn once, and the pen always goes to the nearest end" (all: List<Corners>) {
  var left = all.map(corners => as_points(corners)), pen = geometry.xy(100, 40)
  for line in ordered(left, pen) {
    ends = left.flat_map(other => other.first_items(1) + other.last_items(1))
    expect (line[0] - pen).length() == ends.map(end => (end - pen).length()).min()

    position = left.find(line) else left.find(line.reversed()) else panic("a line that's left")
    _ = left.remove(position)
    pen = line[line.size - 1]
  }

  expect left.is_empty()
}
