// Puts one pen's lines in an order that keeps it from traveling far in the air.
import ./geometry { Point }

// Returns the lines in the order to draw them, with some of them reversed.
pub fn ordered(lines: [List<Point>], start: Point) -> List<List<Point>> {
  var route = nearest_first(lines, start)
  for _ in 0..3 { shorten_long_hops(edit route) }
  route.map(leg => if leg.is_reversed { lines[leg.line].reversed() } else { lines[leg.line] })
}

// One of the lines, drawn in one of its two directions.
data Leg { line: Size, start: Point, end: Point, is_reversed: Bool = false }

fn Leg.reversed(self) -> Leg {
  Leg { line: @line, start: @end, end: @start, is_reversed: not @is_reversed }
}

// Each leg starts as near as it can to where the one before it ended.
fn nearest_first(lines: [List<Point>], start: Point) -> List<Leg> {
  var waiting = Waiting(lines), route = List<Leg>(), pen = start
  for _ in 0..lines.size {
    leg = waiting.nearest(pen)
    waiting.remove(leg)
    waiting.remove(leg.reversed())
    route.push(leg)
    pen = leg.end
  }

  route
}

// In millimeters. Looking over the whole route for each of the many shorter hops would be slow.
const long_hop = 4.0

// Going to the nearest line leaves stragglers, which take long hops to come back for. Drawing the
// stretch between two hops backward changes only those two, so it's done where that saves the most.
fn shorten_long_hops(edit route: List<Leg>) {
  for i in 1..route.size {
    (from, to) = (route[i - 1].end, route[i].start)
    hop = (to - from).length()
    if hop < long_hop { continue }

    var partner = i, most_saved = 0.0
    for j in 1..route.size {
      (other_from, other_to) = (route[j - 1].end, route[j].start)

      // A saving needs one of the new hops to be shorter, which is quick to rule out.
      if min((other_from - from).length_squared(), (other_to - to).length_squared()) >= hop * hop {
        continue
      }

      saved = hop
        + (other_to - other_from).length()
        - (other_from - from).length()
        - (other_to - to).length()
      if j != i and saved > most_saved { (partner, most_saved) = (j, saved) }
    }

    edit stretch = route[min(i, partner)..max(i, partner)]
    stretch.reverse()
    for edit leg in stretch { leg = leg.reversed() }
  }
}

// The lines that are still to be drawn, in both directions, filed under the squares of the paper
// where they start. No square's list is empty.
type Waiting { squares: Map<(Int, Int), List<Leg>> = Map() }

// In millimeters.
const square_size = 3.0

fn square_at(at: Point) -> (Int, Int) {
  ((at.x / square_size).floor().to_int_clamped(), (at.y / square_size).floor().to_int_clamped())
}

fn Waiting.new(lines: [List<Point>]) -> Waiting {
  var waiting = Waiting {}
  for line, points in lines {
    forward = Leg { line, start: points[0], end: points[points.size - 1] }
    for leg in [forward, forward.reversed()] {
      waiting.squares.get_or_insert(square_at(leg.start), []).push(leg)
    }
  }

  waiting
}

fn Waiting.remove(edit self, leg: Leg) {
  square = square_at(leg.start)
  edit legs = @squares.get_or_insert(square, [])
  legs.retain(other => other.line != leg.line)
  if legs.is_empty() { _ = @squares.swap_remove(square) }
}

// Looks in a block of squares around the pen, which doubles until nothing outside it could be
// nearer.
fn Waiting.nearest(self, pen: Point) -> Leg {
  require not @squares.is_empty()

  (column, row) = square_at(pen)
  var reach = 1
  loop {
    var near = List<Leg>()
    for x in column - reach..=column + reach {
      for y in row - reach..=row + reach {
        if @squares.get((x, y)) is some(legs) { near.extend(legs) }
      }
    }

    if near.min_by(leg => (leg.start - pen).length_squared()) is some(leg)
        and (leg.start - pen).length() <= square_size * F64(reach) {
      return leg
    }

    reach *= 2
  }
}

fn as_points(pairs: [(u8, u8)]) -> List<Point> {
  pairs.map(((x, y)) => geometry.xy(F64(x), F64(y)))
}

type Corners = List<(u8, u8)> where it.size >= 2

test "at first, the pen always goes to the nearest end that's left" (all: List<Corners>) {
  lines = all.map(corners => as_points(corners))
  var left = List.filled_by(lines.size, i => i), pen = geometry.xy(100, 40)
  for leg in nearest_first(lines, pen) {
    ends = left.flat_map(i => lines[i].first_items(1) + lines[i].last_items(1))
    expect (leg.start - pen).length() == ends.map(end => (end - pen).length()).min()
    left.retain(i => i != leg.line)
    pen = leg.end
  }
}

test "every line is drawn once, with no more travel than going to the nearest takes" (
  all: List<Corners>,
) {
  var left = all.map(corners => as_points(corners)), saved = 0.0
  (plain, lines) = (nearest_first(left, Point.zero()), ordered(left, Point.zero()))
  for i, line in lines {
    position = left.find(line) else left.find(line.reversed()) else panic("a line that's left")
    _ = left.remove(position)
    if i > 0 {
      saved += (plain[i].start - plain[i - 1].end).length()
      saved -= (line[0] - lines[i - 1][lines[i - 1].size - 1]).length()
    }
  }

  expect left.is_empty() and saved > -1e-6
}
