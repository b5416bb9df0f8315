// Finds words and lines on a finished page, from its strokes alone.
import ./geometry { Point, distance_to_segment, fraction, xy }
import ./lettering
import ./plot { Page, Pen, Stroke }
import ./ruler { millimeter }
import ./sight { square_at, squares_in }

// Words on the page, the corners of the box that they were set in, and which strokes they are.
pub data Writing { pen: Pen, low: Point, high: Point, first_stroke: Int, last_stroke: Int }

pub fn Writing.middle(self) -> Point { @low.mix(@high, 0.5) }

// The box, grown so that the ink of any stroke outside it can't touch the words.
pub fn Writing.inked(self, scale: F64) -> Writing {
  pen_width = xy(0.35, 0.35) * millimeter(scale)
  Writing { ..self, low: @low - pen_width, high: @high + pen_width }
}

// Returns every place where these words are written, at any size, and not as part of longer ones.
pub fn find_words(all: [Stroke], words: Str) -> List<Writing> {
  var sample = Page(1000.0), found = List<Writing>()
  lettering.write(edit sample, :black, words, xy(0, 6), 6.0)
  count = sample.strokes.size
  for first in 0..=all.size - count {
    strokes = all[first..first + count]
    (low, scale) = fit(strokes, sample.strokes) else continue
    high = low + xy(lettering.width(words, 6.0), 6) * scale
    writing = Writing {
      pen: strokes[0].pen,
      low,
      high,
      first_stroke: first,
      last_stroke: first + count - 1,
    }

    if not runs_on(writing, all) { found.push(writing) }
  }

  found
}

// If the strokes are a copy of the sample, returns where its origin went and how it was scaled.
fn fit(strokes: [Stroke], sample: [Stroke]) -> (Point, F64)? {
  // Nearly every candidate is ruled out by the slant of a stroke, which is quick to see.
  for i, stroke in strokes {
    turn = span(strokes[i..i + 1]).normalize_or_zero() - span(sample[i..i + 1]).normalize_or_zero()
    if stroke.pen != strokes[0].pen or turn.length() > 1e-6 { return none }
  }

  scale = reach(strokes) / reach(sample)
  origin = strokes[0].points[0] - sample[0].points[0] * scale
  for i, stroke in strokes {
    line = stroke.points.map(at => (at - origin) / scale)
    if not (follows(line, sample[i].points) and follows(sample[i].points, line)) { return none }
  }

  (origin, scale)
}

// The way from where the pen first comes down to where it last lifts.
fn span(strokes: [Stroke]) -> Point {
  last = strokes[strokes.size - 1].points
  last[last.size - 1] - strokes[0].points[0]
}

// A measure of size. The ends of strokes are exact, but an 8 ends where it began.
fn reach(strokes: [Stroke]) -> F64 {
  between_ends = span(strokes).length()
  if between_ends > 0.0 { between_ends } else { geometry.length_of(strokes[0].points) }
}

fn follows(points: [Point], line: [Point]) -> Bool {
  fine = geometry.resampled(line, 0.05)
  points.all(at => fine.any(near => (near - at).length() < 0.2))
}

// Whether the pen's stroke before these words, or its next one, is beside them on the same line.
fn runs_on(writing: Writing, all: [Stroke]) -> Bool {
  half = (writing.high - writing.low) / 2.0
  [writing.first_stroke - 1, writing.last_stroke + 1].any(i => {
    stroke = all.get(i) else return false

    // A label's pointer may be level with its name, but then it's wider than any letter.
    if span([stroke]).x.abs() > 1.4 * half.y { return false }
    offset = (stroke.points[0] - writing.middle()).abs()
    stroke.pen == writing.pen and offset.y < 1.1 * half.y and 0.3 < offset.x - half.x < 5.0 * half.y
  })
}

data Segment { stroke: Size, pen: Pen, start: Point, end: Point }

// A page's strokes, filed under the unit squares that they may touch.
pub type Ink { squares: Map<(Int, Int), List<Segment>> = Map() }

// A stroke is simplified as it's drawn, which moves it by up to 0.02.
const on_the_line = 0.03

pub fn Ink.new(page: Page) -> Ink {
  var ink = Ink {}
  for number, stroke in page.strokes {
    for i in 1..stroke.points.size {
      (start, end) = (stroke.points[i - 1], stroke.points[i])
      for square in squares_in(start.min(end) - on_the_line, start.max(end) + on_the_line) {
        ink.squares.get_or_insert(square, [])
          .push(Segment { stroke: number, pen: stroke.pen, start, end })
      }
    }
  }

  ink
}

// The share of these points that a pen passes through.
pub fn Ink.share(self, pen: Pen, points: [Point]) -> F64 {
  inked = points.count(at => {
    near = @squares.get(square_at(at)) else return false
    near.any(
      line => line.pen == pen and distance_to_segment(at, line.start, line.end) < on_the_line
    )
  })

  fraction(inked, points.size)
}

// Whether a pen passes within this reach of a point.
pub fn Ink.is_near(self, pen: Pen, at: Point, reach: F64) -> Bool {
  squares_in(at - xy(reach, reach), at + xy(reach, reach)).any(square => {
    near = @squares.get(square) else return false
    near.any(line => line.pen == pen and distance_to_segment(at, line.start, line.end) <= reach)
  })
}

// A trail that passes under another is at most this far from one of its threads, which is 0.75 mm.
// They're up to 1.2 mm apart, and a stroke may stop a little short of an edge.
pub fn passing(scale: F64) -> F64 { 0.75 * millimeter(scale) }

// Whether nothing else is drawn in the box around some words.
pub fn Ink.leaves_clear(self, writing: Writing) -> Bool {
  squares_in(writing.low, writing.high).all(square => {
    near = @squares.get(square) else return true
    near.all(line => {
      writing.first_stroke <= line.stroke <= writing.last_stroke
        or geometry.resampled([line.start, line.end], 0.2)
          .all(at => at.max(writing.low).min(writing.high) != at)
    })
  })
}

// Returns the places where two of a pen's strokes cross, some of them more than once.
pub fn Ink.crossings(self, pen: Pen) -> List<Point> {
  var found = List<Point>()
  for _, near in @squares {
    lines = near.filter(line => line.pen == pen)
    for first in lines {
      for second in lines.filter(line => line.stroke < first.stroke) {
        (along, across) = (first.end - first.start, second.end - second.start)
        offset = second.start - first.start
        shares = [offset.cross(across), offset.cross(along)].map(area => area / along.cross(across))
        if shares.all(share => 0.0 < share < 1.0) { found.push(first.start + along * shares[0]) }
      }
    }
  }

  found
}

test "strokes cross only where two of one pen pass through each other" {
  var page = Page(200.0)
  page.draw(:black, [xy(10, 10.5), xy(30, 10.5)])
  page.draw(:black, [xy(12.5, 5), xy(12.5, 15)])
  page.draw(:black, [xy(20, 5), xy(20, 10.4)])
  page.draw(:slate, [xy(25, 5), xy(25, 15)])
  expect Ink(page).crossings(:black) == [xy(12.5, 10.5)]
}

test "words are found where they're written, and nothing like them is" {
  var page = Page(200.0)
  lettering.write_centered(edit page, :slate, "15 of 11 sneezes", xy(80, 40), 2.6)
  [found] = find_words(page.strokes, "15 of 11 sneezes") else panic("found once")
  expect found.pen == :slate and (found.middle() - xy(80, 40)).length() < 0.5
  expect find_words(page.strokes, each("16 of 11 sneezes", "5 of 11 sneezes", "15 of 11"))
    .is_empty()

  expect Ink(page).leaves_clear(found)
  page.draw(:black, [xy(70, 10), xy(70, 90)])
  expect not Ink(page).leaves_clear(found)
}
