import runtime
import sim
import tasks
import ./paper { SheetCount }
import ./reading { find_words }
import ./ruler { millimeter }
import ./sight

// A page with one stroke, whose points are given in millimeters on the page at full size.
fn page_with(points: [Point]) -> Page {
  var page = Page(642.1)
  page.draw(:sanguine, points.map(at => at * millimeter(1.0)))
  page
}

fn is_near(points: [Point], expected: [Point]) -> Bool {
  points.size == expected.size
    and List.filled_by(points.size, i => points[i] - expected[i]).all(gap => gap.length() < 1e-9)
}

test "the page is centered on the paper, and scaled alike in both directions" {
  (size, expected) = each(
    ("A3", [xy(16.95, 12), xy(403.05, 12), xy(210, 148.5)]),
    ("400x1000", [xy(12.89, 367.7), xy(387.11, 367.7), xy(200, 500)]),
    ("1200x1200", [xy(154.5, 285), xy(1045.5, 285), xy(600, 600)]),
  )

  layout = Layout.fitted(594, Paper.read(size) else panic("valid paper"), Sheets {})
  sheet = lay_out(page_with([xy(0, 0), xy(594, 0), xy(297, 210)]), layout)[0]
  expect is_near(sheet.strokes[0].points, expected)
}

test "at full size the page is the paper, and a stroke in its border stops the drawing" {
  (end, is_inside) = each(
    (xy(10, 10), true),
    (xy(584, 410), true),
    (xy(9.9, 50), false),
    (xy(50, 9.9), false),
    (xy(584.1, 50), false),
    (xy(50, 410.1), false),
  )

  sim.allow_panics(1)
  sheet = tasks.isolated(
    () => lay_out(page_with([xy(99, 99), end]), Layout.full_size(594))[0]
  ) catch _ {
    expect not is_inside and runtime.last_stop() is some(stop) and stop.message.contains("border")
    return
  }

  expect is_inside and is_near(sheet.strokes[0].points, [xy(99, 99), end])
}

// Seams fall at every sixth of the page's width and every half of its height on many layouts, so a
// corner often lies on one, or a step or two beside it.
type Twelfths = Int where 0 <= it <= 12
type Nudge = Int where 0 <= it <= 4
data Corner { across: Twelfths, down: Twelfths, nudges: (Nudge, Nudge) }
type Corners = List<Corner> where 2 <= it.size <= 6

fn Corner.on_page(self) -> Point {
  nudge = xy(F64(@nudges.0 - 2), F64(@nudges.1 - 2)) / 100.0
  (xy(49.5 * F64(@across), 35.0 * F64(@down)) + nudge).max(xy(0, 0)).min(xy(594, 420))
}

data Segment { pen: Pen, start: Point, end: Point }

// What's on the sheets once they're trimmed and joined, in hundredths of a millimeter.
fn trimmed_and_joined(sheets: [Sheet]) -> List<Segment> {
  var segments = List<Segment>()
  for sheet in sheets {
    inside = xy(F64(sheet.paper.width - 20), F64(sheet.paper.height - 20))
    corner = xy(F64(sheet.column - 1), F64(sheet.row - 1)).times(inside)
    for stroke in sheet.strokes.filter(stroke => stroke.pen != :black) {
      trimmed = stroke.points.map(at => at - 10.0)
      expect trimmed.all(at => 0.0 <= at.x <= inside.x and 0.0 <= at.y <= inside.y)
      points = trimmed.map(at => ((corner + at) * 100.0).map(F64.round))
      for i in 1..points.size {
        segments.push(Segment { pen: stroke.pen, start: points[i - 1], end: points[i] })
      }
    }
  }

  segments
}

// Whether the pieces, each used once, join up into just these segments. Where a stroke retraces
// itself, more than one piece can lead onward, so each is tried.
fn join_into(pieces: [Segment], wholes: [Segment], at: Point) -> Bool {
  whole = wholes.first() else return pieces.is_empty()
  if at == whole.end { return join_into(pieces, wholes[1..], at) }
  for i, piece in pieces {
    leads_onward = piece.pen == whole.pen
      and piece.start == at
      and (whole.end - piece.end).length() < (whole.end - at).length()
      and geometry.distance_to_segment(piece.end, whole.start, whole.end) <= 0.5
    if leads_onward and join_into(pieces[..i] + pieces[i + 1..], wholes, piece.end) { return true }
  }

  false
}

test "trimmed and joined, the sheets are what one sheet of the same area gets" (
  corners: Corners,
  columns: SheetCount,
  rows: SheetCount,
) {
  (width, height) = each((600, 420), (900, 636), (324, 1164))
  size = Paper { width: width / columns + 20, height: height / rows + 20 }
  several = Layout.fitted(594, size, Sheets { columns, rows })
  single = Layout.fitted(594, Paper { width: width + 20, height: height + 20 }, Sheets {})
  page = page_with(corners.map(corner => corner.on_page()))
  wholes = trimmed_and_joined(lay_out(page, single))
  start = wholes.first()?.start else Point.zero()
  expect join_into(trimmed_and_joined(lay_out(page, several)), wholes, start)
}

test "a stroke is cut at a seam, and not where it only touches one or runs along it" {
  layout = Layout.fitted(594, Paper { width: 317, height: 230 }, Sheets { columns: 2, rows: 2 })
  (line, counts) = each(
    ([xy(200, 100), xy(400, 100), xy(200, 400)], [1, 1, 1, 1]),
    ([xy(400, 100), xy(297, 150), xy(400, 200)], [0, 1, 0, 0]),
    ([xy(200, 100), xy(297, 150), xy(200, 200)], [1, 0, 0, 0]),
    ([xy(297, 100), xy(297, 150), xy(297, 300)], [0, 1, 0, 1]),
    ([xy(197, 110), xy(297, 210), xy(397, 310)], [1, 0, 0, 1]),
  )

  sheets = lay_out(page_with(line), layout)
  expect sheets.map(sheet => (sheet.row, sheet.column)) == [(1, 1), (1, 2), (2, 1), (2, 2)]
  expect sheets.map(sheet => sheet.strokes.count(stroke => stroke.pen == :sanguine)) == counts
}

test "each of several sheets has trim marks and its row and column in its border, and one has neither" {
  (size, sheets) = each(
    (Paper { width: 100, height: 100 }, Sheets { columns: 4, rows: 4 }),
    (Paper { width: 1200, height: 130 }, Sheets { columns: 1, rows: 2 }),
    (Paper { width: 420, height: 297 }, Sheets { columns: 3, rows: 1 }),
  )

  expect lay_out(
    Page(642.1),
    Layout.fitted(594, Paper { width: 420, height: 297 }, Sheets {}),
  )[0].strokes == []
  for sheet in lay_out(Page(642.1), Layout.fitted(594, size, sheets)) {
    (far, half_pen) = (xy(F64(size.width), F64(size.height)), 0.125)
    expect sheet.strokes.all(stroke => stroke.pen == :black)

    ink = sight.ink_of(sheet.strokes, :black)
    for at in ink {
      from_edges = at.min(far - at)
      expect 3.0 + half_pen <= min(from_edges.x, from_edges.y) <= 10.0 - half_pen
    }

    for corner in [xy(10, 10), xy(far.x - 10.0, 10), xy(10, far.y - 10.0), far - 10.0] {
      expect ink.any(at => (at - corner).length() < 0.3)
    }

    expect find_words(sheet.strokes, "row {sheet.row}, column {sheet.column}").size == 1
  }
}
