// Lays a page on the paper that it's plotted on, and cuts it where sheets meet.
import ./geometry { Point, xy }
import ./lettering
import ./paper { Layout, Paper, Sheets, border }
import ./plot { Page, Pen, Sheet, Stroke }
import ./units { millimeters_per_unit, page_height_in_millimeters }

// Places are worked out in the steps that the file is written in. A whole number of them is exact.
const steps_per_millimeter = 100.0

fn in_steps(size: (Int, Int)) -> Point { xy(F64(size.0), F64(size.1)) * steps_per_millimeter }

// Returns the sheets row by row, from the top left.
pub fn lay_out(page: Page, layout: Layout) -> List<Sheet> {
  // A sheet's file is named for its row and column, so there's none but those that were asked for.
  claim every sheet in result {
    1 <= sheet.row <= layout.sheets.rows and 1 <= sheet.column <= layout.sheets.columns
  }

  Sheets { columns, rows } = layout.sheets
  var sheets = List.filled_by(columns * rows, i => {
    Sheet { paper: layout.paper, row: i / columns + 1, column: i % columns + 1 }
  })

  inside = in_steps(paper.joined_area(layout.paper, Sheets {}))
  for stroke in page.strokes {
    for piece in cut(centered(stroke.points, layout), inside, layout.sheets) {
      origin = xy(F64(piece.column), F64(piece.row)).times(inside) - in_steps((border, border))
      points = piece.points.map(at => (at - origin) / steps_per_millimeter)
      sheets[piece.row * columns + piece.column].strokes.push(Stroke { pen: stroke.pen, points })
    }
  }

  if layout.sheets.are_several() {
    for edit sheet in sheets {
      sheet.strokes.append(trim_marks(sheet.paper) + position_note(sheet))
    }
  }

  sheets
}

// How far the trim marks keep from the paper's edge.
const edge_gap = 3.5

// A line along each side, just outside where to cut, so that it comes off with the border. Marks at
// the corners alone would send the pen farther in the air than it draws.
fn trim_marks(size: Paper) -> List<Stroke> {
  (width, height, inset) = (F64(size.width), F64(size.height), F64(border) - Pen.black.width)
  var marks = List<Stroke>()
  for x in [inset, width - inset] {
    marks.push(Stroke { pen: :black, points: [xy(x, edge_gap), xy(x, height - edge_gap)] })
  }

  for y in [inset, height - inset] {
    marks.push(Stroke { pen: :black, points: [xy(edge_gap, y), xy(width - edge_gap, y)] })
  }

  marks
}

// It's written in the top border, 3 mm tall.
fn position_note(sheet: Sheet) -> List<Stroke> {
  lines = lettering.lines("row {sheet.row}, column {sheet.column}", xy(14, 7.5), 3.0)
  lines.map(line => Stroke.along(:black, line))
}

// Where points of the page fall in the area inside the borders, in whole steps from its corner.
fn centered(points: [Point], layout: Layout) -> List<Point> {
  area = in_steps(paper.joined_area(layout.paper, layout.sheets))
  full_size = in_steps((layout.page_width, page_height_in_millimeters))
  corner = (area - full_size * layout.scale()) / 2.0
  steps_per_unit = steps_per_millimeter * millimeters_per_unit * layout.scale()
  placed = points.map(at => (corner + at * steps_per_unit).map(F64.round))
  if not placed.all(at => 0.0 <= at.x <= area.x and 0.0 <= at.y <= area.y) {
    panic("the drawing stays out of the border")
  }

  placed
}

// A stretch of a line that lies on one sheet. Its row and column are counted from 0.
data Piece { row: Int, column: Int, points: List<Point> }

// `inside` is the size of a trimmed sheet. A segment that runs along a seam belongs to the sheet
// below it, or to its right.
fn cut(line: [Point], inside: Point, sheets: Sheets) -> List<Piece> {
  var pieces = List<Piece>()
  points = with_crossings(line, inside, sheets)
  for i in 1..points.size {
    place = points[i - 1].mix(points[i], 0.5).over(inside)
    row = min(place.y.to_int_clamped(), sheets.rows - 1)
    column = min(place.x.to_int_clamped(), sheets.columns - 1)
    carries_on = pieces.last() is some(last) and last.row == row and last.column == column
    if not carries_on { pieces.push(Piece { row, column, points: [points[i - 1]] }) }
    pieces[pieces.size - 1].points.push(points[i])
  }

  pieces
}

// Adds a point wherever the line crosses a seam. It's rounded here, once, so that the sheets on
// both sides have the very same one.
fn with_crossings(line: [Point], inside: Point, sheets: Sheets) -> List<Point> {
  var points: List<Point> = [line[0]]
  for i in 1..line.size {
    (start, end) = (line[i - 1], line[i])
    var shares = List<F64>()
    for (axis, count) in [(0, sheets.columns), (1, sheets.rows)] {
      (from, to) = (start.component(axis), end.component(axis))
      for n in 1..count {
        seam = F64(n) * inside.component(axis)
        if min(from, to) < seam < max(from, to) { shares.push((seam - from) / (to - from)) }
      }
    }

    for share in shares.sorted_by(share => share) {
      points.push(start.mix(end, share).map(F64.round))
    }

    points.push(end)
  }

  points.dedup()
  points
}
