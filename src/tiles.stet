// Lays a drawing on the paper that it's plotted on.
import ./geometry { Point, xy }
import ./paper { Layout, border, page_height }
import ./plot { Sheet, Stroke, Tile, millimeters_per_unit }

// Places are worked out in the steps that the file is written in. A whole number of them is exact.
const steps_per_millimeter = 100.0

fn in_steps(size: (Int, Int)) -> Point { xy(F64(size.0), F64(size.1)) * steps_per_millimeter }

pub fn lay_out(sheet: Sheet, layout: Layout) -> Tile {
  strokes = sheet.strokes.map(stroke => {
    points =
      centered(stroke.points, layout).map(at => at / steps_per_millimeter + xy(1, 1) * F64(border))
    Stroke { pen: stroke.pen, points }
  })

  Tile { paper: layout.paper, strokes }
}

// Where points of the page fall in the area inside the border, in whole steps from its corner.
fn centered(points: [Point], layout: Layout) -> List<Point> {
  area = in_steps(paper.joined_area(layout.paper, layout.sheets))
  corner = (area - in_steps((layout.page_width, page_height)) * layout.scale()) / 2.0
  steps_per_unit = steps_per_millimeter * millimeters_per_unit * layout.scale()
  placed = points.map(at => (corner + at * steps_per_unit).map(F64.round))
  if not placed.all(at => 0.0 <= at.x <= area.x and 0.0 <= at.y <= area.y) {
    panic("the drawing stays out of the border")
  }

  placed
}
