// Pen strokes, and the SVG files that a plotter draws them from. A page is a day's whole drawing,
// and a sheet is one piece of paper, which has all or part of the page on it.
import markup
import ./geometry { Point }
import ./paper { Paper }
import ./travel
import ./units { page_height }

// The pens are listed in the order to plot them, from light to dark. Widths are in millimeters.
pub table Pen | color: Str | width: F64 {
  ochre       | "#cf962f"  | 0.3
  slate       | "#717d84"  | 0.25
  sanguine    | "#b5432a"  | 0.35
  black       | "#221a17"  | 0.25
}

pub data Stroke { pen: Pen, points: List<Point> } where points.size >= 2

// A stroke along a line, without the points that make no visible difference to it.
pub fn Stroke.along(pen: Pen, line: [Point]) -> Stroke {
  Stroke { pen, points: geometry.simplified(line, 0.02) }
}

// Its width and its strokes are in the page's units. The pens don't grow or shrink with `scale`, so
// a distance that has to stay the same on paper is divided by it.
pub type Page {
  pub readonly width: F64,
  pub readonly scale: F64,
  pub readonly strokes: List<Stroke> = [],
}

pub fn Page.new(width: F64, scale: F64 = 1.0) -> Page { Page { width, scale } }

pub fn Page.draw(edit self, pen: Pen, points: [Point]) {
  require points.size >= 2

  is_on_page = points.all(point => 0.0 <= point.x <= @width and 0.0 <= point.y <= page_height)
  if not is_on_page { panic("the layout keeps every stroke on the page") }
  @strokes.push(Stroke.along(pen, points))
}

// A piece of paper, and what's plotted on it, in millimeters from its corner. Rows and columns are
// counted from 1.
pub data Sheet { paper: Paper, row: Int = 1, column: Int = 1, strokes: List<Stroke> = [] }

// What one of several sheets is saved as, given the name of the whole drawing.
pub fn Sheet.file_name(self, drawing: Str) -> Text {
  "{drawing.trim_suffix(".svg")}-r{@row}c{@column}.svg"
}

// Each pen gets a layer, numbered as plotting software expects. The paper's color is a style and
// not a shape, so that a plotter won't trace it.
pub fn Sheet.svg(self, title: Str, description: Str) -> Text {
  var layers = List<Html>(), pen_at = Point.zero()
  for pen in Pen.all {
    own = @strokes.filter(stroke => stroke.pen == pen)
    lines = travel.ordered(own.map(stroke => stroke.points), pen_at)
    layers.push(layer(pen, lines))
    if lines.last() is some(line) { pen_at = line[line.size - 1] }
  }

  document: Html = """
    <svg xmlns="http://www.w3.org/2000/svg" xmlns:inkscape="http://www.inkscape.org/namespaces/inkscape"
      width="{@paper.width}mm" height="{@paper.height}mm" viewBox="0 0 {@paper.width} {@paper.height}"
      style="background:#faf5ea" fill="none" stroke-linecap="round" stroke-linejoin="round">
    <title>{title}</title>
    <desc>{description}</desc>
    {layers}</svg>

    """

  document.text()
}

fn layer(pen: Pen, lines: [List<Point>]) -> Html {
  label = markup.attribute_text("{Int(pen) + 1} {pen.name}")
  paths: List<Html> = lines.map(line => path(line))
  """
    <g id="{pen.name}" inkscape:groupmode="layer" inkscape:label="{label}" stroke="{pen.color}" stroke-width="{pen.width}">
    {paths}</g>

    """
}

fn path(points: [Point]) -> Html {
  pairs = points.map(point => "{point.x.to_fixed(2)},{point.y.to_fixed(2)}")
  "<path d=\"M{pairs.join(" ")}\"/>\n"
}

fn a3_with(strokes: [Stroke]) -> Sheet {
  Sheet { paper: Paper { width: 420, height: 297 }, strokes }
}

test "the file has the paper's size, and a stroke is in its pen's layer" {
  stroke = Stroke { pen: :sanguine, points: [geometry.xy(0, 210), geometry.xy(210, 42.5)] }
  svg = a3_with([stroke]).svg("Cats & dogs", "")
  expect svg.contains(`width="420mm" height="297mm" viewBox="0 0 420 297"`)

  lines = svg.lines()
  at = lines.find_where(line => line.contains("3 sanguine")) else panic("no layer")
  expect lines[at + 1] == `<path d="M0.00,210.00 210.00,42.50"/>`
  expect lines.count(line => line.starts_with("<path")) == 1
  expect lines.has("<title>Cats &amp; dogs</title>")
}

test "every stroke reaches the file once, in its own pen's layer" (lines: List<(Pen, u8, u8)>) {
  var strokes = List<Stroke>(), expected = List<Text>()
  for (pen, x, y) in lines {
    strokes.push(Stroke { pen, points: [geometry.xy(F64(x), F64(y)), geometry.xy(0, 0)] })
    expected.push("{pen.name} 0.00,0.00 {x}.00,{y}.00")
  }

  var layer: Text = "", found = List<Text>()
  for line in a3_with(strokes).svg("", "").lines() {
    value = line.split('"').get(1) else continue
    if line.starts_with("<g ") { layer = value }

    // A stroke may be drawn from either end.
    ends = value.trim_prefix("M").words().list().sorted()
    if line.starts_with("<path ") { found.push("{layer} {ends.join(" ")}") }
  }

  expect found.sorted() == expected.sorted()
}

test "a sheet is named for its drawing, less any final .svg, and its row and column" {
  (drawing, expected) = each(
    ("day.svg", "day-r1c2.svg"),
    ("day", "day-r1c2.svg"),
    ("day.png", "day.png-r1c2.svg"),
    ("a.svg/b.svg.svg", "a.svg/b.svg-r1c2.svg"),
    (".svg", "-r1c2.svg"),
  )

  expect Sheet { ..a3_with([]), column: 2 }.file_name(drawing) == expected
}
