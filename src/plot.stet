// Pen strokes on a sheet, and the SVG file that a plotter draws them from.
import markup
import ./geometry { Point }
import ./travel

// The pens are listed in the order to plot them, from light to dark. Widths are in millimeters.
pub table Pen | color: Str | width: F64 {
  ochre       | "#cf962f"  | 0.3
  slate       | "#717d84"  | 0.25
  sanguine    | "#b5432a"  | 0.35
  black       | "#221a17"  | 0.25
}

// At full size, every sheet is as high as A2 paper, and as wide as its day needs.
pub const sheet_height = 454.0
const paper_height = 420.0
pub const millimeters_per_unit = paper_height / sheet_height

pub data Stroke { pen: Pen, points: List<Point> } where points.size >= 2

// `scale` is how large it will be plotted, where 1 is full size. The pens don't grow or shrink with
// it, so a distance that has to stay the same on paper is divided by it.
pub type Sheet {
  pub readonly width: F64,
  pub readonly scale: F64,
  pub readonly strokes: List<Stroke> = [],
}

pub fn Sheet.new(width: F64, scale: F64 = 1.0) -> Sheet { Sheet { width, scale } }

pub fn Sheet.draw(edit self, pen: Pen, points: [Point]) {
  require points.size >= 2

  is_on_paper = points.all(point => 0.0 <= point.x <= @width and 0.0 <= point.y <= sheet_height)
  if not is_on_paper { panic("the layout keeps every stroke on the paper") }
  @strokes.push(Stroke { pen, points: geometry.simplified(points, 0.02) })
}

// Each pen gets a layer, numbered as plotting software expects. The paper's color is a style and
// not a shape, so that a plotter won't trace it.
pub fn Sheet.svg(self, title: Str, description: Str) -> Text {
  paper_width = (@width * millimeters_per_unit).round()
  var layers = List<Html>(), pen_at = Point.zero()
  for pen in Pen.all {
    own = @strokes.filter(stroke => stroke.pen == pen)
    lines =
      travel.ordered(own.map(stroke => stroke.points.map(at => at * millimeters_per_unit)), pen_at)
    layers.push(layer(pen, lines))
    if lines.last() is some(line) { pen_at = line[line.size - 1] }
  }

  document: Html = """
    <svg xmlns="http://www.w3.org/2000/svg" xmlns:inkscape="http://www.inkscape.org/namespaces/inkscape"
      width="{paper_width}mm" height="{paper_height}mm" viewBox="0 0 {paper_width} {paper_height}"
      style="background:#faf5ea" fill="none" stroke-linecap="round" stroke-linejoin="round">
    <title>{title}</title>
    <desc>{description}</desc>
    {layers}</svg>

    """

  document.text()
}

fn layer(pen: Pen, lines: [List<Point>]) -> Html {
  label = markup.attribute_text("{Int(pen) + 1} {pen.name}")
  paths: List<Html> = lines.map(line => path(line))
  """
    <g id="{pen.name}" inkscape:groupmode="layer" inkscape:label="{label}" stroke="{pen.color}" stroke-width="{pen.width}">
    {paths}</g>

    """
}

fn path(points: [Point]) -> Html {
  pairs = points.map(point => "{point.x.to_fixed(2)},{point.y.to_fixed(2)}")
  "<path d=\"M{pairs.join(" ")}\"/>\n"
}

test "a stroke is scaled to the paper, in its pen's layer" {
  var sheet = Sheet(297.0)
  sheet.draw(:sanguine, [geometry.xy(0, 227), geometry.xy(1, 228), geometry.xy(227, 454)])
  lines = sheet.svg("Cats & dogs", "").lines()
  at = lines.find_where(line => line.contains("3 sanguine")) else panic("no layer")
  expect lines[at + 1] == `<path d="M0.00,210.00 210.00,420.00"/>`
  expect lines.count(line => line.starts_with("<path")) == 1
  expect lines.has("<title>Cats &amp; dogs</title>")
}

test "every stroke reaches the file once, in its own pen's layer" (lines: List<(Pen, u8, u8)>) {
  var sheet = Sheet(297.0), expected = List<Text>()
  for (pen, x, y) in lines {
    sheet.draw(pen, [geometry.xy(F64(x), F64(y)) * (454.0 / 420.0), geometry.xy(0, 0)])
    expected.push("{pen.name} 0.00,0.00 {x}.00,{y}.00")
  }

  var layer: Text = "", found = List<Text>()
  for line in sheet.svg("", "").lines() {
    value = line.split('"').get(1) else continue
    if line.starts_with("<g ") { layer = value }

    // A stroke may be drawn from either end.
    ends = value.trim_prefix("M").words().list().sorted()
    if line.starts_with("<path ") { found.push("{layer} {ends.join(" ")}") }
  }

  expect found.sorted() == expected.sorted()
}
