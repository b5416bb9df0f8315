// Single-stroke capitals, since a plotter can't draw a font.
import ./geometry { Point, xy }
import ./plot { Page, Pen }
import ./units

// A glyph is a list of strokes, and a stroke is a list of digit pairs: x from 0 to 4, and then y
// from 0 at the top to 6 on the baseline. A stroke that begins with ~ has its corners rounded.
table glyph(character: u8) -> Str? {
  'A'  => "062046 1434"
  'B'  => "0006 ~0030413303 ~033344453606"
  'C'  => "~4130100204163645"
  'D'  => "0006 ~003042443606"
  'E'  => "40000646 0333"
  'F'  => "400006 0333"
  'G'  => "~41301002041646 464323"
  'H'  => "0006 4046 0343"
  'I'  => "2026 1030 1636"
  'J'  => "~3034361605"
  'K'  => "0006 4004 1346"
  'L'  => "000646"
  'M'  => "0600244046"
  'N'  => "06004640"
  'O'  => "~20100204163644423020"
  'P'  => "0006 ~003041423303"
  'Q'  => "~20100204163644423020 2447"
  'R'  => "0006 ~003041423303 2346"
  'S'  => "~4130100102234445361605"
  'T'  => "0040 2026"
  'U'  => "~000416364440"
  'V'  => "002640"
  'W'  => "0016223640"
  'X'  => "0046 4006"
  'Y'  => "002340 2326"
  'Z'  => "00400646"
  '0'  => "~20100204163644423020"
  '1'  => "112026"
  '2'  => "~01103041422406 0646"
  '3'  => "~011030413323 ~23334445361605"
  '4'  => "36300444"
  '5'  => "400003 ~03324345361605"
  '6'  => "~3010020516364543321204"
  '7'  => "004016"
  '8'  => "~2312011030413223 ~23130405163645443323"
  '9'  => "~1636444130100103143442"
  ':'  => "2223 2526"
  ','  => "2517"
  '-'  => "1333"
  ' '  => ""
  else => none
}

const cap_height = 6.0
const advance = 5.8

// In millimeters. It leaves some room above the 1.5 that's the least allowed.
const least_height = 1.6

// The height that words are written at, which is more than was asked for at a small scale.
pub fn legible(height: F64, scale: F64) -> F64 {
  max(height, units.from_millimeters(least_height, scale))
}

pub fn width(text: Str, height: F64) -> F64 {
  (F64(text.size - 1) * advance + 4.0) * height / cap_height
}

// The lines of the text in capitals, with its baseline starting at `start`. They're in the same
// measure as `start` and `height`.
pub fn lines(text: Str, start: Point, height: F64) -> List<List<Point>> {
  var all = List<List<Point>>()
  size = height / cap_height
  for i, character in text.upper_ascii().bytes {
    strokes = glyph(character) else panic("the drawing's words use only these glyphs")
    corner = xy(F64(i) * advance, -cap_height)
    for stroke in strokes.words() {
      all.push(points_of(stroke).map(at => start + (corner + at) * size))
    }
  }

  all
}

pub fn write(edit page: Page, pen: Pen, text: Str, start: Point, height: F64) {
  for line in lines(text, start, legible(height, page.scale)) { page.draw(pen, line) }
}

pub fn write_centered(edit page: Page, pen: Pen, text: Str, middle: Point, height: F64) {
  written = legible(height, page.scale)
  write(edit page, pen, text, middle + xy(-width(text, written), written) / 2.0, written)
}

fn points_of(stroke: Str) -> List<Point> {
  pairs = stroke.trim_prefix("~").bytes.chunks(2)
  points = pairs.map(pair => xy(F64(pair[0] - '0'), F64(pair[1] - '0')))
  if stroke.starts_with("~") { geometry.rounded(geometry.rounded(points)) } else { points }
}
