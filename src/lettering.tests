import ./ruler { millimeter }

test "every glyph stays in its own box" {
  character = each("ABCDEFGHIJKLMNOPQRSTUVWXYZabz0123456789:,-".char_list())
  var page = Page(100.0)
  write(edit page, :black, "{character}", xy(10, 16), 6.0)
  expect not page.strokes.is_empty()
  for stroke in page.strokes {
    expect stroke.points.all(point => 10.0 <= point.x <= 14.0 and 10.0 <= point.y <= 17.0)
  }
}

test "no two glyphs are alike, apart from O and zero" {
  characters = "ABCDEFGHIJKLMNPQRSTUVWXYZ0123456789:,- ".bytes
  for character in characters {
    expect characters.count(other => glyph(other) == glyph(character)) == 1
  }
}

test "no letter or digit is under 1.5 mm tall, however small it's asked to be" {
  (character, scale) = (each("ABCDEFGHIJKLMNOPQRSTUVWXYZ0123456789".char_list()), each(0.5, 1.5))
  var page = Page(100.0, scale)
  write(edit page, :black, "{character}", xy(10, 16), 0.1)
  levels = page.strokes.flat_map(stroke => stroke.points.map(at => at.y)).sorted_by(y => y)
  expect (levels[levels.size - 1] - levels[0]) / millimeter(scale) > 1.52
}
