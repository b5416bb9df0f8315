import ./engraving { Scene }
import ./outline { Outline }
import ./pillow
import ./plot { Sheet }

fn straight(start: Point, end: Point) -> Trail {
  Trail { sneezer: 0, path: geometry.resampled([start, end], step), inside_length: 20.0 }
}

test "where two trails cross, the lower one is broken and the upper one isn't" {
  crossing = [straight(xy(10, 120), xy(390, 120)), straight(xy(120, 10), xy(120, 390))]

  // A scene has to have some clay.
  lump = pillow.solid(Outline.circle(xy(50, 50), 12.0), :spiral, [])
  var sheet = Sheet(400.0), level = 0, upright = 0
  engraving.draw(edit sheet, Scene { solids: [lump], ribbons: weave(crossing) })
  for stroke in sheet.strokes {
    count = geometry.resampled(stroke.points, step).count(at => (at - xy(120, 120)).length() < 2.0)
    span = (stroke.points[stroke.points.size - 1] - stroke.points[0]).abs()
    if span.x > span.y { level += count } else { upright += count }
  }

  expect level == 0 and upright > 15
}
