import ./engraving { Scene }
import ./geometry { xy }
import ./outline { Outline }
import ./pillow
import ./plot { Page }
import ./reading { Ink }

fn straight(start: Point, end: Point) -> Trail {
  Trail { sneezer: 0, path: geometry.resampled([start, end], step), inside_length: 20.0 }
}

test "where two trails cross, the lower one is broken and the upper one isn't" {
  crossing = [straight(xy(10, 120), xy(390, 120)), straight(xy(120, 10), xy(120, 390))]

  // A scene has to have some clay.
  lump = pillow.solid(Outline.circle(xy(50, 50), 12.0), :spiral, [])
  var page = Page(400.0), level = 0, upright = 0
  engraving.draw(edit page, Scene { solids: [lump], ribbons: weave(crossing) })
  for stroke in page.strokes {
    count = geometry.resampled(stroke.points, step).count(at => (at - xy(120, 120)).length() < 2.0)
    span = (stroke.points[stroke.points.size - 1] - stroke.points[0]).abs()
    if span.x > span.y { level += count } else { upright += count }
  }

  expect level == 0 and upright > 15
}

type Tenths = Int where 15 <= it <= 150

test "no thread doubles back or crosses another, however tightly its trail turns" (
  tenths: Tenths,
  is_left: Bool,
) {
  radius = F64(tenths) / 10.0
  bend = List.filled_by(61, i => {
    turn = geometry.direction(pi * geometry.fraction(i, 60))
    xy(turn.y, 1.0 - turn.x) * radius
  })

  way = ([xy(-150, 0)] + bend + [xy(-250, 2.0 * radius)]).map(
    at => xy(300, 100) + xy(at.x, if is_left { -at.y } else { at.y })
  )
  path = geometry.smoothed(geometry.resampled(way, step), 10)
  threads = weave([Trail { sneezer: 0, path, inside_length: 20.0 }])[0].threads
  expect threads.sum(thread => thread.size) > 3000

  var page = Page(400.0)
  for thread in threads {
    for i in 2..thread.size {
      expect (thread[i] - thread[i - 1]).dot(thread[i - 1] - thread[i - 2]) > 0.0
    }

    if thread.size > 1 {
      page.draw(:sanguine, thread.map(at => engraving.eye.flatten(at)))
    }
  }

  expect Ink(page).crossings(:sanguine) == []
}

// Where the first trail's threads cross an upright line, from top to bottom.
fn levels_at(x: F64, trail_count: Size, scale: F64) -> List<F64> {
  levels = List.filled_by(trail_count, i => 120.0 + 20.0 * F64(i))
  woven = weave(levels.map(y => straight(xy(10, y), xy(390, y))), scale)
  points = woven[0].threads.flat_map(thread => thread.map(at => engraving.eye.flatten(at)))
  points.filter(at => at.x.is_near(x, 0.01)).map(at => at.y).sorted_by(y => y)
}

test "at any scale, threads are as far apart on paper, and their band is about as broad" {
  (trail_count, scale) = (each(5, 11), each(0.5, 0.58, 0.74, 0.95, 1.5))
  (full_size, scaled) = (levels_at(150.0, trail_count, 1.0), levels_at(150.0, trail_count, scale))
  expect scaled.size >= 3 and F64(scaled.size).is_near(F64(full_size.size) * scale, 1.0)
  for i in 1..scaled.size {
    expect ((scaled[i] - scaled[i - 1]) * scale).is_near(full_size[1] - full_size[0], 1e-6)
  }
}
