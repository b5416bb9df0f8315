import runtime
import sim
import tasks
import ./paper { Paper, Sheets }

// A sheet with one stroke, whose points are given in millimeters on the page at full size.
fn page_with(points: [Point]) -> Sheet {
  var sheet = Sheet(642.1)
  sheet.draw(:sanguine, points.map(at => at * (454.0 / 420.0)))
  sheet
}

fn is_near(points: [Point], expected: [Point]) -> Bool {
  points.size == expected.size
    and List.filled_by(points.size, i => points[i] - expected[i]).all(gap => gap.length() < 1e-9)
}

test "the page is centered on the paper, and scaled alike in both directions" {
  (size, expected) = each(
    ("A3", [xy(16.95, 12), xy(403.05, 12), xy(210, 148.5)]),
    ("400x1000", [xy(12.89, 367.7), xy(387.11, 367.7), xy(200, 500)]),
    ("1200x1200", [xy(154.5, 285), xy(1045.5, 285), xy(600, 600)]),
  )

  layout = Layout.fitted(594, Paper.read(size) else panic("valid paper"), Sheets {})
  tile = lay_out(page_with([xy(0, 0), xy(594, 0), xy(297, 210)]), layout)
  expect is_near(tile.strokes[0].points, expected)
}

test "at full size the page is the paper, and a stroke in its border stops the drawing" {
  (end, is_inside) = each(
    (xy(10, 10), true),
    (xy(584, 410), true),
    (xy(9.9, 50), false),
    (xy(50, 9.9), false),
    (xy(584.1, 50), false),
    (xy(50, 410.1), false),
  )

  sim.allow_panics(1)
  tile = tasks.isolated(
    () => lay_out(page_with([xy(99, 99), end]), Layout.full_size(594))
  ) catch _ {
    expect not is_inside and runtime.last_stop() is some(stop) and stop.message.contains("border")
    return
  }

  expect is_inside and is_near(tile.strokes[0].points, [xy(99, 99), end])
}
