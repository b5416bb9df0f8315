const ball_radius = 10.0

// A ball that's hatched all over in one pen.
fn ball(center: Point3, pen: Pen, from: F64 = -9.0) -> Solid {
  points = List.filled_by(41 * 80, i => {
    (down, around) = (pi * fraction(i / 80, 40), tau * fraction(i % 80, 80))
    center + raised(geometry.direction(around) * down.sin(), down.cos()) * ball_radius
  })

  hatching = Hatching { pen, values: points.map(at => at.x / 0.5 + 0.1), from }
  Solid { mesh: Mesh.wrapped(points, 80), hatchings: [hatching] }
}

fn drawn(solids: [Solid], scale: F64 = 1.0) -> Page {
  var page = Page(200.0, scale)
  draw(edit page, Scene { solids })
  page
}

// The length that a pen draws in part of the page.
fn ink(page: Page, pen: Pen, is_counted: fn(Point) -> Bool) -> F64 {
  var length = 0.0
  for stroke in page.strokes.filter(stroke => stroke.pen == pen) {
    for i in 1..stroke.points.size {
      (start, end) = (stroke.points[i - 1], stroke.points[i])
      if is_counted(start.mix(end, 0.5)) { length += (end - start).length() }
    }
  }

  length
}

test "a ball's outline is one whole circle" {
  center = xyz(80, 80, 10)
  outlines = drawn([ball(center, :ochre)]).strokes.filter(stroke => stroke.pen == :black)
  expect outlines.size == 1
  expect geometry.length_of(outlines[0].points).is_near(tau * ball_radius, 0.3)
}

test "no stroke of a far ball, or of the table, shows through a near one" {
  (near, far) = (xyz(80, 80, 30), xyz(88, 64, 10))
  page = drawn([ball(near, :ochre), ball(far, :sanguine)])
  middle = eye.flatten(near)
  expect (eye.flatten(far) - middle).length() < ball_radius
  expect ink(page, :sanguine, _ => true) > 100.0
  for stroke in page.strokes.filter(stroke => stroke.pen != :ochre) {
    for i in 1..stroke.points.size {
      expect geometry.distance_to_segment(middle, stroke.points[i - 1], stroke.points[i]) > 9.8
    }
  }
}

test "a ball's own far side is hidden" {
  page = drawn([ball(xyz(80, 80, 10), :ochre)])

  // Lines half a unit apart fill its disc once, and not twice.
  expect 0.95 < ink(page, :ochre, _ => true) / (pi * ball_radius * ball_radius / 0.5) < 1.1
}

test "shade and shadow fall away from the sun, which is on the left" {
  page = drawn([ball(xyz(80, 80, 10), :ochre, from: 0.5)])
  for pen in [Pen.ochre, Pen.slate] {
    expect ink(page, pen, at => at.x > 80.0) > 3.0 * ink(page, pen, at => at.x < 80.0)
  }
}

// On paper, a length grows with the scale and an area with its square.
test "hatching and shadows put as much ink on an area of paper at any scale" {
  (solids, scale) = ([ball(xyz(80, 80, 10), :ochre, from: 0.3)], each(0.5, 0.65, 1.5))
  (full_size, scaled) = (drawn(solids), drawn(solids, scale))
  for pen in [Pen.ochre, Pen.slate] {
    expect (ink(scaled, pen, _ => true) / scale / ink(full_size, pen, _ => true)).is_near(1.0, 0.1)
  }
}

test "offset lines fall midway between the others at any scale" {
  (solid, scale) = (ball(xyz(80, 80, 10), :ochre), each(0.5, 0.65, 1.5))
  between = Hatching {
    pen: :black,
    values: solid.mesh.spots.map(spot => spot.at.x),
    offset: 0.5,
    from: 0.0,
  }

  lines = between.lines(solid.mesh, scale)
  expect lines.size >= 10
  expect lines.all(line => (line[0].at.x * scale).floor_mod(1.0).is_near(0.5, 1e-6))
}
