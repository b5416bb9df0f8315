// A circle that's stretched and then bent, neither of which changes its area.
fn crescent() -> Outline {
  var outline = Outline.circle(Point.zero(), lump_radius)
  for edit point in outline.points {
    x = 1.7 * point.x
    point = xy(x, point.y / 1.7 + x * x / 35.0)
  }

  outline
}

test "a lump in the round covers its outline, and nothing more" {
  outline = crescent()
  lump = solid(outline, :spiral, [Outline.circle(xy(0, 20), lump_radius)]).mesh
  expect lump.spots.all(spot => outline.nearest_edge(spot.at.xy()).distance < 1e-9)

  // The shadow of its upward faces, which would come out too large if the surface doubled back.
  var covered = 0.0
  for corners in lump.triangles {
    points = corners.map(corner => lump.spots[corner].at.xy())
    covered += max((points[1] - points[0]).cross(points[2] - points[0]) / 2.0, 0.0)
  }

  expect covered.is_near(outline.area(), 0.01)
}

test "the core of a whorl stays well inside a crescent" {
  core = squashed([Point.zero()], crescent())[0]
  expect crescent().nearest_edge(core).distance < -5.0
}

// The places where lines stop, each counted once. A bald patch has them all around it.
fn loose_ends(lines: [List<Point>], is_counted: fn(Point) -> Bool) -> List<Point> {
  var places = List<Point>()
  for line in lines.filter(line => (line[0] - line[line.size - 1]).length() > 1e-9) {
    for end in [line[0], line[line.size - 1]] {
      if is_counted(end) and places.all(at => (at - end).length() > 1.0) { places.push(end) }
    }
  }

  places
}

test "a print's ridges only end at its rim, its core and its two forks, at every scale" {
  (whorl, scale) = (each(Whorl.all), fraction(each(50..=150), 100))
  ridges = whorls.flat_print(whorl, scale).map(ridge => ridge.map(at => at * lump_radius))
  expect loose_ends(ridges, at => 1.0 < at.length() < lump_radius - 0.1).size == 2
}

// The second hatching runs between the ridges, in ochre.
test "a lump's ridges only end under the table, at its core and at its two forks, at any scale" {
  set_time_limit(120s)
  (whorl, scale, outline) = (each(Whorl.all), fraction(each(10..=30), 20), crescent())
  (lump, core) = (solid(outline, whorl, [], scale), squashed([thumb], outline)[0])
  for hatching in lump.hatchings[..2] {
    // What's under the table is moved to the core, so that it isn't counted.
    lines = hatching.lines(lump.mesh, scale).map(line => {
      line.map(spot => if spot.at.z > 0.0 { spot.at.xy() } else { core })
    })

    expect loose_ends(lines, at => (at - core).length() > 1.2).size == 2
  }
}
