// A circle that's stretched and then bent, neither of which changes its area.
fn crescent() -> Outline {
  var outline = Outline.circle(Point.zero(), lump_radius)
  for edit point in outline.points {
    x = 1.7 * point.x
    point = xy(x, point.y / 1.7 + x * x / 35.0)
  }

  outline
}

test "a lump in the round covers its outline, and nothing more" {
  outline = crescent()
  lump = solid(outline, :spiral, [Outline.circle(xy(0, 20), lump_radius)]).mesh
  expect lump.spots.all(spot => outline.nearest_edge(spot.at.xy()).distance < 1e-9)

  // The shadow of its upward faces, which would come out too large if the surface doubled back.
  var covered = 0.0
  for corners in lump.triangles {
    points = corners.map(corner => lump.spots[corner].at.xy())
    covered += max((points[1] - points[0]).cross(points[2] - points[0]) / 2.0, 0.0)
  }

  expect covered.is_near(outline.area(), 0.01)
}

test "the core of a whorl stays well inside a crescent" {
  core = squashed([Point.zero()], crescent())[0]
  expect crescent().nearest_edge(core).distance < -5.0
}
