import math { tau }

fn flat_disc() -> Mesh {
  Mesh.wrapped(geometry.disc(21, 60).map(at => geometry.raised(at, 0)), 60)
}

test "a disc faces up" { expect flat_disc().spots.all(spot => spot.normal.z > 0.99) }

test "the contours of a cone are closed circles" {
  disc = flat_disc()
  lines = disc.contours(disc.spots.map(spot => 3.7 * spot.at.length() + 0.01))
  expect lines.size == 3
  for i, line in lines {
    expect (line[0].at - line[line.size - 1].at).length() < 1e-9
    expect line.all(spot => spot.at.length().is_near(F64(i + 1) / 3.7, 0.01))
  }
}

test "a phase that grows with the angle gives one unbroken spiral" {
  disc = flat_disc()
  swirl = Swirl { arms: 1, turns: disc.spots.map(spot => geometry.angle_of(spot.at.xy()) / tau) }
  phases = List.filled_by(disc.spots.size, i => 3.7 * disc.spots[i].at.length() + swirl.turns[i])
  expect disc.contours(phases, [swirl]).count(line => line.size > 20) == 1
}

test "a steep value crosses one triangle many times" {
  corners = [geometry.xy(0, 0), geometry.xy(1, 0), geometry.xy(0, 1)]
  triangle = Mesh.shaded(corners.map(at => geometry.raised(at, 0)), [[0, 1, 2]])
  expect triangle.contours([0.5, 5.5, 0.5]).size == 5
}
