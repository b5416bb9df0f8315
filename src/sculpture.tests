import math { pi }

test "a sausage's surface is closed, faces outward and holds the right volume" {
  sausage = Piece { shape: :sausage(xyz(1, 2, 3), xyz(7, 10, 3), 3.0, 3.0), blend: 1.0 }
  skin = surface([sausage])
  var volume = 0.0, edges = Set<(Int, Int)>()
  for corners in skin.triangles {
    points = corners.map(corner => skin.spots[corner].at)
    volume += points[0].dot(points[1].cross(points[2])) / 6.0
    for i in 0..3 { edges.add((corners[i], corners[(i + 1) % 3])) }
  }

  expect edges.all(((from, to)) => edges.has((to, from)))
  expect (volume / (pi * 9.0 * 10.0 + pi * 36.0)).is_near(1.0, 0.02)
}

test "blending fills the gap between two pieces" {
  (blend, is_joined) = each((0.1, false), (4.0, true))
  pieces = [-2.5, 2.5].map(x => {
    Piece { shape: :sausage(xyz(x, 0, 0), xyz(x, 5, 0), 2.0, 2.0), blend }
  })

  expect (distance(pieces, xyz(0, 2, 0)) < 0.0) == is_joined
}

test "a dish is hollow on the side that it faces" {
  dish = Shape.dish(Point3.zero(), xyz(0, 0, 1), xyz(0, 1, 0), 4.0, 6.0)
  expect dish.distance(Point3.zero()) > 0.0
  expect dish.distance(xyz(0, -2, 0)) < 0.0 and dish.distance(xyz(0, 0, 6)) < 0.0
}
