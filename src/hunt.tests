import ./whorls { Whorl }

test "a dog with two trails runs once, at their head, and a dog with none doesn't run" {
  path = geometry.resampled([xy(380, 100), xy(80, 100)], step)
  trail = Trail { sneezer: 1, path, inside_length: 20.0 }
  dogs = [Whorl.spiral, Whorl.cross].map(whorl => Dog { name: "Ash", rank: :leader, whorl })
  chase = model([trail, trail], dogs)
  expect chase.runners.map(runner => runner.sneezer) == [1] and chase.scene().solids.size == 2

  Figurine { body, face, .. } = chase.runners[0].figurine
  expect body.mesh.spots.all(spot => 40.0 < spot.at.x < 100.0 and spot.at.z > -1.5)
  expect face.mesh.spots.all(spot => spot.at.x < 60.0)
}
