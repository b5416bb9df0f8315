fn straight(start: Point, end: Point) -> Trail {
  Trail { sneezer: 0, path: geometry.resampled([start, end], step), inside_length: 20.0 }
}

test "where two trails cross, the lower one is broken and the upper one isn't" {
  crossing = [straight(xy(10, 120), xy(390, 120)), straight(xy(120, 10), xy(120, 390))]
  counts = weave(crossing, xy(400, 400)).map(ribbon => {
    points = ribbon.threads.flat_map(thread => thread.map(at => engraving.eye.flatten(at)))
    points.count(at => (at - xy(120, 120)).length() < 2.0)
  })

  expect counts[0] == 0 and counts[1] > 15
}
