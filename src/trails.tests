import ./votes { Rally }

test "each lump unwinds into a trail that leaves by the gap, and joins its sneezer's others" {
  set_time_limit(120s)
  var rally = Rally(600, 0, :leader), rng = random.new(7)
  for dog in [0, 3, 1, 0, 2] { rally.sneeze(dog) }
  pressing = clay.press_rally(rally, [3.0, 4.0, 5.5, 0.5])
  center = xy(500, 120)
  hunt = unwind(pressing, center, Field { left: 20.0, top: 220.0, bottom: 360.0 }, edit rng)
  expect hunt.size == 5
  for lump in pressing.lumps {
    own = hunt.filter(
      trail => top_of(lump.outline, center).nearest_edge(trail.path[0]).distance < 0.0
    )
    expect own.map(trail => trail.sneezer) == [lump.sneezer]
  }

  wall = pressing.ring.spine.map(at => center + eye.flatten(raised(at, crease_height)))
  for trail in hunt {
    expect trail.path.all(at => wall.all(middle => (at - middle).length() > 2.5))
    end = trail.path[trail.path.size - 1]
    expect end.x < 250.0 and 220.0 < end.y < 360.0
    for other in hunt {
      is_together = (other.path[other.path.size - 1] - end).length() < 1.0
      expect is_together == (other.sneezer == trail.sneezer)
    }
  }
}
