import ./samples { Chase, page_field }
import ./sight { square_at, squares_in }
import ./votes { Rally }

test "each lump unwinds into a trail that leaves by the gap, and joins its sneezer's others" {
  set_time_limit(120s)
  var rally = Rally(600, 0, :leader), rng = random.new(7)
  for dog in [0, 3, 1, 0, 2] { rally.sneeze(dog) }
  pressing = clay.press_rally(rally, [3.0, 4.0, 5.5, 0.5])
  center = xy(500, 120)
  hunt = unwind(pressing, center, Field { left: 20.0, top: 220.0, bottom: 360.0 }, edit rng)
  expect hunt.size == 5
  for lump in pressing.lumps {
    own = hunt.filter(
      trail => top_of(lump.outline, center).nearest_edge(trail.path[0]).distance < 0.0
    )
    expect own.map(trail => trail.sneezer) == [lump.sneezer]
  }

  wall = pressing.ring.spine.map(at => center + eye.flatten(raised(at, crease_height)))
  for trail in hunt {
    expect trail.path.all(at => wall.all(middle => (at - middle).length() > 2.5))
    end = trail.path[trail.path.size - 1]
    expect end.x < 250.0 and 220.0 < end.y < 360.0
    for other in hunt {
      is_together = (other.path[other.path.size - 1] - end).length() < 1.0
      expect is_together == (other.sneezer == trail.sneezer)
    }
  }
}

// How far a point is outside the box that a running dog takes up, from the end of its trail.
fn distance_to_runner(at: Point, end: Point) -> F64 {
  (at - at.max(end - xy(35, 34)).min(end + xy(19, 7))).length()
}

// A trail used to run behind a neighbor's head on days 5, 6 and 10. Day 3 has broad trails, and
// these scales make them broadest.
test "trails and paw prints keep clear of every runner but their own" {
  set_time_limit(120s)
  (seed, scale) = each((5, 1.0), (6, 1.0), (10, 1.0), (3, 1.0), (6, 0.58), (3, 0.55))
  sample = Chase.as_on_page(seed, xy(515, 122))
  (all, chase) = (sample.trails, sample.hunt(scale))
  expect chase.runners.map(runner => runner.sneezer)
    == Set.of(sample.rally.sneezers).keys().sorted()

  marks = List.filled_by(all.size, i => (all[i].sneezer, chase.ribbons[i].threads))
    + chase.runners.map(runner => (runner.sneezer, runner.prints.threads))
  for runner in chase.runners {
    body = runner.figurine.body.mesh.spots.map(spot => eye.flatten(spot.at))
    path = all.filter(trail => trail.sneezer == runner.sneezer)[0].path
    expect body.filter(at => distance_to_runner(at, path[path.size - 1]) > 0.0) == []

    covered = Set.of(body.map(at => square_at(at)))
    for (owner, threads) in marks {
      if owner == runner.sneezer { continue }
      ink = threads.flat_map(thread => thread.map(at => eye.flatten(at)))
      expect ink.filter(at => squares_in(at - 4.0, at + 4.0).any(square => covered.has(square)))
        == []
    }
  }
}

type Runners = Int where 1 <= it <= 8

// The gap is at its nearest to the runners on a day of three rallies, and at its farthest on one of
// four. More than five runners leave eleven trails, which are narrower and loop less widely than
// five.
test "no course comes within a band's reach of another lane's dog" (seed: u32, count: Runners) {
  (exit, across) = (xy(each(495.0, 725.0), 165), each(0.05, 0.5, 0.95))
  (reach, loop_radius) = if count > 5 { (6.0, 9.7) } else { (9.0, 14.8) }
  var rng = random.new(seed)
  lanes = plan_lanes(count, page_field, edit rng)
  for lane in lanes {
    way = curled(course(exit, across, lane, page_field, edit rng), lane, loop_radius, edit rng)
    for other in lanes.filter(other => other.end != lane.end) {
      expect way.all(at => distance_to_runner(at, other.end) > reach)
    }
  }
}
