// A trail is unbroken until it frays, whatever runs beside it or over it.
import ./engraving { Scene }
import ./geometry { Point, fraction, xy }
import ./reading { Ink }
import ./ribbons
import ./ring { Ring }
import ./samples { Chase, Percent, drawn, unfrayed }
import ./sight { Sight, holds_around }
import ./trails { Trail }

// Places on a trail, up to where it frays, with neither clay there nor red ink close by. This knows
// nothing of the backings, which aren't drawn.
fn breaks(trail: Trail, ink: Ink, clay: Sight, scale: F64) -> List<Point> {
  unfrayed(trail).filter(at => {
    not ink.is_near(:sanguine, at, reading.passing(scale))
      and holds_around(at, near => clay.front(near) is none)
  })
}

test "a real trail is unbroken until it frays, except under something that's drawn" {
  set_time_limit(120s)
  (seed, scale) = each((0, 0.5), (10, 0.58), (3, 0.74), (32, 0.75), (59, 1.0), (6, 1.5))
  chase = Chase(seed)
  scene = chase.unhatched(scale)
  (ink, clay) = (Ink(drawn(scene, scale)), Sight(scene.solids.map(solid => solid.mesh)))
  expect chase.trails.flat_map(trail => breaks(trail, ink, clay, scale)) == []
}

type Tenths = Int where -120 <= it <= 120

fn ink_of_trails(all: [Trail], scale: F64) -> Ink {
  // A scene has to have some clay.
  var scene = Scene { solids: [Ring.whole(28.0).split().crumbs()[0]] }
  scene.shift(xy(100, 100))
  scene.ribbons = ribbons.weave(all, scale)
  Ink(drawn(scene, scale))
}

// The lower trail stays narrow, where it's easiest to lose. The upper one spreads and frays beside
// it, or across it.
test "a trail is unbroken beside another, however that spreads or frays" (
  percent: Percent,
  start: Tenths,
  end: Tenths,
) {
  set_time_limit(120s)
  (scale, aside) = (fraction(percent, 100), [start, end].map(tenths => fraction(tenths, 10)))
  lower = geometry.resampled([xy(20, 100), xy(480, 100)], trails.step)
  upper = geometry.resampled([xy(20, 100.0 + aside[0]), xy(340, 100.0 + aside[1])], trails.step)
  both = [
    Trail { sneezer: 0, path: lower, inside_length: 300.0 },
    Trail { sneezer: 1, path: upper, inside_length: 20.0 },
  ]

  ink = ink_of_trails(both, scale)
  expect breaks(both[0], ink, Sight([]), scale) == []
  expect ink.crossings(:sanguine) == []
}

// Three bands overlap here, and the top one hides an edge of the middle one.
test "a real trail isn't broken by a thread that's hidden itself" {
  (paths, scale) = (Chase.as_on_page(69, xy(515, 122)).trails, 0.58)
  ink = ink_of_trails(paths, scale)
  expect paths.flat_map(trail => breaks(trail, ink, Sight([]), scale)) == []
}

type Nudge = Int where 0 <= it <= 12

// Each is a few tenths of a unit beside the one before, as when they come out of a crease together.
test "a trail in a bundle isn't hidden by one that's hidden itself" (
  percent: Percent,
  nudges: [Nudge; 8],
) {
  set_time_limit(120s)
  var bundle = List<Trail>(), y = 100.0
  for nudge in nudges {
    y += fraction(nudge, 10)
    path = geometry.resampled([xy(20, y), xy(280, y)], trails.step)
    bundle.push(Trail { sneezer: 0, path, inside_length: 100.0 })
  }

  scale = fraction(percent, 100)
  ink = ink_of_trails(bundle, scale)
  expect bundle.flat_map(trail => breaks(trail, ink, Sight([]), scale)) == []
}
