// Hidden lines, on the clay and the trails that real drawings have.
import runtime
import sim
import tasks
import ./engraving { Hatching, Prints, Ribbon, Scene, Solid, eye }
import ./geometry { Point, Point3, fraction, xy }
import ./hunt
import ./mesh { Spot }
import ./outline { Outline }
import ./pillow
import ./plot { Page }
import ./reading { Ink }
import ./ribbons
import ./samples { Chase, drawn, unfrayed }
import ./sight { Sight, holds_around, ink_of, overshoot }
import ./strips { Rung, Strip }
import ./study
import ./trails { Trail }
import ./votes

// Where two surfaces meet, the lines of each may run this far beneath the other.
const slack = 0.4

// The solids come first, and then the trails' backings.
fn sight_of(scene: Scene) -> Sight {
  Sight(scene.solids.map(solid => solid.mesh) + scene.backings())
}

fn is_covered(view: Sight, place: Point3) -> Bool {
  holds_around(eye.flatten(place), at => {
    view.hits(at).any(hit => hit.nearness > place.dot(eye.toward) + slack)
  })
}

// Hatches every solid all over with upright lines, which take turns across the page. So a line's
// place tells whose it is.
fn rule_solids(edit scene: Scene) {
  count = scene.solids.size
  for i, edit solid in scene.solids {
    values = solid.mesh.spots.map(spot => spot.at.x - fraction(i, count))
    solid.hatchings = [Hatching { pen: :ochre, values, from: -9.0 }]
  }
}

// Around the study, each ruled line is inked once where its solid is in front, and nowhere else.
fn expect_ruled_in_front(page: Page, view: Sight, solid_count: Size) {
  var lines = List.filled(page.width.to_int_clamped() * solid_count, List<(F64, F64)>())
  for stroke in page.strokes.filter(stroke => stroke.pen == :ochre) {
    for i in 1..stroke.points.size {
      (start, end) = (stroke.points[i - 1], stroke.points[i])
      line = (start.x * F64(solid_count)).round().to_int_clamped()
      lines[line].push((min(start.y, end.y), max(start.y, end.y)))
    }
  }

  var wrong = List<Point>(), in_front = 0, behind = 0
  for line in 380 * solid_count..620 * solid_count {
    owner = line % solid_count
    for row in 80..400 {
      at = xy(fraction(line, solid_count), 0.5 * F64(row))
      passes = lines[line].count(((top, bottom)) => top <= at.y < bottom)
      if passes > 0 and holds_around(at, near => not may_show(view, owner, near)) { wrong.push(at) }

      place = view.hits(at).find_where(hit => hit.surface == owner) else continue
      if place == 0 { in_front += 1 } else { behind += 1 }
      if place == 0 and passes != 1 and is_clear_of_edges(view, at) { wrong.push(at) }
    }
  }

  expect wrong == []
  expect in_front > 10_000 and behind > 200
}

// An edge is where the eye passes to another surface, or to a nearer part of the same one.
fn is_clear_of_edges(view: Sight, at: Point) -> Bool {
  front = view.hits(at)[0]
  holds_around(at, near => {
    view.hits(near).first() is some(hit)
      and hit.surface == front.surface
      and (hit.nearness - front.nearness).abs() < slack
  })
}

fn may_show(view: Sight, surface: Size, at: Point) -> Bool {
  hits = view.hits(at)
  hits.any(hit => hit.surface == surface and hit.nearness >= hits[0].nearness - slack)
}

// Whether the eye sees one surface here, nearly face on, with nothing just beneath it. An outline
// belongs where a surface turns away, so one that's here is showing through.
fn is_face_on(view: Sight, at: Point) -> Bool {
  here = view.hits(at)
  front = here.first() else return false
  holds_around(at, near => {
    hits = view.hits(near)
    not hits.is_empty()
      and (hits[0].nearness - front.nearness).abs() < overshoot
      and hits.all(hit => hit.surface == front.surface or hit.nearness < hits[0].nearness - slack)
  })
}

fn study_with_trails(chase: Chase) -> Scene {
  Scene { ..chase.study_scene(), ribbons: ribbons.weave(chase.trails) }
}

// Eight dogs crowd this day's first ring, and its last has eleven lumps under their trails.
test "a real study's dogs, ring, lumps and trails hide each other and the table" {
  set_time_limit(120s)
  (chase, is_last) = (Chase(6), each(false, true))
  var scene = if is_last {
    study_with_trails(chase)
  } else {
    study.model(chase.day.rallies[0], chase.day.pack.dogs).scene(chase.center)
  }

  rule_solids(edit scene)
  (page, view) = (drawn(scene), sight_of(scene))
  expect_ruled_in_front(page, view, scene.solids.size)

  // With the solids ruled in ochre, only outlines are black and only the table is slate.
  (outlines, shadows) = (ink_of(page.strokes, :black), ink_of(page.strokes, :slate))
  expect outlines.size > 5000 and shadows.size > 5000
  expect outlines.filter(at => is_face_on(view, at)) == []
  expect shadows.filter(at => is_covered(view, engraving.at_height(at, 0))) == []
}

// Whether the clay ends at a spot, well in front of whatever is seen beyond it.
fn stands_out(view: Sight, spot: Spot) -> Bool {
  (at, nearness) = (eye.flatten(spot.at), spot.at.dot(eye.toward))
  beyond = at + eye.flatten(spot.normal).normalize_or_zero() * 0.05
  spot.at.z > slack
    and view.hits(beyond).all(hit => hit.nearness < nearness - slack)
    and holds_around(beyond + (beyond - at).normalize_or_zero() * overshoot, near => {
      view.hits(near).all(hit => hit.nearness < nearness - slack)
    })
}

test "clay is outlined wherever it stands out from the table, a trail or other clay" {
  set_time_limit(120s)
  scene = Chase(each(10, 3)).unhatched()
  (ink, view) = (Ink(drawn(scene)), sight_of(scene))

  // A glimpse of an edge can be too short to draw, so the spots near each have to stand out too.
  var in_view = List<Point>()
  for solid in scene.solids {
    facing = solid.mesh.spots.map(spot => spot.normal.dot(eye.toward) / 2.0)
    for edge in solid.mesh.contours(facing) {
      for stretch in edge.split_where(spot => not stands_out(view, spot)) {
        if stretch.is_empty() { continue }
        points = geometry.resampled(stretch.map(spot => eye.flatten(spot.at)), 0.5)
        if points.size > 2 { in_view.extend(points[1..points.size - 1]) }
      }
    }
  }

  expect in_view.filter(at => ink.share(:black, [at]) == 0.0) == []
  expect in_view.size > 3000
}

// On day 32, the trail from the far side of the ring passes behind the leftmost lump.
test "a trail is drawn from the top of its lump, though another passes behind the lump" {
  set_time_limit(120s)
  chase = Chase(32)
  start = unfrayed(chase.trails[0])[..5]
  expect Ink(drawn(study_with_trails(chase))).share(:sanguine, start) == 1.0
}

// Whether a trail's band is all that could show at a point: it's in front of the clay, and neither
// a later band nor another stretch of its own is. A band has two faces, so a ray meets it twice.
fn is_uppermost(view: Sight, band: Size, solid_count: Size, at: Point) -> Bool {
  hits = view.hits(at)
  clay = hits.first_where(hit => hit.surface < solid_count)?.nearness else -F64.infinity()
  hits.count(hit => hit.surface == band and hit.nearness > clay) == 2
    and hits.all(hit => hit.surface <= band or hit.nearness < clay - slack)
}

test "a trail's middle thread is drawn wherever nothing that's in view covers it" {
  set_time_limit(120s)
  chase = Chase(each(32, 59, 86))
  scene = study_with_trails(chase)
  (ink, view, solid_count) = (Ink(drawn(scene)), sight_of(scene), scene.solids.size)
  for i, trail in chase.trails {
    path = unfrayed(trail)
    middles = List.filled_by(path.size - 1, n => path[n].mix(path[n + 1], 0.3))
    is_clear = middles.map(at => {
      holds_around(at, near => is_uppermost(view, solid_count + i, solid_count, near))
    })

    // Under its own loop a thread ends at a whole step, so the next steps have to be clear too.
    var in_view = List<Point>()
    for n in 1..middles.size - 1 {
      if is_clear[n - 1] and is_clear[n] and is_clear[n + 1] { in_view.push(middles[n]) }
    }

    expect in_view.filter(at => ink.share(:sanguine, [at]) == 0.0) == []
    expect in_view.size > 100
  }
}

// One dog runs at (300, 100), and another's trail goes past it along a level line.
fn overtaking(y: F64) -> Scene {
  paths = [[xy(600, 100), xy(300, 100)], [xy(600, y), xy(60, y)]]
  both = List.filled_by(2, sneezer => {
    Trail { sneezer, path: geometry.resampled(paths[sneezer], trails.step), inside_length: 20.0 }
  })

  hunt.model(both, votes.invent_day(6).pack.dogs).scene()
}

test "a running dog hides the trail behind it, and no more of it" {
  scene = overtaking(88.0)
  dogs = Sight(scene.solids.map(solid => solid.mesh))
  ink = ink_of(drawn(scene).strokes, :sanguine)
  expect ink.filter(at => is_covered(dogs, engraving.at_height(at, 0))) == []

  near_dog = ink.filter(at => 250.0 < at.x < 330.0)
  var covered = 0
  for thread in scene.ribbons[1].threads {
    for place in thread.filter(place => 255.0 < place.x < 325.0) {
      at = eye.flatten(place)
      if is_covered(dogs, place) { covered += 1 }
      if holds_around(at, near => dogs.front(near) is none) {
        expect near_dog.any(inked => (inked - at).length() < 0.2)
      }
    }
  }

  expect covered > 200
}

test "a running dog keeps its outline where a trail passes behind it" {
  scene = overtaking(88.0)
  alone = ink_of(drawn(Scene { solids: scene.solids }).strokes, :black)
  expect Ink(drawn(scene)).share(:black, alone) == 1.0
}

test "a trail hides the shadow that it passes over" {
  scene = overtaking(104.0)
  bands = Sight(scene.backings())
  counts = [Scene { solids: scene.solids }, scene].map(shown => {
    ink_of(drawn(shown).strokes, :slate)
      .count(at => holds_around(at, near => bands.front(near) is not none))
  })

  expect counts[0] > 500 and counts[1] == 0
}

test "a trail's lines don't run through the paw prints that are stamped on it" {
  page = drawn(overtaking(101.0))

  // A pad is a coil, drawn from its middle, and these trails are straight.
  (pads, lines) = (
    page.strokes.filter(stroke => stroke.pen == :sanguine and stroke.points.size > 12),
    page.strokes.filter(stroke => stroke.pen == :sanguine and stroke.points.size <= 12),
  )

  middles = pads.map(pad => pad.points[0]).filter(at => 315.0 < at.x < 371.0)
  ink = lines.flat_map(line => geometry.resampled(line.points, 0.3))
  expect middles.size >= 7
  expect middles.filter(middle => ink.any(at => (at - middle).length() < 0.45)) == []
}

// Whatever lies on top breaks the lines beneath it, so red lines that cross are showing through.
// Only the open ground is looked at, since a trail starts as loose threads among its lump's ridges.
test "no two red strokes cross anywhere in a hunt" {
  set_time_limit(120s)
  (seed, scale) = each((6, 1.0), (10, 0.5), (10, 1.0), (32, 1.0), (83, 1.0), (83, 1.5))
  scene = Chase(seed).hunt(scale).scene()
  expect Ink(drawn(scene, scale)).crossings(:sanguine).filter(at => at.y > 165.0) == []
}

type Cover = clay | trail | prints

// A lump with something as wide as itself in the air above it, and `aside` from its middle.
fn lump_under(cover: Cover, aside: F64) -> Scene {
  center = engraving.on_table(xy(200, 100))
  lump = pillow.solid(Outline.circle(center, 12.0), :spiral, [])
  lift = eye.toward * 20.0 + eye.right * aside
  var twin = copy lump.mesh
  for edit spot in twin.spots { spot.at += lift }
  rungs = [-12.0, 12.0].map(y => {
    at = geometry.raised(center + xy(0, y), 3) + lift
    Rung { on_thread: at, left: at - eye.right * 12.0, right: at + eye.right * 12.0 }
  })

  match cover {
    :clay => Scene { solids: [lump, Solid { mesh: twin, hatchings: [] }] }
    :trail => Scene { solids: [lump], ribbons: [Ribbon { threads: [], strips: [Strip { rungs }] }] }
    :prints => Scene { solids: [lump], prints: [Prints { threads: [], patches: twin }] }
  }
}

test "a drawing stops if a lump's whorl is covered, but not if only its rim is" {
  cover = each(Cover.all)
  (aside, expected) = each((16.0, "drawn"), (10.0, "at least half in view"))
  sim.allow_panics(1)
  var ending: Text = "drawn"
  _ = tasks.isolated(() => drawn(lump_under(cover, aside)).strokes.size) catch _ {
    ending = runtime.last_stop()?.message else "stopped"
  }

  expect ending.contains(expected)
}
