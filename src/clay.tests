import math { tau }
import ./engraving { Scene }
import ./geometry { fraction, xy }
import ./pack { Rank }
import ./plot { Page }
import ./sight
import ./study

fn pressed(rank: Rank, sneezers: [Size]) -> Pressing {
  var rally = Rally(600, sneezers[0], rank)
  for dog in sneezers { rally.sneeze(dog) }
  press_rally(rally, List.filled_by(8, dog => tau * fraction(dog, 8)))
}

// Adds up trapezoids, where the code adds up triangles.
fn area_of(lump: Lump) -> F64 {
  var area = 0.0
  for i in 0..64 {
    (start, end) = (lump.outline.point(i), lump.outline.point(i + 1))
    area += (start.x - end.x) * (start.y + end.y) / 2.0
  }

  area
}

fn edges_cross(a: Point, b: Point, c: Point, d: Point) -> Bool {
  (b - a).cross(c - a) * (b - a).cross(d - a) < 0.0
    and (d - c).cross(a - c) * (d - c).cross(b - c) < 0.0
}

// Every lump has the same area, and no outline crosses itself, another or the coil.
fn expect_sound(pressing: Pressing) {
  for i, lump in pressing.lumps {
    expect area_of(lump).is_near(452.389, 0.002)
    for point in lump.outline.points {
      expect pressing.ring.spine.all(at => (at - point).length() > ring.coil_radius)
    }

    for j, other in pressing.lumps {
      if i != j {
        expect other.outline.nearest_edge(lump.outline.point(0)).distance > 0.0
      }

      for m in 0..64 {
        for n in 0..64 {
          (a, b) = (lump.outline.point(m), lump.outline.point(m + 1))
          expect not edges_cross(a, b, other.outline.point(n), other.outline.point(n + 1))
        }
      }
    }
  }
}

// How far a lump is from round: 1 for a circle, and more as it's squashed.
fn squash(lump: Lump) -> F64 {
  reaches = lump.outline.points.map(point => (point - lump.outline.center()).length())
  (reaches.max() else panic("no points")) / lump_radius
}

test "a lump comes from its dog's side, and squashes the one before it" {
  [first, second] = pressed(:leader, [0, 2]).lumps else panic("two lumps")
  expect second.outline.center().y > 5.0
  expect first.outline.center().y < 0.0
  expect squash(first) > 1.2 and squash(second) < 1.1
}

test "a leader's ring is the smaller" {
  expect pressed(:leader, [0]).ring.radius < 0.7 * pressed(:follower, [0]).ring.radius
}

test "lumps keep their area and stay apart, even when every push comes from one or two sides" {
  set_time_limit(120s)
  sneezers: List<Size> = each(
    [0, 0, 0, 0, 0, 0, 0, 0, 0, 0, 0],
    [0, 4, 0, 4, 0, 4, 0, 4, 0, 4, 0],
    [0, 1, 2, 3, 4, 5, 6, 7, 0, 1, 2],
  )

  expect_sound(pressed(:follower, sneezers))
  expect_sound(pressed(:follower, sneezers[..6]))
  expect_sound(pressed(:leader, sneezers[..5]))
}

test "the ring holds until the last needed sneeze" {
  sneezers: List<Size> = [1, 6, 3, 0, 5]
  count = each(1..=5)
  expect pressed(:leader, sneezers[..count]).ring.is_split == (count == 5)
  expect not pressed(:follower, sneezers[..count]).ring.is_split
}

// Draws a coil by itself, and returns the bearings from its middle, in degrees, that have no
// outline. 90 is toward the viewer.
fn bare_bearings(coil: Ring) -> List<Int> {
  var page = Page(200.0), scene = Scene { solids: [coil.solid()] }
  scene.shift(engraving.on_table(xy(100, 100)))
  engraving.draw(edit page, scene)
  inked = Set.of(sight.ink_of(page.strokes, :black).map(at => {
    geometry.angle_of(at - xy(100, 100)).to_degrees().round().to_int_clamped().floor_mod(360)
  }))

  List.filled_by(360, bearing => Int(bearing)).filter(bearing => not inked.has(bearing))
}

test "the coil is drawn unbroken one sneeze short, and with one wide gap at the needed count" {
  set_time_limit(120s)
  (rank, needed) = each((Rank.leader, 5), (Rank.follower, 11))
  sneezers: List<Size> = [1, 6, 3, 0, 5, 7, 4, 4, 2, 6, 0]
  expect bare_bearings(pressed(rank, sneezers[..needed - 1]).ring) == []

  gap = bare_bearings(pressed(rank, sneezers[..needed]).ring)
  expect 40 < gap.size < 90 and gap.has(90)
  expect gap[gap.size - 1] - gap[0] == gap.size - 1
}

// These are the rallies of days 691 and 335, where a lump was once squeezed almost in two.
test "a lump that's caught between others stays wide enough to read" {
  set_time_limit(120s)
  day = votes.invent_day(each(691, 335))
  for rally in day.rallies.filter(rally => rally.sneezers.size == 6) {
    pressing = press_rally(rally, study.seats(day.pack.dogs.size, rally))
    expect_sound(pressing)
    for lump in pressing.lumps {
      for i in 0..64 {
        for step in 16..=48 {
          expect (lump.outline.point(i) - lump.outline.point(i + step)).length() > 8.0
        }
      }
    }
  }
}
