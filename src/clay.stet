// Presses a rally's lumps into its ring, as seen from above. The ring's center is the origin.
import math { pi }
import ./geometry { Point, direction, fraction, ramp }
import ./inspection
import ./outline { Outline }
import ./ring { Ring, joint_angle }
import ./votes { Rally }

pub const lump_radius = 12.0
pub const lump_area = pi * lump_radius * lump_radius

// How much of a ring's floor the needed lumps cover. The rest is the creases between them.
const packing = 0.91

// The gap that's left between two pieces of clay, so that each keeps an outline of its own.
const clearance = 0.3

// A lump resists being squashed thinner than the first of these, and the pressing all but stops at
// the second. That keeps it in one piece, and its whorl wide enough to read.
const easy_thickness = 11.8
const least_thickness = 8.8

const press_steps = 220.0
const spill_steps = 60
const settle_steps = 40

pub data Lump { sneezer: Size, outline: Outline }

// A ring has just enough room for the lumps that would carry its rally.
pub fn ring_radius(needed: Size) -> F64 { lump_radius * (F64(needed) / packing).sqrt() }

// What a rally leaves on the table.
pub data Pressing { ring: Ring, lumps: List<Lump> }

// `seats` has the angle of each dog's nose.
pub fn press_rally(rally: Rally, seats: [F64]) -> Pressing {
  // There's one lump for each sneeze, in order, and it belongs to the dog that sneezed.
  claim result.lumps.size == rally.sneezers.size
  claim every i in 0..rally.sneezers.size { result.lumps[i].sneezer == rally.sneezers[i] }

  // The ring splits exactly when the needed count is reached.
  claim result.ring.is_split == (result.lumps.size == rally.needed())

  // This holds because it's checked below, and keeps a later change from skipping that.
  claim inspection.find_flaw(result, rally.needed()) is none

  var ring = Ring.whole(ring_radius(rally.needed()))
  var outlines = List<Outline>()
  for sneezer in rally.sneezers {
    fill = fraction(outlines.size, rally.needed() - 1)
    press(edit outlines, direction(seats[sneezer]), fill, ring)
  }

  if rally.is_carried {
    ring = ring.split()
    spill(edit outlines, ring)
  }

  lumps = List.filled_by(rally.sneezers.size, i => {
    Lump { sneezer: rally.sneezers[i], outline: outlines[i] }
  })

  pressing = Pressing { ring, lumps }
  if inspection.find_flaw(pressing, rally.needed()) is some(flaw) { panic("{flaw.message}") }
  pressing
}

// Drives a round lump in from the rim, far enough to dent the ones that are there. It's firm while
// it moves, and then it softens and settles with the rest. `fill` runs from 0 for the first lump,
// which goes to the center, to 1 for the last that's needed, which barely gets in.
fn press(edit outlines: List<Outline>, toward_nose: Point, fill: F64, ring: Ring) {
  start = toward_nose * (ring.radius + lump_radius)
  depth = (ring.radius - lump_radius - 0.5) * fill.pow(0.62)

  // A slight sideways slip lets it slide off a lump that it meets head on, and not cut it in two.
  end = toward_nose * depth + toward_nose.perpendicular() * 1.5
  var progress = 0.0, center = start
  while progress < 1.0 {
    center = start.mix(end, progress)
    thinnest = squeeze(edit outlines, ring, Outline.circle(center, lump_radius))

    // While it's pinching a lump it slows down, to let that one flow aside. If it's already clear
    // of the coil, it stops there.
    if thinnest < least_thickness and center.length() < ring.radius - lump_radius - 0.5 { break }
    progress += (0.5 * (thinnest - least_thickness)).clamp(0.1, 1.0) / press_steps
  }

  outlines.push(Outline.circle(center, lump_radius))
  settle(edit outlines, ring)
}

// Lets the lumps come to rest, which takes longer if one of them is pinched.
fn settle(edit outlines: [Outline], ring: Ring) {
  for step in 0..20 * settle_steps {
    thinnest = squeeze(edit outlines, ring, none)
    if step >= settle_steps and thinnest >= least_thickness { return }
  }
}

// Slumps the lumps toward a split ring's gap, and the nearest ones into it.
fn spill(edit outlines: [Outline], ring: Ring) {
  toward_gap = direction(joint_angle)
  for _ in 0..spill_steps {
    for edit outline in outlines {
      nearness = ramp(outline.center().dot(toward_gap) / ring.radius, -1.2, 0.9)
      outline.shift(toward_gap * (0.1 * nearness))
    }

    _ = squeeze(edit outlines, ring, none)
  }

  settle(edit outlines, ring)
}

// Moves every soft lump one step out of the way of the others, the ring and any firm lump. Returns
// the thickness of the thinnest neck.
fn squeeze(edit outlines: [Outline], ring: Ring, firm: Outline?) -> F64 {
  var thinnest = F64.infinity()
  for i in 0..outlines.size {
    var moved = outlines[i]
    moved.relax(0.035)
    thinnest = min(thinnest, moved.widen_necks(easy_thickness))
    for j, other in outlines {
      if j != i { give_way(edit moved, other, 0.6) }
    }

    if firm is some(intruder) { give_way(edit moved, intruder, 1.0) }
    for edit point in moved.points { point = ring.keep_off(point, clearance) }
    moved.restore_area(lump_area)
    outlines[i] = moved
  }

  thinnest
}

// Moves the points that are in another lump a share of the way out of it.
fn give_way(edit soft: Outline, other: Outline, share: F64) {
  (low, high) = other.bounds()
  var total = Point.zero()
  for edit point in soft.points {
    if (point - point.max(low).min(high)).length_squared() > clearance * clearance { continue }
    edge = other.nearest_edge(point)
    if edge.distance < clearance {
      push = edge.outward * ((clearance - edge.distance) * share)
      point += push
      total += push
    }
  }

  // Clay drags on the table, so it mostly dents, and only slides a little.
  soft.shift(total * 0.015)
}
