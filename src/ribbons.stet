// Draws trails as bands of ridges, which are narrow between the lumps, spread outside the ring and
// then fray away.
import math { pi }
import ./depth { DepthMap, View }
import ./engraving { Ribbon, Thread, at_height }
import ./geometry { Point, Point3, noise, raised, ramp, tangent, xy }
import ./strips { Rung, Strip }
import ./trails { Trail, crease_height, step }

// The last stretch of a trail has no ridges left.
const bare_length = 52.0

// A band that lay closer to the table would count as part of it, and shadows would show through.
pub const least_height = 0.4

// Sections that are further apart than this can only meet by looping.
const same_turn = 16

// How much farther than the gap a trail may stay narrow.
const longest_wait = 80.0

// A cut across a band. Threads that are absent there are none. Each of the others keeps a strip to
// itself, which reaches `margin` to either side of it, and that's all that the band hides.
data Section { threads: List<Point?>, margin: Point, height: F64 }

// Where a thread crosses a section, which is given by its position in the band.
data Stitch { at: Point, section: Size }

// Returns a ribbon for each trail, in order, so a later one passes over an earlier one.
pub fn weave(all: [Trail], scale: F64 = 1.0) -> List<Ribbon> {
  // The fewer the trails, the broader each can be. Threads keep their spacing on paper, so their
  // count goes by the scale. It's odd, so that there's a middle one.
  breadth = if all.size > 6 { 7.0 } else { 11.0 }
  thread_count = 2 * (breadth * scale / 2.0).to_int_clamped() + 1
  List.filled_by(all.size, i => {
    band = sections(all[i], narrow_length(all, i, 0.75 * breadth), thread_count, F64(i), scale)
    threads = threads_of(band)
    Ribbon {
      threads: uppermost(band, threads),
      strips: strips_of(band, threads, (at, section) => at_height(at, band[section].height)),
    }
  })
}

// The trails leave the ring side by side, and would merge if they spread before they had this much
// room. Those of one dog may never part, so none waits for long.
fn narrow_length(all: [Trail], own: Size, room: F64) -> F64 {
  var run = all[own].inside_length
  others = all[..own] + all[own + 1..]
  while run < all[own].inside_length + longest_wait {
    at = all[own].path[(run / step).to_int_clamped()]
    if others.all(other => other.path.all(near => (near - at).length() > room)) { break }
    run += 2.0
  }

  run
}

fn threads_of(band: [Section]) -> List<List<Stitch>> {
  var threads = List<List<Stitch>>()
  for k in 0..band[0].threads.size {
    var thread = List<Stitch>()
    for section, cut in band {
      if cut.threads[k] is some(at) {
        thread.push(Stitch { at, section })
      } else if not thread.is_empty() {
        threads.push(replace(edit thread, []))
      }
    }
  }

  threads.filter(thread => thread.size > 1)
}

// A strip runs on a little past the ends of its thread, or another could slip across the tip.
const overrun = 0.3

// `lift` raises a point of one of the sections off the page.
fn strips_of(
  band: [Section],
  threads: [List<Stitch>],
  lift: fn(Point, Size) -> Point3,
) -> List<Strip> {
  threads.map(thread => {
    rungs = List.filled_by(thread.size, i => {
      Stitch { at, section } = thread[i]
      inward = if i == 0 { 1 } else if i == thread.size - 1 { i - 1 } else { i }
      middle = at + (at - thread[inward].at).normalize_or_zero() * overrun
      Rung {
        on_thread: lift(at, section),
        left: lift(middle - band[section].margin, section),
        right: lift(middle + band[section].margin, section),
      }
    })

    Strip { rungs }
  })
}

// The band seen from above, with each section raised by its position.
fn stacked(band: [Section], threads: [List<Stitch>]) -> DepthMap {
  surface = strips.surface(strips_of(band, threads, (at, section) => raised(at, F64(section))))
  var low = surface.spots[0].at, high = low
  for spot in surface.spots { (low, high) = (low.min(spot.at), high.max(spot.at)) }
  var stack = DepthMap(View.from(pi / 2.0, pi / 2.0), low, high, 0.2)
  stack.add(surface)
  stack
}

// Where a band loops, it passes over its own past.
fn uppermost(band: [Section], threads: [List<Stitch>]) -> List<Thread> {
  stack = stacked(band, threads)
  threads.flat_map(thread => {
    stretches = thread.split_where(stitch => {
      stack.exposure(raised(stitch.at, F64(stitch.section)), F64(same_turn)) <= 0.5
    })

    stretches.filter(stretch => not stretch.is_empty()).map(stretch => {
      stretch.map(stitch => at_height(stitch.at, band[stitch.section].height))
    })
  })
}

fn sections(
  trail: Trail,
  narrow: F64,
  thread_count: Size,
  variety: F64,
  scale: F64,
) -> List<Section> {
  end = step * F64(trail.path.size) - bare_length
  spread_at = narrow + 8.0 * noise(xy(variety, 0.5), 0.7)
  outermost = F64(thread_count / 2)

  // At a small scale, a band of three threads would cover too much of the whorls.
  outermost_inside = if scale < 0.75 { 0.0 } else { 1.0 }
  List.filled_by(trail.path.size, i => {
    run = step * F64(i)
    freed = ramp(run, spread_at - 14.0, spread_at + 70.0)
    worn = ramp(run, end - 130.0, end)
    swell = 1.0 + 0.5 * noise(xy(run, 99.0 * variety), 45.0)
    spacing = 0.6 + 0.4 * (1.0 - ramp(run, 8.0, 20.0)) + 0.45 * freed * swell
    across = tangent(trail.path, i).perpendicular() * (spacing / scale)
    spread = outermost_inside + (outermost - outermost_inside + 0.4) * freed

    threads: List<Point?> = List.filled_by(thread_count, k => {
      offset = F64(k) - outermost
      has_begun = run > 2.0 * F64(k % 3) and (offset + 0.2 * freed).abs() <= spread
      strength = 0.5 + 0.5 * noise(xy(run, 31.0 * F64(k) + 217.0 * variety), 9.0)
      if not has_begun or run > end or strength < worn * (0.7 + 0.45 * offset.abs() / outermost) {
        return none
      }

      at = trail.path[i] + across * offset
      if is_folded_under(at, trail.path, i) { none } else { at }
    })

    // It starts above its own lump, sinks into the creases and then comes down to the table.
    sunk = ramp(run, 9.0, 21.0)
    landed = ramp(run, trail.inside_length - 5.0, trail.inside_length + 15.0)
    height = max(0.1 + (crease_height + 5.5 * (1.0 - sunk)) * (1.0 - landed), least_height)
    Section { threads, margin: across * (0.5 * ramp(run, 0.0, 4.0)), height }
  })
}

// On the inside of a tight turn, a section reaches into ground that's nearer to its neighbors.
fn is_folded_under(at: Point, path: [Point], section: Size) -> Bool {
  own = (at - path[section]).length_squared()
  neighbors = path[max(section - same_turn, 0)..min(section + same_turn + 1, path.size)]
  neighbors.any(middle => (at - middle).length_squared() < own)
}
