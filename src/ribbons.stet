// Draws trails as bands of ridges, which are narrow between the lumps, spread outside the ring and
// then fray away.
import math { pi }
import ./depth { DepthMap, View }
import ./engraving { Ribbon, Thread, at_height }
import ./geometry { Point, Point3, raised, tangent }
import ./profiles { Profile }
import ./strips { Rung, Strip }
import ./trails { Trail, step }

// Sections that are further apart than this can only meet by looping.
const same_turn = 16

// A cut across a band. Threads that are absent there are none. Each of the others keeps a strip to
// itself, which reaches `margin` to either side of it, and that's all that the band hides.
data Section { threads: List<Point?>, margin: Point, height: F64 }

// Where a thread crosses a section, which is given by its position in the band.
data Stitch { at: Point, section: Size }

// Returns a ribbon for each trail, in order, so a later one passes over an earlier one.
pub fn weave(all: [Trail], scale: F64 = 1.0) -> List<Ribbon> {
  List.filled_by(all.size, i => {
    band = sections(all[i], Profile(all, i, scale))
    threads = threads_of(band)
    Ribbon {
      threads: uppermost(band, threads),
      strips: strips_of(band, threads, (at, section) => at_height(at, band[section].height)),
    }
  })
}

fn threads_of(band: [Section]) -> List<List<Stitch>> {
  var threads = List<List<Stitch>>()
  for k in 0..band[0].threads.size {
    var thread = List<Stitch>()
    for section, cut in band {
      if cut.threads[k] is some(at) {
        thread.push(Stitch { at, section })
      } else if not thread.is_empty() {
        threads.push(replace(edit thread, []))
      }
    }
  }

  threads.filter(thread => thread.size > 1)
}

// A strip runs on a little past the ends of its thread, or another could slip across the tip.
const overrun = 0.3

// `lift` raises a point of one of the sections off the page.
fn strips_of(
  band: [Section],
  threads: [List<Stitch>],
  lift: fn(Point, Size) -> Point3,
) -> List<Strip> {
  threads.map(thread => {
    rungs = List.filled_by(thread.size, i => {
      Stitch { at, section } = thread[i]
      inward = if i == 0 { 1 } else if i == thread.size - 1 { i - 1 } else { i }
      middle = at + (at - thread[inward].at).normalize_or_zero() * overrun
      Rung {
        on_thread: lift(at, section),
        left: lift(middle - band[section].margin, section),
        right: lift(middle + band[section].margin, section),
      }
    })

    Strip { rungs }
  })
}

// The band seen from above, with each section raised by its position.
fn stacked(band: [Section], threads: [List<Stitch>]) -> DepthMap {
  surface = strips.surface(strips_of(band, threads, (at, section) => raised(at, F64(section))))
  var low = surface.spots[0].at, high = low
  for spot in surface.spots { (low, high) = (low.min(spot.at), high.max(spot.at)) }
  var stack = DepthMap(View.from(pi / 2.0, pi / 2.0), low, high, 0.2)
  stack.add(surface)
  stack
}

// Where a band loops, it passes over its own past.
fn uppermost(band: [Section], threads: [List<Stitch>]) -> List<Thread> {
  stack = stacked(band, threads)
  threads.flat_map(thread => {
    stretches = thread.split_where(stitch => {
      stack.exposure(raised(stitch.at, F64(stitch.section)), F64(same_turn)) <= 0.5
    })

    stretches.filter(stretch => not stretch.is_empty()).map(stretch => {
      stretch.map(stitch => at_height(stitch.at, band[stitch.section].height))
    })
  })
}

fn sections(trail: Trail, profile: Profile) -> List<Section> {
  List.filled_by(trail.path.size, i => {
    run = step * F64(i)
    across = tangent(trail.path, i).perpendicular() * profile.spacing(run)
    threads: List<Point?> = List.filled_by(profile.thread_count, thread => {
      if not profile.has_thread(thread, run) { return none }
      at = trail.path[i] + across * profile.offset(thread)
      if is_folded_under(at, trail.path, i) { none } else { at }
    })

    Section { threads, margin: across * profile.margin(run), height: profile.height(run) }
  })
}

// On the inside of a tight turn, a section reaches into ground that's nearer to its neighbors.
fn is_folded_under(at: Point, path: [Point], section: Size) -> Bool {
  own = (at - path[section]).length_squared()
  neighbors = path[max(section - same_turn, 0)..min(section + same_turn + 1, path.size)]
  neighbors.any(middle => (at - middle).length_squared() < own)
}
