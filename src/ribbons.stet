// Draws trails as bands of ridges, which are narrow between the lumps, spread outside the ring and
// then fray away.
import math { pi }
import ./depth { DepthMap, View }
import ./engraving { Ribbon, at_height }
import ./geometry { Point, Point3, noise, raised, ramp, tangent, xy }
import ./mesh { Mesh }
import ./trails { Trail, crease_height, step }

// The last stretch of a trail has no ridges left.
const bare_length = 52.0

// A band that lay closer to the table would count as part of it, and shadows would show through.
pub const least_height = 0.4

// Sections that are further apart than this can only meet by looping.
const same_turn = 16

// A cut across a band. Threads that are absent there are none.
data Section { threads: List<Point?>, edges: [Point; 2], height: F64 }

// Returns a ribbon for each trail, in order, so a later one passes over an earlier one.
pub fn weave(all: [Trail], scale: F64 = 1.0) -> List<Ribbon> {
  // The fewer the trails, the broader each can be. Threads keep their spacing on paper, so their
  // count goes by the scale. It's odd, so that there's a middle one.
  breadth = if all.size > 6 { 7.0 } else { 11.0 }
  thread_count = 2 * (breadth * scale / 2.0).to_int_clamped() + 1
  List.filled_by(all.size, i => {
    band = sections(all[i], thread_count, F64(i), scale)
    edges = band.flat_map(cut => cut.edges.map(at => at_height(at, cut.height)))
    Ribbon { threads: threads_of(band), backing: Mesh.wrapped(edges, 2) }
  })
}

// The band seen from above, with each section raised by its position.
fn stacked(band: [Section]) -> DepthMap {
  edges = List.filled_by(2 * band.size, i => raised(band[i / 2].edges[i % 2], F64(i / 2)))
  var low = edges[0], high = low
  for at in edges { (low, high) = (low.min(at), high.max(at)) }
  var stack = DepthMap(View.from(pi / 2.0, pi / 2.0), low, high, 0.2)
  stack.add(Mesh.wrapped(edges, 2))
  stack
}

// Where a band loops, it passes over its own past.
fn threads_of(band: [Section]) -> List<List<Point3>> {
  stack = stacked(band)
  var threads = List<List<Point3>>()
  for k in 0..band[0].threads.size {
    var thread = List<Point3>()
    for i, cut in band {
      if cut.threads[k] is some(at) and stack.exposure(raised(at, F64(i)), F64(same_turn)) > 0.5 {
        thread.push(at_height(at, cut.height))
      } else if not thread.is_empty() {
        threads.push(replace(edit thread, []))
      }
    }
  }

  threads
}

fn sections(trail: Trail, thread_count: Size, variety: F64, scale: F64) -> List<Section> {
  end = step * F64(trail.path.size) - bare_length
  spread_at = trail.inside_length + 8.0 * noise(xy(variety, 0.5), 0.7)
  outermost = F64(thread_count / 2)

  // On a small sheet, a band of three threads would cover too much of the whorls.
  outermost_inside = if scale < 0.75 { 0.0 } else { 1.0 }
  List.filled_by(trail.path.size, i => {
    run = step * F64(i)
    freed = ramp(run, spread_at - 14.0, spread_at + 70.0)
    worn = ramp(run, end - 130.0, end)
    swell = 1.0 + 0.5 * noise(xy(run, 99.0 * variety), 45.0)
    spacing = 0.6 + 0.4 * (1.0 - ramp(run, 8.0, 20.0)) + 0.45 * freed * swell
    across = tangent(trail.path, i).perpendicular() * (spacing / scale)
    spread = outermost_inside + (outermost - outermost_inside + 0.4) * freed

    var reach = 0.0
    threads: List<Point?> = List.filled_by(thread_count, k => {
      offset = F64(k) - outermost
      has_begun = run > 2.0 * F64(k % 3) and (offset + 0.2 * freed).abs() <= spread
      strength = 0.5 + 0.5 * noise(xy(run, 31.0 * F64(k) + 217.0 * variety), 9.0)
      if not has_begun or run > end or strength < worn * (0.7 + 0.45 * offset.abs() / outermost) {
        return none
      }

      reach = max(reach, offset.abs() + 0.5 + 0.4 * freed)
      at = trail.path[i] + across * offset
      if is_folded_under(at, trail.path, i) { none } else { at }
    })

    // It starts above its own lump, sinks into the creases and then comes down to the table.
    sunk = ramp(run, 9.0, 21.0)
    landed = ramp(run, trail.inside_length - 5.0, trail.inside_length + 15.0)
    height = max(0.1 + (crease_height + 5.5 * (1.0 - sunk)) * (1.0 - landed), least_height)
    edge = across * (reach * ramp(run, 0.0, 4.0))
    Section { threads, edges: [trail.path[i] - edge, trail.path[i] + edge], height }
  })
}

// On the inside of a tight turn, a section reaches into ground that's nearer to its neighbors.
fn is_folded_under(at: Point, path: [Point], section: Size) -> Bool {
  own = (at - path[section]).length_squared()
  neighbors = path[max(section - same_turn, 0)..min(section + same_turn + 1, path.size)]
  neighbors.any(middle => (at - middle).length_squared() < own)
}
