// The strip of ground that each thread of a trail keeps to itself.
import ./geometry { Point3 }
import ./mesh { Mesh }

// A cut across a strip: where its thread is, and its edges to either side.
pub data Rung { on_thread: Point3, left: Point3, right: Point3 }

pub data Strip { rungs: List<Rung> }

pub fn Strip.shift(edit self, by: Point3) {
  for edit rung in @rungs {
    rung = Rung { on_thread: rung.on_thread + by, left: rung.left + by, right: rung.right + by }
  }
}

pub fn surface(all: [Strip]) -> Mesh {
  var whole = Mesh { spots: [], triangles: [] }
  for strip in all { whole.add(between(strip.rungs)) }
  whole
}

// The surface, less each stretch between two rungs whose thread is hidden at both.
pub fn surface_where(all: [Strip], is_shown: fn(Point3) -> Bool) -> Mesh {
  var kept = Mesh { spots: [], triangles: [] }
  for Strip { rungs } in all {
    shown = rungs.map(rung => is_shown(rung.on_thread))
    var first = 0
    for i in 1..=rungs.size {
      if i < rungs.size and (shown[i - 1] or shown[i]) { continue }
      if i - first > 1 { kept.add(between(rungs[first..i])) }
      first = i
    }
  }

  kept
}

fn between(rungs: [Rung]) -> Mesh {
  var edges = List<Point3>()
  for rung in rungs { edges.extend([rung.left, rung.right]) }
  Mesh.wrapped(edges, 2)
}

test "a strip is left out only between two rungs whose thread is hidden" (shown: [Bool; 6]) {
  rungs = List.filled_by(6, i => {
    at = geometry.xyz(F64(i), 0, 0)
    Rung { on_thread: at, left: at - geometry.xyz(0, 1, 0), right: at + geometry.xyz(0, 1, 0) }
  })

  kept = surface_where([Strip { rungs }], at => shown[at.x.to_int_clamped()])
  for i in 1..6 {
    stretch = kept.triangles.filter(corners => {
      corners.all(corner => F64(i - 1) <= kept.spots[corner].at.x <= F64(i))
    })

    expect stretch.size == if shown[i - 1] or shown[i] { 4 } else { 0 }
  }
}
