// The hunt: each trail frays into paw prints, which lead to its dog at a gallop.
import math { tau }
import ./engraving { Prints, Ribbon, Scene, Thread, at_height, eye, on_table }
import ./figure { Figure, Figurine }
import ./geometry { Point, Point3, direction, fraction, noise, tangent, xy }
import ./labels { Subject }
import ./mesh { Mesh }
import ./pack { Dog }
import ./profiles
import ./ribbons
import ./trails { Trail, step }

// A running dog, and the paw prints behind it. `sneezer` is its position in the pack.
pub data Runner { sneezer: Size, figurine: Figurine, prints: Prints }

// There's a ribbon for each trail, and a runner and a label's subject for each dog that has any.
pub data Hunt { ribbons: List<Ribbon>, runners: List<Runner> = [], subjects: List<Subject> = [] }

pub fn model(all: [Trail], dogs: [Dog], scale: F64 = 1.0) -> Hunt {
  var hunt = Hunt { ribbons: ribbons.weave(all, scale) }
  for sneezer, dog in dogs {
    path = (all.first_where(trail => trail.sneezer == sneezer) else continue).path
    posed = galloping(path, sneezer)
    figurine = posed.finished(dog)

    // A label goes over the back, out of the thick of the shadow.
    middle = eye.flatten(posed.middle) - xy(0, 5)
    hunt.subjects.push(Subject { name: dog.name, sneezes: "", middle, outline: figurine.outline() })
    hunt.runners.push(Runner { sneezer, figurine, prints: tracks(path, scale) })
  }

  hunt
}

pub fn Hunt.scene(take self) -> Scene {
  var scene = Scene { ribbons: take @ribbons }
  for runner in take @runners {
    scene.solids.append([runner.figurine.body, runner.figurine.face])
    scene.prints.push(runner.prints)
  }

  scene
}

fn galloping(path: [Point], dog: Size) -> Figure {
  end = path[path.size - 1]
  heading = (tangent(path, path.size - 1) + xy(0, 0.16 * noise(end, 3.0))).normalize_or_zero()
  stride = [1.05, 0.8, 0.95, 0.08, 0.88][dog % 5]
  figure.running(on_table(end + xy(0, 4)), heading, stride)
}

// Prints lie on alternate sides of the path, in the pairs that a gallop leaves.
fn tracks(path: [Point], scale: F64) -> Prints {
  var threads = List<Thread>(), patches = Mesh { spots: [], triangles: [] }
  for print in 0..7 {
    behind = 17.0 + 17.0 * F64(print / 2) + 6.0 * F64(print % 2)
    i = path.size - 1 - (behind / step).to_int_clamped()
    heading = tangent(path, i)
    center = path[i] + heading.perpendicular() * (if print % 2 == 0 { 2.3 } else { -2.3 })
    for pad in paw_print() {
      threads.push(stamped(pad.coil(scale), center, heading))
      patches.add(Mesh.wrapped(stamped(pad.patch(), center, heading), 12))
    }
  }

  Prints { threads, patches }
}

fn stamped(points: [Point], center: Point, heading: Point) -> List<Point3> {
  points.map(at => at_height(center + at.rotate(heading), profiles.least_height))
}

// A tiny whorl, the last of the big one. It has this many turns at full size.
data Pad { center: Point, radius: F64, turns: Int }

// A heel and four toes, pointing along x.
fn paw_print() -> List<Pad> {
  var pads: List<Pad> = [Pad { center: xy(-0.5, 0), radius: 1.15, turns: 3 }]
  for angle in [-1.1, -0.36, 0.36, 1.1] {
    pads.push(Pad { center: direction(angle) * 1.8, radius: 0.45, turns: 2 })
  }

  pads
}

fn Pad.coil(self, scale: F64) -> List<Point> {
  turns = (F64(@turns) * scale).round().to_int_clamped()
  List.filled_by(12 * turns + 1, i => {
    @center + direction(tau * fraction(i, 12)) * (@radius * min(fraction(i, 12 * turns - 9), 1.0))
  })
}

// The ground that a pad keeps to itself, with a bare rim to set it off from a trail.
fn Pad.patch(self) -> List<Point> {
  geometry.disc(2, 12).map(at => @center + at * (@radius + 0.6))
}
