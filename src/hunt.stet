// The hunt: each trail frays into paw prints, which lead to its dog at a gallop.
import math { tau }
import ./engraving { Ribbon, Scene, at_height, on_table }
import ./figure
import ./geometry { Point, Point3, direction, fraction, noise, tangent, xy }
import ./pack { Dog }
import ./ribbons
import ./trails { Trail, step }

pub fn model(all: [Trail], dogs: [Dog]) -> Scene {
  var scene = Scene { ribbons: ribbons.weave(all) }
  for i, dog in dogs {
    path = (all.first_where(trail => trail.sneezer == i) else continue).path
    end = path[path.size - 1]
    heading = (tangent(path, path.size - 1) + xy(0, 0.16 * noise(end, 3.0))).normalize_or_zero()
    stride = [1.05, 0.8, 0.95, 0.08, 0.88][i % 5]
    scene.solids.append(figure.running(on_table(end + xy(0, 4)), heading, stride).solids(dog))
    scene.ribbons.push(Ribbon { threads: tracks(path) })
  }

  scene
}

// Prints lie on alternate sides of the path, in the pairs that a gallop leaves.
fn tracks(path: [Point]) -> List<List<Point3>> {
  var lines = List<List<Point3>>()
  for print in 0..7 {
    behind = 17.0 + 17.0 * F64(print / 2) + 6.0 * F64(print % 2)
    i = path.size - 1 - (behind / step).to_int_clamped()
    heading = tangent(path, i)
    center = path[i] + heading.perpendicular() * (if print % 2 == 0 { 2.3 } else { -2.3 })
    for pad in paw_print() {
      lines.push(pad.map(at => at_height(center + at.rotate(heading), 0.1)))
    }
  }

  lines
}

// A heel and four toes, pointing along x. Each is a tiny whorl, the last of the big one.
fn paw_print() -> List<List<Point>> {
  var pads: List<List<Point>> = [coil(xy(-0.5, 0), 1.15, 3)]
  for angle in [-1.1, -0.36, 0.36, 1.1] { pads.push(coil(direction(angle) * 1.8, 0.45, 2)) }
  pads
}

fn coil(center: Point, radius: F64, turns: Int) -> List<Point> {
  List.filled_by(12 * turns + 1, i => {
    center + direction(tau * fraction(i, 12)) * (radius * min(fraction(i, 12 * turns - 9), 1.0))
  })
}
