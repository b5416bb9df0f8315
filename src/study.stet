// One rally, modeled in clay around the origin.
import math { pi }
import ./clay { Pressing }
import ./engraving { Scene, Solid, Spray, Thread, eye }
import ./figure { Figure, Figurine }
import ./geometry { Point, Point3, direction, noise, raised, xy }
import ./labels { Subject }
import ./pack { Dog }
import ./pillow
import ./ring { Ring, coil_radius, joint_angle }
import ./votes { Rally }

// There's a figurine and a label's subject for each dog, in the pack's order, and a spray for each
// that sneezed. Places are measured from the ring's center.
pub data Study {
  pressing: Pressing,
  lumps: List<Solid>,
  figurines: List<Figurine> = [],
  subjects: List<Subject> = [],
  sprays: List<Spray> = [],
}

pub fn model(rally: Rally, dogs: [Dog], scale: F64 = 1.0) -> Study {
  angles = seats(dogs.size, rally)
  pressing = clay.press_rally(rally, angles)
  var study = Study { pressing, lumps: lumps_in_the_round(pressing, dogs, scale) }
  for i, posed in gathered(pressing.ring, angles, rally.sneezers) {
    turns = List.filled_by(rally.sneezers.size, n => n).filter(n => rally.sneezers[n] == i)
    figurine = posed.finished(dogs[i])
    study.subjects.push(Subject {
      name: dogs[i].name,
      sneezes: turns.map(n => "{n + 1}").join(","),
      middle: eye.flatten(posed.middle),
      outline: figurine.outline(),
    })

    study.figurines.push(figurine)
    if not turns.is_empty() { study.sprays.push(sneeze(posed, pressing, angles[i])) }
  }

  study
}

// All that there is to draw, with the ring's center at this point of the page.
pub fn Study.scene(self, center: Point) -> Scene {
  var scene = Scene { solids: @lumps, sprays: @sprays }
  scene.solids.push(@pressing.ring.solid())
  scene.solids.append(@pressing.ring.crumbs())
  for dog in @figurines { scene.solids.append([dog.body, dog.face]) }
  scene.shift(engraving.on_table(center))
  scene
}

fn lumps_in_the_round(pressing: Pressing, dogs: [Dog], scale: F64) -> List<Solid> {
  outlines = pressing.lumps.map(lump => lump.outline)
  List.filled_by(outlines.size, i => {
    pillow.solid(outlines[i], dogs[pressing.lumps[i].sneezer].whorl, outlines[i + 1..], scale)
  })
}

// A spray from the dog's nose, and the skid marks of its lump across any floor that's still bare.
fn sneeze(dog: Figure, pressing: Pressing, angle: F64) -> Spray {
  var threads = List<Thread>()
  outward = direction(angle)
  for ray in -2..=2 {
    spread = F64(ray)
    aim = eye.flatten(dog.snout).normalize_or_zero().rotate(direction(0.36 * spread))
    along = eye.right * aim.x + eye.down * aim.y
    nose = dog.nose() + eye.toward * 9.0
    length = if ray % 2 == 0 { 9 } else { 6 }
    threads.push(List.filled_by(length, i => nose + along * (2.2 + 0.6 * F64(i))))

    var skid = List<Point3>()
    var at = outward * (pressing.ring.radius - 1.0 - spread.abs())
      + outward.perpendicular() * (1.7 * spread)
    while at.dot(outward) > 0.0
        and pressing.lumps.all(lump => lump.outline.nearest_edge(at).distance > 0.0) {
      skid.push(raised(at, 0.1))
      at -= (outward - outward.perpendicular() * (0.09 * spread)) * 0.5
    }

    if not pressing.ring.is_split { threads.push(skid) }
  }

  Spray { threads }
}

// Returns the angle of each dog's nose. The dogs keep their order all day, and leave the near side
// open, so that they don't hide the lumps.
pub fn seats(count: Size, rally: Rally) -> List<F64> {
  opening = 0.27 * pi
  List.filled_by(count, dog => {
    fidget = 0.06 * noise(xy(F64(dog), F64(rally.minute)), 0.7)
    joint_angle + opening + 2.0 * (pi - opening) * geometry.fraction(dog, count - 1) + fidget
  })
}

// Poses the dogs from the back of the ring to the front. Each ducks as little as it can, to keep
// out of the faces of those behind it. Moving one would take its nose away from where its lumps
// came in.
fn gathered(ring: Ring, angles: [F64], sneezers: [Size]) -> List<Figure> {
  var figures = List.filled_by(angles.size, i => seated(ring, angles[i], sneezers.has(i)))
  order = List.filled_by(angles.size, i => i).sorted_by(i => angles[i].sin())
  for n, i in order {
    var tenths = 0
    while order[..n].any(behind => figures[i].hides_face_of(figures[behind])) {
      tenths += 1
      if tenths > 10 { panic("a dog that ducks all the way hides no face") }
      figures[i] = seated(ring, angles[i], sneezers.has(i), geometry.fraction(tenths, 10))
    }
  }

  figures
}

// Bodies swing toward the left or the right, where they're seen from the side.
fn seated(ring: Ring, angle: F64, is_awake: Bool, duck: F64 = 0.0) -> Figure {
  outward = direction(angle)
  nose = outward * (ring.radius + 2.0 * coil_radius + 4.0)
  sideways = xy(outward.x.sign(), 0.35 * noise(nose, 3.0))
  back = (sideways + outward * 0.5).normalize_or_zero()
  curl = (if is_awake { 0.1 } else { 0.8 }) + 0.45 * noise(nose, 1.3)

  // A dog with its back to the viewer turns its head aside, or its face couldn't be seen.
  facing = -xy(outward.x, min(outward.y, 0.4 * outward.y)).normalize_or_zero()
  figure.lying(nose, facing, back, curl, is_awake, duck)
}
