// The dogs: pinched little figures with blotched coats and enormous ears.
import ./engraving { Hatching, Solid, eye }
import ./geometry { Point, Point3, direction, noise, raised, ramp, xy, xyz }
import ./pack { Dog }
import ./sculpture { Piece }

const dark = 0.42
const pale = -0.6

// A dog's pose: its pieces of clay, where its body and its head are, and which way its snout
// points.
pub data Figure {
  pieces: List<Piece> = [],
  snout_piece: Size = 0,
  middle: Point3,
  head: Point3,
  snout: Point3,
  is_awake: Bool,
}

// A finished dog. Its face is the beads of its nose and eyes, and `snout` lists the spots of its
// body that are on its snout.
pub data Figurine { body: Solid, face: Solid, snout: List<Size> }

// Points along the dog's outlines on the page, whether or not they're in view.
pub fn Figurine.outline(self) -> List<Point> {
  lines = @body.outlines() + @face.outlines()
  lines.flat_map(line => line.map(spot => eye.flatten(spot.at)))
}

fn Figure.add(
  edit self,
  start: Point3,
  end: Point3,
  radii: (F64, F64),
  blend: F64 = 1.6,
  pigment: F64? = none,
) {
  @pieces.push(Piece { shape: :sausage(start, end, radii.0, radii.1), blend, pigment })
}

// How far it is from the middle of the head to the tip of the nose.
const snout_length = 10.0

// A dog that lies with its nose at `nose`, pointing along `facing`, and its body stretched out
// along `back` and bent by `curl`. One that's awake holds its head up, and a sleeper rests it. As
// `duck` goes from 0 to 1, it lays its ears back and lowers its head.
pub fn lying(
  nose: Point,
  facing: Point,
  back: Point,
  curl: F64,
  is_awake: Bool,
  duck: F64,
) -> Figure {
  head = nose - facing * snout_length
  chest = head + (back - facing).normalize_or_zero() * (if is_awake { 5.5 } else { 8.0 })

  // The dog rolls onto one hip, so that its hind legs and its tail come toward the viewer.
  rear = back.rotate(direction(curl * back.x.sign()))
  near = rear.perpendicular() * back.x.sign()
  waist = chest + back * 8.0
  hips = waist + rear * 7.5

  var dog = Figure.new(
    raised(chest.mix(waist, 0.5), 7.0),
    raised(head, if is_awake { 14.0 - 3.6 * duck } else { 5.6 }),
    raised(facing, if is_awake { -0.22 } else { -0.25 }),
    is_awake,
    duck,
  )

  dog.add(dog.head, raised(chest, 5.2), (3.0, 4.4))
  dog.add(raised(chest, 4.6), raised(waist, 3.8), (5.0, 3.7))
  dog.add(raised(waist, 3.8), raised(hips, 4.0), (3.7, 4.5))
  for side in [-1.0, 1.0] {
    across = facing.perpendicular() * side
    elbow = raised(chest + across * 3.8, 2.0)
    paw = raised(head + facing * (if is_awake { 6.0 } else { 4.5 }) + across * 4.2, 1.4)
    dog.add(elbow, paw, (2.1, 1.3), blend: 0.9)
    dog.add_paw(paw, raised(facing, 0))
  }

  knee = raised(hips - rear * 4.0 + near * 4.6, 2.6)
  hock = raised(hips + rear * 1.5 + near * 7.6, 1.4)
  paw = raised(hips - rear * 5.5 + near * 9.6, 1.3)
  dog.add(raised(hips + near * 1.2, 4.6), knee, (4.2, 2.5), blend: 0.6)
  dog.add(knee, hock, (2.0, 1.3), blend: 0.6)
  dog.add(hock, paw, (1.3, 1.2), blend: 0.6)
  dog.add_paw(paw, raised(-rear, 0))

  root = hips + rear * 3.5
  if is_awake {
    dog.add_tail([
      raised(root, 5.0),
      raised(root + rear * 4.0, 6.5),
      raised(root + rear * 6.0 - near * 1.5, 10.5),
      raised(root + rear * 5.0 - near * 3.5, 14.5),
    ])
  } else {
    dog.add_tail([
      raised(root, 3.5),
      raised(root + rear * 3.8 + near * 2.5, 1.8),
      raised(root + rear * 4.6 + near * 7.0, 1.9),
      raised(root + rear * 2.0 + near * 11.5, 1.2),
    ])
  }

  dog
}

// A dog at full gallop, with its hips over `at`. `stride` runs from 0, with its legs gathered under
// it, to 1, with them flung out.
pub fn running(at: Point, heading: Point, stride: F64) -> Figure {
  ahead = raised(heading, 0)
  near = raised(heading.perpendicular() * heading.x.sign(), 0)

  // It leans away from the viewer, who would otherwise see little but its back.
  up = (xyz(0, 0, 1) - near * 0.75).normalize_or_zero()
  hips = raised(at, 0) + up * 13.5
  chest = hips + ahead * (12.0 + 3.0 * stride) + up * (0.8 * stride)
  waist = hips.mix(chest, 0.4) + up * (2.0 - 1.8 * stride)

  var dog = Figure.new(waist, chest + ahead * 8.5 + up * 4.2, ahead - up * 0.15 + near * 0.1, true)
  dog.add(dog.head, chest + ahead, (2.9, 3.9))
  dog.add(chest - up * 0.6, waist, (4.7, 2.9))
  dog.add(waist, hips, (2.9, 3.6))
  for side in [-1.0, 1.0] {
    // Angles are measured forward from straight down. The far legs lag behind the near ones.
    reach = stride + 0.14 * (side - 1.0)
    shoulder = chest + near * (2.0 * side) - up * 1.5
    dog.add_leg(shoulder, ahead, up, 2.3, [1.9 * reach - 0.6, 2.5 * reach - 1.0])
    dog.add_leg(hips + near * (1.9 * side), ahead, up, 3.1, [0.9 - 1.6 * reach, 0.2 - 1.6 * reach])
  }

  root = hips - ahead * 3.0 + up * 1.2
  dog.add_tail([
    root,
    root - ahead * 4.0 + up * 1.2,
    root - ahead * 8.0 + up * (4.0 - 2.0 * stride),
    root - ahead * 12.0 + up * (7.5 - 3.0 * stride),
  ])

  dog
}

fn Figure.add_leg(edit self, top: Point3, ahead: Point3, up: Point3, girth: F64, angles: [F64; 2]) {
  bones = angles.map(angle => ahead * angle.sin() - up * angle.cos())
  knee = top + bones[0] * 6.2
  ankle = knee + bones[1] * 5.4
  @add(top, knee, (girth, 1.35), blend: 0.8)
  @add(knee, ankle, (1.35, 1.05), blend: 0.4)
  @add_paw(ankle, bones[1] * 0.7)
}

// Starts a figure with its head and ears.
fn Figure.new(
  middle: Point3,
  head: Point3,
  aim: Point3,
  is_awake: Bool,
  duck: F64 = 0.0,
) -> Figure {
  snout = aim.normalize_or_zero()
  var dog = Figure { middle, head, snout, is_awake }
  dog.add(head - snout * 0.6, head + snout * 0.8, (4.3, 3.9), pigment: -0.14)
  dog.snout_piece = dog.pieces.size
  dog.add(head + snout * 3.5 - xyz(0, 0, 0.6), head + snout * 8.0, (2.5, 1.6), pigment: 0.25)

  // The ears are turned to the viewer and spread, as a sculptor would, so that both always show.
  facing = (eye.toward + snout * 0.4 + xyz(0, 0.35, 0)).normalize_or_zero()
  lean = if is_awake { 0.48 } else { 0.66 }

  // They sweep back from the snout, and further if the dog looks away, so as not to hide its face.
  sweep = snout.x * (0.4 + 1.1 * max(-snout.y, 0.0) + duck)
  for side in [-1.0, 1.0] {
    tilt = direction(side * lean - sweep)
    rise = eye.right * tilt.y - eye.down * tilt.x
    up = (rise - facing * rise.dot(facing)).normalize_or_zero()
    root = head + eye.right * (1.3 * side) - snout * 0.8 + xyz(0, 0, 1.6 + 0.6 * side * snout.x)
    ear = sculpture.Shape.dish(root + up * 8.4 + facing * 1.2, up, facing, 4.4, 6.4)
    dog.pieces.push(Piece { shape: ear, blend: 1.0, pigment: 0.2 })
    dog.add(root, root + up * 3.0, (1.8, 1.3), blend: 0.8, pigment: 0.2)
  }

  dog
}

fn Figure.add_paw(edit self, ankle: Point3, toward: Point3) {
  @add(ankle, ankle + toward * 1.3, (1.5, 1.6), blend: 0.6, pigment: pale)
}

// A wild dog's tail always ends in white.
fn Figure.add_tail(edit self, joints: [Point3; 4]) {
  @add(joints[0], joints[1], (1.4, 1.3), blend: 1.0)
  @add(joints[1], joints[2], (1.3, 2.0), blend: 0.5, pigment: dark)
  @add(joints[2].mix(joints[3], 0.25), joints[3], (2.0, 0.9), blend: 0.5, pigment: pale)
}

// Joins the pieces up, and gives them this dog's coat.
pub fn Figure.finished(self, dog: Dog) -> Figurine {
  var skin = sculpture.surface(@pieces), snout = List<Size>()
  for i, edit spot in skin.spots {
    piece = sculpture.nearest_piece(@pieces, spot.at)
    spot.pigment = @pieces[piece].pigment else coat(spot.at - @head, dog)
    if piece == @snout_piece { snout.push(i) }
  }

  slices = skin.spots.map(spot => spot.at.dot(xyz(0.78, 0.58, -0.2)) / 0.56)
  across = skin.spots.map(spot => spot.at.dot(xyz(-0.55, 0.3, -0.78)) / 0.56)
  body = Solid {
    mesh: skin,
    hatchings: [
      Hatching { pen: :ochre, values: slices, from: -0.2 },
      Hatching { pen: :black, values: slices, offset: 0.5, from: 0.4 },
      Hatching { pen: :black, values: across, from: 0.68 },
    ],
  }

  Figurine { body, face: @face(), snout }
}

// Blotches of black, tan and white, which are different for each dog.
fn coat(from_head: Point3, dog: Dog) -> F64 {
  at = eye.flatten(from_head) + xy(37.0, 61.0) * F64(Int(dog.whorl) + 1)
  blotch = noise(at, 4.6) + 0.25 * noise(at, 1.7)
  (dark + 0.14) * ramp(blotch, 0.16, 0.26) + pale * ramp(-blotch, 0.38, 0.48)
}

pub fn Figure.nose(self) -> Point3 { @head + @snout * (snout_length - 1.1) + xyz(0, 0, 0.4) }

// Whether any of this dog is in front of another's eyes, snout or nose, or close enough to blur
// their outline. They're all well inside a row of balls that tapers from the head to the nose.
pub fn Figure.hides_face_of(self, other: Figure) -> Bool {
  for (ahead, radius) in [(2.6, 4.4), (4.5, 3.4), (6.5, 2.8), (8.6, 2.3)] {
    // The ball moves toward the eye until it's above any ear, in longer steps where nothing's near.
    var ball = other.head + other.snout * ahead
    while ball.z < 36.0 {
      gap = sculpture.distance(@pieces, ball) - radius
      if gap < 0.0 { return true }
      ball += eye.toward * max(gap / 2.0, 0.5)
    }
  }

  false
}

// A bead of black clay for the nose and for each open eye, or a thin roll for each shut one.
fn Figure.face(self) -> Solid {
  tip = @nose()
  across = raised(@snout.xy().perpendicular().normalize_or_zero(), 0)
  var beads = Figure { ..self, pieces: [] }
  beads.add(tip - across * 0.2, tip + across * 0.2, (1.15, 1.15), blend: 0.1)
  for side in [-1.0, 1.0] {
    near = @head + @snout * 2.9 + across * (2.3 * side) + xyz(0, 0, 2.7)
    at = sculpture.nearest_spot(@pieces, near).at
    (half, radius) = if @is_awake { (0.05, 0.8) } else { (0.8, 0.45) }
    lid = (across * side - @snout * 0.7).normalize_or_zero() * half
    beads.add(at - lid, at + lid, (radius, radius), blend: 0.1)
  }

  skin = sculpture.surface(beads.pieces)
  values = skin.spots.map(spot => spot.at.x / 0.2)
  Solid { mesh: skin, hatchings: [Hatching { pen: :black, values, from: -9.0 }] }
}
