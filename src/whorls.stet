// Thumbprints. Each is a pattern of ridges on the unit disc.
import math { pi, tau }
import ./geometry { Point, angle_of, direction, distance_to_segment, fraction, smooth_min, xy }
import ./mesh { Mesh }

// The kinds differ in their cores and their turning, so they can be told apart when squashed.
pub type Whorl =
  | bullseye
  | spiral
  | pinwheel
  | twin_eyes
  | double_loop
  | three_eyes
  | hairpin
  | tripod
  | cross

// How many ridges lie between the center of a print and its edge.
const ridges = 9.0

// Keeps the first ridge clear of the lines that a core is built on, where it would break up.
const skeleton_gap = 0.06

// A ridge runs wherever this is a whole number.
pub fn Whorl.phase(self, at: Point) -> F64 {
  // No thumb was drawn with compasses, so the ridges wander a little, and two of them fork.
  quirk = F64(Int(self)) * 2.4
  point = at + xy((4.1 * at.y + quirk).sin(), (3.7 * at.x - quirk).sin()) * 0.03
  forks = turns(point - direction(quirk) * 0.66) - turns(point - direction(quirk + 1.1) * 0.8)
  @core_phase(point) + forks
}

fn Whorl.core_phase(self, at: Point) -> F64 {
  match self {
    // A dark pupil in a bare moat keeps this one from passing for a spiral.
    :bullseye => 14.6 * min(at.length(), 0.25) + ridges * max(at.length() - 0.4, 0.0)
    :spiral => ridges * at.length() + 2.0 * turns(at)
    :pinwheel => ridges * at.length().pow(0.75) - 11.0 * turns(at)
    :twin_eyes => ridges * distance_to_eyes(at, 2, 0.36)
    :three_eyes => ridges * distance_to_eyes(at, 3, 0.42)
    :double_loop => ridges * (skeleton_gap + min(distance_to_hook(at), distance_to_hook(-at)))
    :hairpin => ridges * distance_to_segment(at, xy(0, 0), xy(0.9, 1.5))
    :tripod => ridges * distance_to_arms(at, 3)
    :cross => ridges * distance_to_arms(at, 4)
  }
}

fn turns(at: Point) -> F64 { angle_of(at) / tau }

fn distance_to_eyes(at: Point, count: Int, spread: F64) -> F64 {
  var distance = 9.0
  for i in 0..count {
    eye = direction(tau * fraction(i, count) + pi / 6.0) * spread
    distance = smooth_min(distance, (at - eye).length(), 0.12)
  }

  distance
}

fn distance_to_arms(at: Point, count: Int) -> F64 {
  var distance = 9.0
  for i in 0..count {
    tip = direction(tau * fraction(i, count) - pi / 2.0) * 0.6
    distance = smooth_min(distance, distance_to_segment(at, xy(0, 0), tip), 0.06)
  }

  skeleton_gap + distance
}

// Half of an S: a half circle that starts at the center.
fn distance_to_hook(at: Point) -> F64 {
  radius = 0.3
  if at.y < 0.0 { return ((at - xy(radius, 0)).length() - radius).abs() }
  min(at.length(), (at - xy(2.0 * radius, 0)).length())
}

// Returns the ridges of a print that nothing has squashed.
pub fn flat_print(whorl: Whorl) -> List<List<Point>> {
  points = geometry.disc(50, 160)
  disc = Mesh.wrapped(points.map(at => geometry.raised(at, 0)), 160)
  lines = disc.contours(points.map(at => whorl.phase(at)), is_phase: true)
  lines.map(line => line.map(spot => spot.at.xy()))
}

test "two kinds of whorl put their ridges in different places" {
  (first, second) = (each(Whorl.all), each(Whorl.all))
  points = geometry.disc(12, 24)
  apart = points.count(at => {
    0.2 < (first.phase(at) - second.phase(at)).floor_mod(1.0) < 0.8
  })

  if first != second { expect apart > points.size / 3 }
}
