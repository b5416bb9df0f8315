// Thumbprints. Each is a pattern of ridges on the unit disc.
import math { pi, tau }
import ./geometry { Point, angle_of, direction, distance_to_segment, fraction, smooth_min, xy }
import ./mesh { Mesh, Swirl }

// The kinds differ in their cores and their turning, so they can be told apart when squashed.
pub type Whorl =
  | bullseye
  | spiral
  | pinwheel
  | twin_eyes
  | double_loop
  | three_eyes
  | hairpin
  | tripod
  | cross

// How many ridges lie between the center of a print and its edge, at full size.
const full_ridges = 9.0

// Keeps the first ridge clear of the lines that a core is built on, where it would break up.
const skeleton_gap = 0.06

// A ridge runs wherever this is a whole number. A print that's plotted at another scale gains or
// loses ridges, so that they stay as far apart on paper.
pub fn Whorl.phase(self, at: Point, scale: F64) -> F64 {
  point = @wandered(at)
  @core_phase(point, scale)
    + @ends(scale).sum(((center, arms)) => F64(arms) * turns(point - center))
}

// How the phase winds at each of these points, which it takes to find the ridges between them.
pub fn Whorl.swirls(self, points: [Point], scale: F64) -> List<Swirl> {
  moved = points.map(at => @wandered(at))
  @ends(scale).map(((center, arms)) => Swirl { arms, turns: moved.map(at => turns(at - center)) })
}

fn Whorl.quirk(self) -> F64 { F64(Int(self)) * 2.4 }

// No thumb was drawn with compasses, so the ridges wander a little.
fn Whorl.wandered(self, at: Point) -> Point {
  at + xy((4.1 * at.y + @quirk()).sin(), (3.7 * at.x - @quirk()).sin()) * 0.03
}

// Where ridges end, and how many, with a sign for the way that they wind. Two ridges of every print
// fork, and some kinds have arms that meet at the core.
fn Whorl.ends(self, scale: F64) -> List<(Point, Int)> {
  forks: List<(Point, Int)> = [
    (direction(@quirk()) * 0.66, 1),
    (direction(@quirk() + 1.1) * 0.8, -1),
  ]
  match self {
    :spiral => forks + [(Point.zero(), 2)]
    :pinwheel => forks + [(Point.zero(), -(11.0 * scale).round().to_int_clamped())]
    else => forks
  }
}

// The part of the phase that doesn't wind.
fn Whorl.core_phase(self, at: Point, scale: F64) -> F64 {
  (ridges, gap) = (full_ridges * scale, skeleton_gap / scale)
  match self {
    // A dark pupil in a bare moat keeps this one from passing for a spiral. The moat's phase has to
    // fall between two ridges.
    :bullseye => {
      moat = (3.0 * scale - 0.25).round() + 0.65
      moat * min(at.length() / 0.25, 1.0) + ridges * max(at.length() - 0.4, 0.0)
    }
    :spiral => ridges * at.length()
    :pinwheel => ridges * at.length().pow(0.75)
    :twin_eyes => ridges * distance_to_eyes(at, 2, 0.36)
    :three_eyes => ridges * distance_to_eyes(at, 3, 0.42)
    :double_loop => ridges * (gap + min(distance_to_hook(at), distance_to_hook(-at)))
    :hairpin => ridges * distance_to_segment(at, xy(0, 0), xy(0.9, 1.5))
    :tripod => ridges * (gap + distance_to_arms(at, 3))
    :cross => ridges * (gap + distance_to_arms(at, 4))
  }
}

fn turns(at: Point) -> F64 { angle_of(at) / tau }

fn distance_to_eyes(at: Point, count: Int, spread: F64) -> F64 {
  var distance = 9.0
  for i in 0..count {
    eye = direction(tau * fraction(i, count) + pi / 6.0) * spread
    distance = smooth_min(distance, (at - eye).length(), 0.12)
  }

  distance
}

fn distance_to_arms(at: Point, count: Int) -> F64 {
  var distance = 9.0
  for i in 0..count {
    tip = direction(tau * fraction(i, count) - pi / 2.0) * 0.6
    distance = smooth_min(distance, distance_to_segment(at, xy(0, 0), tip), 0.06)
  }

  distance
}

// Half of an S: a half circle that starts at the center.
fn distance_to_hook(at: Point) -> F64 {
  radius = 0.3
  if at.y < 0.0 { return ((at - xy(radius, 0)).length() - radius).abs() }
  min(at.length(), (at - xy(2.0 * radius, 0)).length())
}

// Returns the ridges of a print that nothing has squashed.
pub fn flat_print(whorl: Whorl, scale: F64) -> List<List<Point>> {
  points = geometry.disc(50, 160)
  disc = Mesh.wrapped(points.map(at => geometry.raised(at, 0)), 160)
  lines = disc.contours(points.map(at => whorl.phase(at, scale)), whorl.swirls(points, scale))
  lines.map(line => line.map(spot => spot.at.xy()))
}

test "two kinds of whorl put their ridges in different places, at every scale" {
  (scale, points) = (fraction(each(50..=150), 100), geometry.disc(12, 24))
  phases = Whorl.all.map(whorl => points.map(at => whorl.phase(at, scale)))
  for i, first in phases {
    for second in phases[..i] {
      gaps = List.filled_by(points.size, n => (first[n] - second[n]).floor_mod(1.0))
      expect gaps.count(gap => 0.2 < gap < 0.8) > points.size / 3
    }
  }
}

test "a print puts about as much ink on an area of paper at any scale" {
  (whorl, scale) = (each(Whorl.all), each(0.5, 0.65, 1.5))
  lengths = [scale, 1.0].map(size => {
    flat_print(whorl, size).sum(ridge => geometry.length_of(ridge)) / size
  })

  expect (lengths[0] / lengths[1]).is_near(1.0, 0.15)
}
