// Unwinds the whorls of a split ring into paths across the page, in the page's coordinates.
import math { tau }
import random
import ./clay { Pressing }
import ./creases { Terrain }
import ./engraving { eye }
import ./geometry { Point, fraction, raised, ramp, resampled, tangent, xy }
import ./outline { Outline }

// The open ground below the row of studies, which the trails run across from right to left.
pub data Field { left: F64, top: F64, bottom: F64 }

// `path` runs from the top of a lump to the place that its sneezer has run to. It leaves the ring
// after `inside_length`.
pub data Trail { sneezer: Size, path: List<Point>, inside_length: F64 }

// The distance between the points of a path.
pub const step = 0.5

// How high above the table a trail runs, between the lumps.
pub const crease_height = 4.6

// Returns a trail for each lump. A dog that sneezed more than once has trails that run together.
pub fn unwind(
  pressing: Pressing,
  center: Point,
  field: Field,
  edit rng: random.Rng,
) -> List<Trail> {
  tops = pressing.lumps.map(lump => top_of(lump.outline, center))
  wall = pressing.ring.spine.map(at => center + eye.flatten(raised(at, crease_height)))
  reach = xy(1, 1) * (pressing.ring.radius + 30.0)
  terrain = Terrain(tops, wall, center - reach, center + reach)

  // The trails leave side by side, and the leftmost turns into the top lane.
  order = List.filled_by(tops.size, i => i).sorted_by(i => tops[i].center().x)
  var runners = List<Size>()
  for i in order { runners.push_unique(pressing.lumps[i].sneezer) }
  lanes = plan_lanes(runners.size, field, edit rng)

  // A few trails have room for bigger loops than many do.
  loop_radius = 19.0 - 0.85 * F64(tops.size)
  var trails = List<Trail>()
  for slot, i in order {
    sneezer = pressing.lumps[i].sneezer
    lane = lanes[runners.find(sneezer) else panic("every sneezer has a lane")]
    across = (F64(slot) + 0.5) / F64(order.size)
    exit = wall[0].mix(wall[wall.size - 1], 0.18 + 0.64 * across)
    inside = way_out(tops[i], terrain, exit)
    outside = curled(course(exit, across, lane, field, edit rng), lane, loop_radius, edit rng)
    path = geometry.smoothed(resampled(inside + outside, step), 50)
    trails.push(Trail { sneezer, path, inside_length: geometry.length_of(inside) })
  }

  trails
}

// The outline of a lump's shoulders, as it's seen on the page.
fn top_of(outline: Outline, center: Point) -> Outline {
  var top = outline
  for edit point in top.points { point = center + eye.flatten(raised(point, crease_height)) }
  top
}

// Peels off the edge of a lump's whorl, and threads between the other lumps to the gap.
fn way_out(top: Outline, terrain: Terrain, exit: Point) -> List<Point> {
  turning = if top.center().x < exit.x { 1 } else { -1 }
  toward = (exit - top.center()).normalize_or_zero()
  side = toward * 0.45 - toward.perpendicular() * F64(turning)
  last = top.points.find_max_by(point => point.dot(side)) else panic("an outline has points")
  peel = List.filled_by(13, k => {
    i = last + turning * (k - 12)
    inward = (top.point(i + 2) - top.point(i - 2)).normalize_or_zero().perpendicular()
    top.point(i) + inward * (4.0 - 3.6 * fraction(k, 12))
  })

  peel + geometry.smoothed(terrain.route(peel[12], exit), 10)
}

// Where one dog's trails end, and how they sway on the way there. To the left of `level_from`,
// where the dogs are, they keep to the level of their end.
data Lane { end: Point, sway: F64, level_from: F64 }

// A dog stands taller than its lane is wide, so there's room for a trail to pass below it, but not
// above. So the dogs run in slanting files, each ahead of the one above it, and only the gap
// between two files has to clear a dog's ears.
const longest_file = 4
const lead = 56.0

// In widths of a lane.
const file_gap = 1.4

fn plan_lanes(count: Size, field: Field, edit rng: random.Rng) -> List<Lane> {
  sway = tau * rng.float()
  files = count.ceil_div(longest_file)
  file_size = count.ceil_div(files)
  width = (field.bottom - field.top) / (F64(count) - 0.5 + file_gap * F64(files - 1))
  front = field.left + 48.0
  List.filled_by(count, i => {
    (file, place) = (i / file_size, i % file_size)
    x = front + lead * (F64(file_size - 1 - place) + 0.3 * F64(file) + 0.15 * rng.float())
    y = field.top + width * (F64(i) + 0.25 + file_gap * F64(file))
    Lane { end: xy(x, y), sway: sway + 0.3 * F64(i), level_from: front + lead * F64(file_size) }
  })
}

// Drops from the gap, swings to the left and runs along a lane.
fn course(exit: Point, across: F64, lane: Lane, field: Field, edit rng: random.Rng) -> List<Point> {
  stray = 24.0 * (rng.float() - 0.5)
  drop = lane.end.y - exit.y
  corner = xy(exit.x - 26.0 + 95.0 * across, lane.end.y + stray)
  var way: List<Point> = [exit + xy(0, 2), exit + xy(0, 2.0 + 0.2 * drop)]
  way.push(xy(corner.x, exit.y + 0.6 * drop))
  stages = 9
  for stage in 1..=stages {
    share = fraction(stage, stages)
    at = corner.mix(lane.end, share)
    swing = 17.0 * (at.x / 44.0 + lane.sway).sin()
    freedom = ramp(at.x, lane.level_from - 10.0, lane.level_from + 110.0)
    y = lane.end.y + (at.y - lane.end.y + swing) * freedom
    way.push(xy(at.x, y.clamp(field.top, field.bottom)))
  }

  for _ in 0..5 { way = geometry.rounded(way) }
  resampled(way, fine_step)
}

const fine_step = 0.2

// Throws in what's left of the whorl: loops that shrink as it straightens out.
fn curled(way: [Point], lane: Lane, loop_radius: F64, edit rng: random.Rng) -> List<Point> {
  length = geometry.length_of(way)
  var curls = copy way, start = length * (0.14 + 0.2 * rng.float())
  var radius = loop_radius * (1.0 + 0.3 * rng.float())

  // There's no loop where the trail frays, or among the dogs.
  plain_length = max(190.0, lane.level_from - lane.end.x + 50.0)
  while radius > 0.6 * loop_radius and start < length - plain_length {
    for i in 0..way.size {
      turn = tau * ramp(fine_step * F64(i), start, start + 2.6 * radius)
      curls[i] += (xy(turn.sin(), 1.0 - turn.cos()) * radius).rotate(tangent(way, i))
    }

    start += 3.0 * radius + 30.0 + 60.0 * rng.float()
    radius *= 0.72
  }

  curls
}
