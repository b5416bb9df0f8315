// Turns clay into pen strokes: outlines, hatching that thickens in the shade, and cast shadows.
import math { pi, tau }
import ./depth { DepthMap, View }
import ./geometry { Area, Point, Point3, fraction, noise, raised, xy, xyz }
import ./mesh { Mesh, Spot, Swirl }
import ./plot { Page, Pen }
import ./strips { Strip }

// A family of lines along the contours of `values`, inked where the darkness is at least `from`.
// `offset` moves them by a share of their spacing, as to fall between another family's.
pub data Hatching {
  pen: Pen,
  values: List<F64>,
  offset: F64 = 0.0,
  swirls: List<Swirl> = [],
  from: F64,
}

// The lines keep their spacing on paper at any scale. Values with swirls in them would tear if they
// were multiplied, so they have to be made for the scale.
pub fn Hatching.lines(self, surface: Mesh, scale: F64) -> List<List<Spot>> {
  density = if @swirls.is_empty() { scale } else { 1.0 }
  surface.contours(@values.map(value => value * density + @offset), @swirls)
}

// `mark` lists spots that are spread evenly over a part that has to stay in view, if it has one.
pub data Solid { mesh: Mesh, hatchings: List<Hatching>, mark: List<Size> = [] }

// The lines along which the clay turns away from the eye, whether or not they're in view.
pub fn Solid.outlines(self) -> List<List<Spot>> {
  @mesh.contours(@mesh.spots.map(spot => 0.4 * spot.normal.dot(eye.toward)))
}

// A loose line in the sanguine pen, which isn't on any clay.
pub type Thread = List<Point3>

// The marks of a sneeze, which hide nothing.
pub data Spray { threads: List<Thread> }

// A trail. Its strips hide the clay and the table that it passes over. They hide other threads only
// where their own thread is shown.
pub data Ribbon { threads: List<Thread>, strips: List<Strip> }

// One dog's paw prints. Their patches hide all that they pass over.
pub data Prints { threads: List<Thread>, patches: Mesh }

// Wherever no clay is in front of them, prints lie over ribbons, and ribbons over sprays. Within
// each list, a later one lies over an earlier one.
pub data Scene {
  solids: List<Solid> = [],
  sprays: List<Spray> = [],
  ribbons: List<Ribbon> = [],
  prints: List<Prints> = [],
}

pub fn Scene.add(edit self, take other: Scene) {
  @solids.append(take other.solids)
  @sprays.append(take other.sprays)
  @ribbons.append(take other.ribbons)
  @prints.append(take other.prints)
}

pub fn Scene.shift(edit self, by: Point) {
  for edit solid in @solids { solid.mesh.shift(by) }
  for edit spray in @sprays { shift_threads(edit spray.threads, by) }
  for edit ribbon in @ribbons {
    shift_threads(edit ribbon.threads, by)
    for edit strip in ribbon.strips { strip.shift(raised(by, 0)) }
  }

  for edit prints in @prints {
    shift_threads(edit prints.threads, by)
    prints.patches.shift(by)
  }
}

fn shift_threads(edit threads: List<Thread>, by: Point) {
  for edit thread in threads {
    for edit at in thread { at += raised(by, 0) }
  }
}

pub fn Scene.threads(self) -> List<Thread> {
  @sprays.flat_map(spray => spray.threads)
    + @ribbons.flat_map(ribbon => ribbon.threads)
    + @prints.flat_map(prints => prints.threads)
}

// The surfaces that hide things, but aren't drawn and cast no shadow: one for each ribbon, and then
// one for each dog's prints.
pub fn Scene.backings(self) -> List<Mesh> {
  @ribbons.map(ribbon => strips.surface(ribbon.strips)) + @prints.map(prints => prints.patches)
}

const elevation = 0.31 * pi
pub const eye = View.from(pi / 2.0, elevation)

// Returns the place on the table that's seen at a point of the page.
pub fn on_table(point: Point) -> Point { xy(point.x, point.y / elevation.sin()) }

// Returns the place at this height that's seen at a point of the page.
pub fn at_height(point: Point, z: F64) -> Point3 {
  raised(on_table(point + xy(0, z * elevation.cos())), z)
}

const sun_bearing = 0.97 * pi
const sun_elevation = 0.27 * pi
const sun_count = 6
const sky_count = 8

// How far a shadow can reach from the clay that casts it.
const shadow_reach = 24.0

const shortest_stroke = 0.4

// The clay as the eye and the lights see it. Several suns close together soften the shadows, and
// lights all around the sky darken the creases.
type Stage { low: Point3, high: Point3, seen: DepthMap, suns: List<DepthMap>, sky: List<DepthMap> }

// The eye's map leaves room for the backings, which are added later.
fn Stage.new(solids: [Solid], backings: [Mesh]) -> Stage {
  var low = solids[0].mesh.spots[0].at, high = low
  for solid in solids {
    for spot in solid.mesh.spots { (low, high) = (low.min(spot.at), high.max(spot.at)) }
  }

  var seen_low = low, seen_high = high
  for backing in backings {
    for spot in backing.spots {
      (seen_low, seen_high) = (seen_low.min(spot.at), seen_high.max(spot.at))
    }
  }

  seen = DepthMap(eye, seen_low, seen_high, 0.14)
  suns = List.filled_by(sun_count, i => {
    wander = geometry.direction(tau * fraction(i, sun_count))
    view = View.from(sun_bearing + 0.24 * wander.x, sun_elevation + 0.15 * wander.y)
    DepthMap(view, low, high, 0.5)
  })

  sky = List.filled_by(sky_count, i => {
    view = View.from(tau * fraction(i, sky_count), if i % 2 == 0 { 0.6 } else { 0.95 })
    DepthMap(view, low, high, 0.6)
  })

  var stage = Stage { low, high, seen, suns, sky }
  for solid in solids {
    stage.seen.add(solid.mesh)
    for edit light in stage.suns { light.add(solid.mesh) }
    for edit light in stage.sky { light.add(solid.mesh) }
  }

  stage
}

// Lifting the spot off its own surface keeps that from hiding it, where the surface turns away.
fn is_exposed(spot: Spot, seen: DepthMap) -> Bool {
  spot.at.z >= 0.0 and seen.exposure(spot.at + spot.normal * 0.1, 0.3) > 0.4
}

fn Stage.is_visible(self, spot: Spot) -> Bool { is_exposed(spot, @seen) }

fn Stage.shows_mark(self, solid: Solid) -> Bool {
  2 * solid.mark.count(i => @is_visible(solid.mesh.spots[i])) >= solid.mark.size
}

// Runs from 0 on the open table to 1 in a crease that no light reaches.
fn Stage.darkness(self, spot: Spot) -> F64 {
  sunlight = light_on(spot, @suns) / sun_elevation.sin()
  1.0 - 0.55 * sunlight - 0.45 * light_on(spot, @sky) / 0.69 + spot.pigment
}

fn light_on(spot: Spot, lights: [DepthMap]) -> F64 {
  var total = 0.0
  for light in lights {
    facing = spot.normal.dot(light.view.toward)
    if facing > 0.0 {
      total += facing * light.exposure(spot.at + spot.normal * 0.55, 0.35)
    }
  }

  total / F64(lights.size)
}

// `clearings` are areas of the page that no shadow is drawn in.
pub fn draw(edit page: Page, scene: Scene, clearings: [Area] = []) {
  backings = scene.backings()
  var stage = Stage(scene.solids, backings)
  draw_threads(edit page, scene, stage.seen)

  for backing in backings { stage.seen.add(backing) }
  for solid in scene.solids {
    if not stage.shows_mark(solid) { panic("the middle of every whorl is at least half in view") }
    for line in solid.outlines() {
      trace_line(edit page, :black, line, spot => stage.is_visible(spot))
    }

    for hatching in solid.hatchings {
      for line in hatching.lines(solid.mesh, page.scale) {
        stage.shade(edit page, hatching.pen, line, hatching.from)
      }
    }
  }

  stage.draw_shadows(edit page, clearings)
}

// Threads hide each other by their order, and not their depth, so they're drawn from the top down.
// That takes a map of their own, since it would also hide the outline of any clay that a ribbon
// passes behind.
fn draw_threads(edit page: Page, scene: Scene, clay: DepthMap) {
  var seen = copy clay
  for prints in reverse scene.prints {
    trace_threads(edit page, prints.threads, seen)
    seen.cover(prints.patches)
  }

  for ribbon in reverse scene.ribbons {
    trace_threads(edit page, ribbon.threads, seen)
    shown = strips.surface_where(ribbon.strips, at => is_exposed(facing_up(at), seen))
    seen.cover(shown)
  }

  for spray in reverse scene.sprays { trace_threads(edit page, spray.threads, seen) }
}

fn trace_threads(edit page: Page, threads: [Thread], seen: DepthMap) {
  for thread in threads {
    trace_line(edit page, :sanguine, thread.map(facing_up), spot => is_exposed(spot, seen))
  }
}

fn facing_up(at: Point3) -> Spot { Spot { at, normal: xyz(0, 0, 1) } }

// Each line starts at a slightly different darkness, so that a tone has a feathered edge.
fn Stage.shade(self, edit page: Page, pen: Pen, line: [Spot], from: F64) {
  threshold = from + 0.07 * noise(line[0].at.xy(), 0.037)
  trace_line(edit page, pen, line, spot => @is_visible(spot) and @darkness(spot) >= threshold)
}

// Rules level lines across the table, which are inked only in shadow.
fn Stage.draw_shadows(self, edit page: Page, clearings: [Area]) {
  thresholds = [0.16, 0.42, 0.27, 0.55]
  start = @low.xy() - xy(shadow_reach, shadow_reach)
  size = (@high - @low).xy() + xy(shadow_reach, shadow_reach) * 2.0
  spacing = 0.52 / page.scale
  for row in 0..(size.y / spacing).to_int_clamped() {
    y = start.y + spacing * F64(row)
    crossed = clearings.filter(box => (y * elevation.sin() - box.middle.y).abs() < box.extent.y)
    line = List.filled_by((size.x / 0.7).to_int_clamped(), column => {
      at = xy(start.x + 0.7 * F64(column), y)
      pigment = if crossed.any(box => (at.x - box.middle.x).abs() < box.extent.x) {
        -1.0
      } else {
        0.0
      }

      Spot { at: raised(at + xy(0, 0.3 * noise(at, 9.0)), 0), normal: xyz(0, 0, 1), pigment }
    })

    @shade(edit page, :slate, line, thresholds[row % 4])
  }
}

// Draws the stretches of a line that pass a test.
fn trace_line(edit page: Page, pen: Pen, line: [Spot], is_inked: fn(Spot) -> Bool) {
  var stroke = List<Point>()
  for i, spot in line {
    if is_inked(spot) {
      if stroke.is_empty() and i > 0 { stroke.push(last_inked(spot, line[i - 1], is_inked)) }
      stroke.push(eye.flatten(spot.at))
    } else if not stroke.is_empty() {
      stroke.push(last_inked(line[i - 1], spot, is_inked))
      lift_pen(edit page, pen, edit stroke)
    }
  }

  lift_pen(edit page, pen, edit stroke)
}

// Finds where the ink stops between two spots, by halving.
fn last_inked(inked: Spot, bare: Spot, is_inked: fn(Spot) -> Bool) -> Point {
  var share = 0.0
  for step in [0.5, 0.25, 0.125] {
    if is_inked(inked.mix(bare, share + step)) { share += step }
  }

  eye.flatten(inked.at.mix(bare.at, share))
}

fn lift_pen(edit page: Page, pen: Pen, edit stroke: List<Point>) {
  if geometry.length_of(stroke) >= shortest_stroke / page.scale { page.draw(pen, stroke) }
  stroke.clear()
}
