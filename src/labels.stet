// Names each dog, and numbers its sneezes, on bare table beside it.
import ./engraving { Scene, eye }
import ./geometry { Area, Point, xy }
import ./lettering
import ./paper
import ./plot { Page, Pen }
import ./units

// A dog that needs a label. Its middle and the points along its outline are on the page.
pub data Subject { name: Text, sneezes: Text, middle: Point, outline: List<Point> }

pub fn Subject.shifted(self, by: Point) -> Subject {
  Subject { ..self, middle: @middle + by, outline: @outline.map(at => at + by) }
}

const name_height = 2.3
const number_height = 3.0

// How far from its dog a label may go.
const search_radius = 45

// At full size, this much of each side of the page is the paper's border.
const side_border = units.from_millimeters(F64(paper.border), 1.0)

// The spacing grows along with the name, where a small scale makes that taller.
data Sizes { name: F64, numbers: F64, line_gap: F64, padding: F64 }

fn Sizes.new(scale: F64) -> Sizes {
  (name, numbers) = (lettering.legible(name_height, scale), lettering.legible(number_height, scale))
  Sizes { name, numbers, line_gap: 1.3 * name / name_height, padding: name / name_height }
}

// A label takes up one area of the page, which it keeps to itself. Its name, and below that any
// numbers, are written there inside a padding. A pointer is a line from the label to its dog.
pub type Label {
  name: Text,
  sneezes: Text,
  sizes: Sizes,
  pub readonly area: Area,
  pointer: [Point; 2]? = none,
}

fn Label.new(dog: Subject, middle: Point, scale: F64) -> Label {
  sizes = Sizes(scale)
  width = max(lettering.width(dog.name, sizes.name), lettering.width(dog.sneezes, sizes.numbers))
  height = sizes.name + if dog.sneezes.is_empty() { 0.0 } else { sizes.line_gap + sizes.numbers }
  area = Area { middle, extent: xy(width, height) / 2.0 + xy(1, 1) * sizes.padding }
  Label { name: dog.name, sneezes: dog.sneezes, sizes, area }
}

fn Label.inside_padding(self) -> Area { @area.inset(@sizes.padding) }

// A label's name or its numbers, and where they're written.
data Row { pen: Pen, words: Text, area: Area }

fn Label.rows(self) -> List<Row> {
  var rows = List<Row>(), top = @area.middle.y - @inside_padding().extent.y
  for (pen, words, height) in [
    (Pen.black, @name, @sizes.name),
    (Pen.sanguine, @sneezes, @sizes.numbers),
  ] {
    if words.is_empty() { continue }
    extent = xy(lettering.width(words, height), height) / 2.0
    rows.push(Row { pen, words, area: Area { middle: xy(@area.middle.x, top + extent.y), extent } })
    top += height + @sizes.line_gap
  }

  rows
}

pub fn Label.write(self, edit page: Page) {
  for Row { pen, words, area } in @rows() {
    lettering.write_centered(edit page, pen, words, area.middle, 2.0 * area.extent.y)
  }

  if @pointer is some(line) { page.draw(:black, line) }
}

// A square of the page, one unit wide.
type Cell = (Int, Int)

fn cell_at(at: Point) -> Cell {
  (at.x.floor().to_int_clamped(), at.y.floor().to_int_clamped())
}

fn cells_in(area: Area) -> List<Cell> {
  (low, high) = (cell_at(area.middle - area.extent), cell_at(area.middle + area.extent))
  var cells = List<Cell>()
  for x in low.0..=high.0 {
    for y in low.1..=high.1 { cells.push((x, y)) }
  }

  cells
}

// The cells that a line passes through, or within half a unit of.
fn cells_along(line: [Point]) -> List<Cell> {
  points = geometry.resampled(line, 0.5) + line.last_items(1)
  points.flat_map(middle => cells_in(Area { middle, extent: xy(0.5, 0.5) }))
}

// Where no label may go: the scene's clay and trails, and the lettering and pointers so far.
data Ground { page_width: F64, scale: F64, scene: Set<Cell>, written: Set<Cell> }

fn Ground.new(scene: Scene, page: Page) -> Ground {
  var taken = Set<Cell>()
  for solid in scene.solids {
    for spot in solid.mesh.spots { taken.add(cell_at(eye.flatten(spot.at))) }
  }

  for ribbon in scene.ribbons {
    for thread in ribbon.threads {
      for at in thread { taken.add(cell_at(eye.flatten(at))) }
    }
  }

  written = Set.of(page.strokes.flat_map(stroke => cells_along(stroke.points)))
  Ground { page_width: page.width, scale: page.scale, scene: taken, written }
}

fn Ground.has_room(self, area: Area) -> Bool {
  min(area.middle.x, @page_width - area.middle.x) >= side_border + area.extent.x
    and cells_in(area).all(cell => not @scene.has(cell) and not @written.has(cell))
}

// Whether there's bare table from a label to a dog. The last stretch is in the dog's own cells.
fn Ground.is_open(self, line: [Point; 2]) -> Bool {
  short = toward(line[1], line[0], own_cells)
  (line[1] - line[0]).length() <= own_cells
    or cells_along([line[0], short]).all(cell => not @scene.has(cell))
}

const own_cells = 2.2

fn toward(start: Point, end: Point, length: F64) -> Point {
  start + (end - start).normalize_or_zero() * length
}

fn Ground.add(edit self, label: Label) {
  @written.extend(cells_in(label.area))
  if label.pointer is some(line) { @written.extend(cells_along(line)) }
}

// Gives each dog a label in the nearest clear space that couldn't be taken for another dog's, or
// else one with a pointer. They keep off the scene, and whatever is on the page already.
pub fn place(dogs: [Subject], scene: Scene, page: Page) -> List<Label> {
  var searches = dogs.map(dog => Search(dog, dogs)), ground = Ground(scene, page)
  var placed = List<Label>(), favored = 0
  unlabeled = copy ground.written
  while placed.size < searches.size {
    search = searches[placed.size]
    beside = search.beside(ground)

    // Another label may have taken this dog's only space, so they start again with it first. Each
    // gets that favor once.
    if beside is none and placed.size >= favored {
      searches.insert(0, searches.remove(placed.size))
      (placed, ground.written, favored) = ([], unlabeled, favored + 1)
      continue
    }

    label = beside else search.pointing(ground) else panic("there's bare table near every dog")
    ground.add(label)
    placed.push(label)
  }

  placed
}

// The places where a dog's label might go, from best to worst, and the outlines of the other dogs,
// from nearest to farthest.
data Search { dog: Subject, places: List<Point>, others: List<Point> }

fn Search.new(dog: Subject, all: [Subject]) -> Search {
  var places = List<Point>()
  for x in -search_radius..=search_radius {
    for y in -search_radius..=search_radius { places.push(dog.middle + xy(F64(x), F64(y))) }
  }

  others = all
    .filter(other => other.middle != dog.middle)
    .sorted_by(other => (other.middle - dog.middle).length())
  middles = others.map(other => other.middle)
  places.sort_by(at => awkwardness(at, dog.middle, middles))
  Search { dog, places, others: others.flat_map(other => other.outline) }
}

fn awkwardness(at: Point, own_dog: Point, others: [Point]) -> F64 {
  distance = dog_distance(at, own_dog)
  var confusion = 0.0
  for other in others {
    confusion = max(confusion, distance + 9.0 - dog_distance(at, other))
  }

  distance + 3.0 * confusion
}

// A lying dog is about twice as long as it's tall.
fn dog_distance(at: Point, dog: Point) -> F64 { xy(0.55 * (at.x - dog.x), at.y - dog.y).length() }

// The shortest way from a label's rows to the dog.
fn Search.way_to_dog(self, label: Label) -> [Point; 2] {
  ways = label.rows().map(row => {
    end = @dog.outline.min_by(at => row.area.distance(at)) else panic("a dog has an outline")
    [row.area.nearest(end), end]
  })

  ways.min_by(way => geometry.length_of(way)) else panic("a label has a name")
}

// The best label that needs no pointer.
fn Search.beside(self, ground: Ground) -> Label? {
  for at in @places {
    label = Label(@dog, at, ground.scale)
    if ground.has_room(label.area) and @is_plain(label, ground) { return label }
  }

  none
}

// Allows for the gaps between an outline's points, and the tail of a comma or a Q.
const doubt = 0.65

// Whether a label is at least twice as far from every other dog as from its own. That holds whether
// it's measured from the strokes or from the box around them.
fn Search.is_plain(self, label: Label, ground: Ground) -> Bool {
  box = label.inside_padding()
  way = @way_to_dog(label)

  // The strokes are no nearer than their rows, which rules out most places quickly.
  if not (@is_clear(box, 2.0 * geometry.length_of(way)) and ground.is_open(way)) { return false }

  var sample = Page(ground.page_width, ground.scale), gap = F64.infinity()
  label.write(edit sample)
  for at in sample.strokes.flat_map(stroke => geometry.resampled(stroke.points, 0.3)) {
    for edge in @dog.outline { gap = min(gap, (edge - at).length()) }
  }

  @is_clear(box, 2.0 * gap)
}

fn Search.is_clear(self, box: Area, reach: F64) -> Bool {
  @others.all(at => box.distance(at) >= reach + doubt)
}

// In millimeters. A shorter pointer would be lost between the label and the dog.
const shortest_pointer = 2.5

// The label with the shortest pointer that crosses nothing. If it can, it keeps at least as far
// from the other dogs as from its own.
fn Search.pointing(self, ground: Ground) -> Label? {
  padding = Sizes(ground.scale).padding
  least = padding + units.from_millimeters(shortest_pointer, ground.scale)
  ways = @places
    .map(at => Label(@dog, at, ground.scale))
    .filter(label => ground.has_room(label.area))
    .map(label => (label, @way_to_dog(label)))
    .filter(((_, way)) => geometry.length_of(way) >= least)
    .sorted_by(((_, way)) => geometry.length_of(way))
  for ratio in [1.0, 0.0] {
    for (label, way) in ways {
      line = [toward(way[0], way[1], padding), way[1]]
      if @is_clear(label.inside_padding(), ratio * geometry.length_of(way))
          and ground.is_open(line)
          and cells_along(line).all(cell => not ground.written.has(cell))
          and @others.all(at => geometry.distance_to_segment(at, line[0], line[1]) > padding) {
        return Label { ..label, pointer: line }
      }
    }
  }

  none
}
