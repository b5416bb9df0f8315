// Names each dog, and numbers its sneezes, on bare table beside it.
//
// The dogs' outlines decide whether a label may go in a place: it has to be twice as far from every
// other dog as from its own, or have a pointer. Their middles only decide the order in which places
// are tried.
import ./engraving { Scene, eye }
import ./geometry { Area, Point, xy }
import ./lettering
import ./paper
import ./plot { Page, Pen }
import ./units

// A dog that needs a label. Its middle and the points along its outline are on the page.
pub data Subject { name: Text, sneezes: Text, middle: Point, outline: List<Point> }

pub fn Subject.shifted(self, by: Point) -> Subject {
  Subject { ..self, middle: @middle + by, outline: @outline.map(at => at + by) }
}

const name_height = 2.3
const number_height = 3.0

// At full size, this much of each side of the page is the paper's border.
const side_border = units.from_millimeters(F64(paper.border), 1.0)

// The spacing grows along with the name, where a small scale makes that taller.
data Sizes { name: F64, numbers: F64, line_gap: F64, padding: F64 }

fn Sizes.new(scale: F64) -> Sizes {
  (name, numbers) = (lettering.legible(name_height, scale), lettering.legible(number_height, scale))
  Sizes { name, numbers, line_gap: 1.3 * name / name_height, padding: name / name_height }
}

// A label takes up one area of the page, which it keeps to itself. Its name, and below that any
// numbers, are written there inside a padding. A pointer is a line from the label to its dog.
pub type Label {
  name: Text,
  sneezes: Text,
  sizes: Sizes,
  pub readonly area: Area,
  pointer: [Point; 2]? = none,
}

fn Label.new(dog: Subject, middle: Point, scale: F64) -> Label {
  sizes = Sizes(scale)
  width = max(lettering.width(dog.name, sizes.name), lettering.width(dog.sneezes, sizes.numbers))
  height = sizes.name + if dog.sneezes.is_empty() { 0.0 } else { sizes.line_gap + sizes.numbers }
  area = Area { middle, extent: xy(width, height) / 2.0 + xy(1, 1) * sizes.padding }
  Label { name: dog.name, sneezes: dog.sneezes, sizes, area }
}

fn Label.inside_padding(self) -> Area { @area.inset(@sizes.padding) }

// A label's name or its numbers, and where they're written.
data Row { pen: Pen, words: Text, area: Area }

fn Label.rows(self) -> List<Row> {
  var rows = List<Row>(), top = @area.middle.y - @inside_padding().extent.y
  for (pen, words, height) in [
    (Pen.black, @name, @sizes.name),
    (Pen.sanguine, @sneezes, @sizes.numbers),
  ] {
    if words.is_empty() { continue }
    extent = xy(lettering.width(words, height), height) / 2.0
    rows.push(Row { pen, words, area: Area { middle: xy(@area.middle.x, top + extent.y), extent } })
    top += height + @sizes.line_gap
  }

  rows
}

pub fn Label.write(self, edit page: Page) {
  for Row { pen, words, area } in @rows() {
    lettering.write_centered(edit page, pen, words, area.middle, 2.0 * area.extent.y)
  }

  if @pointer is some(line) { page.draw(:black, line) }
}

// A square of the page, one unit wide.
type Cell = (Int, Int)

fn cell_at(at: Point) -> Cell {
  (at.x.floor().to_int_clamped(), at.y.floor().to_int_clamped())
}

fn cells_in(area: Area) -> List<Cell> {
  (low, high) = (cell_at(area.middle - area.extent), cell_at(area.middle + area.extent))
  var cells = List<Cell>()
  for x in low.0..=high.0 {
    for y in low.1..=high.1 { cells.push((x, y)) }
  }

  cells
}

// The cells that a line passes through, or within half a unit of.
fn cells_along(line: [Point]) -> List<Cell> {
  points = geometry.resampled(line, 0.5) + line.last_items(1)
  points.flat_map(middle => cells_in(Area { middle, extent: xy(0.5, 0.5) }))
}

// Where no label may go: the scene's clay and trails, and the lettering and pointers so far.
data Ground { page_width: F64, scale: F64, scene: Set<Cell>, written: Set<Cell> }

fn Ground.new(scene: Scene, page: Page) -> Ground {
  var taken = Set<Cell>()
  for solid in scene.solids {
    for spot in solid.mesh.spots { taken.add(cell_at(eye.flatten(spot.at))) }
  }

  for thread in scene.threads() {
    for at in thread { taken.add(cell_at(eye.flatten(at))) }
  }

  written = Set.of(page.strokes.flat_map(stroke => cells_along(stroke.points)))
  Ground { page_width: page.width, scale: page.scale, scene: taken, written }
}

// Whether an area has nothing in it, and is clear of the border.
fn Ground.is_vacant(self, area: Area) -> Bool {
  min(area.middle.x, @page_width - area.middle.x) >= side_border + area.extent.x
    and cells_in(area).all(cell => not @scene.has(cell) and not @written.has(cell))
}

// A line that ends at a dog is in that dog's own cells for this last stretch.
const own_cells = 2.2

// Whether there's clay or a trail on the way from a label to a dog.
fn Ground.scene_blocks(self, line: [Point; 2]) -> Bool {
  short = toward(line[1], line[0], own_cells)
  (line[1] - line[0]).length() > own_cells
    and cells_along([line[0], short]).any(cell => @scene.has(cell))
}

fn Ground.writing_blocks(self, line: [Point; 2]) -> Bool {
  cells_along(line).any(cell => @written.has(cell))
}

fn toward(start: Point, end: Point, length: F64) -> Point {
  start + (end - start).normalize_or_zero() * length
}

fn Ground.add(edit self, label: Label) {
  @written.extend(cells_in(label.area))
  if label.pointer is some(line) { @written.extend(cells_along(line)) }
}

// Gives each dog a label, which keeps off the scene and whatever is on the page already.
pub fn place(dogs: [Subject], scene: Scene, page: Page) -> List<Label> {
  (searches, ground) = (dogs.map(dog => Search(dog, dogs)), Ground(scene, page))

  // An earlier label may take a dog's only space. So a dog that finds none is favored with the
  // first pick in a new attempt, and only gets a pointer if it still finds none.
  var favored = List<Size>()
  loop {
    match attempt(searches, favored, ground) {
      :placed(labels) => return labels
      :crowded_out(dog) => favored.insert(0, dog)
    }
  }
}

type Attempt = placed(List<Label>) | crowded_out(dog: Size)

// Labels the favored dogs in the order given, and then the rest. It stops at the first of the rest
// that has no space beside it.
fn attempt(searches: [Search], favored: [Size], unlabeled: Ground) -> Attempt {
  var placed = List<Label>(), ground = copy unlabeled
  rest = List.filled_by(searches.size, dog => Size(dog)).filter(dog => not favored.has(dog))
  for dog in favored + rest {
    beside = searches[dog].beside(ground)
    if beside is none and not favored.has(dog) { return :crowded_out(dog) }
    label =
      beside else searches[dog].pointing(ground) else panic("there's bare table near every dog")
    ground.add(label)
    placed.push(label)
  }

  :placed(placed)
}

// The places where a dog's label might go, in the order to try them, and the points along the other
// dogs' outlines, nearest dog first.
data Search { dog: Subject, places: List<Point>, others: List<Point> }

// How far from its dog's middle a label may go, across or down.
const search_radius = 45

fn Search.new(dog: Subject, all: [Subject]) -> Search {
  var places = List<Point>()
  for x in -search_radius..=search_radius {
    for y in -search_radius..=search_radius { places.push(dog.middle + xy(F64(x), F64(y))) }
  }

  others = all
    .filter(other => other.middle != dog.middle)
    .sorted_by(other => (other.middle - dog.middle).length())
  middles = others.map(other => other.middle)
  places.sort_by(at => trial_order(at, dog.middle, middles))
  Search { dog, places, others: others.flat_map(other => other.outline) }
}

// A place should be this much nearer to its own dog's middle than to any other's. Each unit that it
// falls short counts as this many of distance. Both are matters of taste, and neither is a rule.
const wanted_lead = 9.0
const shortfall_weight = 3.0

// Places are tried from the lowest of these to the highest: close to the dog's middle, and on a
// side that's away from its neighbors.
fn trial_order(at: Point, own_middle: Point, other_middles: [Point]) -> F64 {
  distance = from_middle(at, own_middle)
  var shortfall = 0.0
  for other in other_middles {
    shortfall = max(shortfall, distance + wanted_lead - from_middle(at, other))
  }

  distance + shortfall_weight * shortfall
}

// A dog is about twice as long as it's tall, so a step along it counts for less.
fn from_middle(at: Point, middle: Point) -> F64 {
  xy(0.55 * (at.x - middle.x), at.y - middle.y).length()
}

// The shortest way from a label's rows to the dog.
fn Search.way_to_dog(self, label: Label) -> [Point; 2] {
  ways = label.rows().map(row => {
    end = @dog.outline.min_by(at => row.area.distance(at)) else panic("a dog has an outline")
    [row.area.nearest(end), end]
  })

  ways.min_by(way => geometry.length_of(way)) else panic("a label has a name")
}

// Allows for the gaps between an outline's points, and the tail of a comma or a Q.
const doubt = 0.65

// Whether every other dog is at least this far from the box around a label's writing.
fn Search.others_are_beyond(self, label: Label, distance: F64) -> Bool {
  writing = label.inside_padding()
  @others.all(at => writing.distance(at) >= distance + doubt)
}

// How far the nearest of a label's strokes is from its dog.
fn Search.gap_to_dog(self, label: Label, ground: Ground) -> F64 {
  var sample = Page(ground.page_width, ground.scale), gap = F64.infinity()
  label.write(edit sample)
  for at in sample.strokes.flat_map(stroke => geometry.resampled(stroke.points, 0.3)) {
    for edge in @dog.outline { gap = min(gap, (edge - at).length()) }
  }

  gap
}

// The first label that needs no pointer: there's only table between it and its dog, and every other
// dog is twice as far. That holds whether it's measured from the strokes or from their box.
fn Search.beside(self, ground: Ground) -> Label? {
  for at in @places {
    label = Label(@dog, at, ground.scale)
    if not ground.is_vacant(label.area) { continue }

    // The strokes are no nearer to the dog than their rows, which rules out most places quickly.
    way = @way_to_dog(label)
    if @others_are_beyond(label, 2.0 * geometry.length_of(way))
        and not ground.scene_blocks(way)
        and @others_are_beyond(label, 2.0 * @gap_to_dog(label, ground)) {
      return label
    }
  }

  none
}

// In millimeters. A shorter pointer would be lost between the label and the dog.
const shortest_pointer = 2.5

// A label that might get a pointer. The line starts outside its padding, and so is that much
// shorter than `distance`, which is from its writing to its dog.
data Candidate { label: Label, line: [Point; 2], distance: F64 }

// The label with the shortest pointer that crosses nothing, of those that are no nearer to another
// dog than to their own. If there are none of those, it only has to keep off the other dogs.
fn Search.pointing(self, ground: Ground) -> Label? {
  candidates = @places.filter_map(at => @candidate(at, ground)).sorted_by(one => one.distance)
  nearest_its_own = candidates.first_where(one => {
    @others_are_beyond(one.label, one.distance) and @crosses_nothing(one, ground)
  })

  chosen = nearest_its_own else try candidates.first_where(one => {
    @others_are_beyond(one.label, 0.0) and @crosses_nothing(one, ground)
  })

  Label { ..chosen.label, pointer: chosen.line }
}

// Returns none if the place is taken, or is too near to the dog for a pointer.
fn Search.candidate(self, at: Point, ground: Ground) -> Candidate? {
  label = Label(@dog, at, ground.scale)
  if not ground.is_vacant(label.area) { return none }
  (way, padding) = (@way_to_dog(label), label.sizes.padding)
  distance = geometry.length_of(way)
  if distance < padding + units.from_millimeters(shortest_pointer, ground.scale) { return none }
  Candidate { label, line: [toward(way[0], way[1], padding), way[1]], distance }
}

fn Search.crosses_nothing(self, candidate: Candidate, ground: Ground) -> Bool {
  (line, padding) = (candidate.line, candidate.label.sizes.padding)
  not ground.scene_blocks(line)
    and not ground.writing_blocks(line)
    and @others.all(at => geometry.distance_to_segment(at, line[0], line[1]) > padding)
}
