// Names each dog, and numbers its sneezes, on bare table beside it.
import ./engraving { Scene, eye }
import ./geometry { Point, xy }
import ./lettering
import ./paper
import ./plot { Sheet }

// `at` is on the sheet: the middle of the dog at first, and of the writing once it's placed.
pub data Label { name: Text, sneezes: Text, at: Point }

const name_height = 2.3
const number_height = 3.0

// How far from its dog a label may go.
const search_radius = 45

// At full size, this much of each side of the page is the paper's border.
const side_border = F64(paper.border) / plot.millimeters_per_unit

// The spacing grows along with the name, where a small sheet makes that taller.
data Sizes { name: F64, numbers: F64, line_gap: F64, padding: F64 }

fn Sizes.new(scale: F64) -> Sizes {
  (name, numbers) = (lettering.legible(name_height, scale), lettering.legible(number_height, scale))
  Sizes { name, numbers, line_gap: 1.3 * name / name_height, padding: name / name_height }
}

// Half the width and half the height of the space that a label needs.
pub fn Label.extent(self, scale: F64) -> Point {
  sizes = Sizes(scale)
  width = max(lettering.width(@name, sizes.name), lettering.width(@sneezes, sizes.numbers))
  height = sizes.name + if @sneezes.is_empty() { 0.0 } else { sizes.line_gap + sizes.numbers }
  xy(width / 2.0 + sizes.padding, height / 2.0 + sizes.padding)
}

pub fn Label.write(self, edit sheet: Sheet) {
  sizes = Sizes(sheet.scale)
  top = @at - xy(0, @extent(sheet.scale).y - sizes.padding)
  lettering.write_centered(edit sheet, :black, @name, top + xy(0, sizes.name / 2.0), sizes.name)
  below = top + xy(0, sizes.name + sizes.line_gap + sizes.numbers / 2.0)
  lettering.write_centered(edit sheet, :sanguine, @sneezes, below, sizes.numbers)
}

// A square of the sheet, one unit wide.
type Cell = (Int, Int)

fn cell_at(at: Point) -> Cell {
  (at.x.floor().to_int_clamped(), at.y.floor().to_int_clamped())
}

fn Label.cells(self, scale: F64) -> List<Cell> {
  (low, high) = (cell_at(@at - @extent(scale)), cell_at(@at + @extent(scale)))
  var cells = List<Cell>()
  for x in low.0..=high.0 {
    for y in low.1..=high.1 { cells.push((x, y)) }
  }

  cells
}

// Moves each label to the nearest clear space that couldn't be taken for another dog's. It keeps
// off the scene, and whatever is on the sheet already.
pub fn place(wanted: [Label], scene: Scene, sheet: Sheet) -> List<Label> {
  var taken = Set<Cell>()
  for stroke in sheet.strokes { taken.extend(stroke.points.map(at => cell_at(at))) }
  for solid in scene.solids {
    for spot in solid.mesh.spots { taken.add(cell_at(eye.flatten(spot.at))) }
  }

  for ribbon in scene.ribbons {
    for thread in ribbon.threads {
      for at in thread { taken.add(cell_at(eye.flatten(at))) }
    }
  }

  var placed = List<Label>()
  for label in wanted {
    var candidates = List<Point>()
    for x in -search_radius..=search_radius {
      for y in -search_radius..=search_radius { candidates.push(label.at + xy(F64(x), F64(y))) }
    }

    candidates.sort_by(at => awkwardness(at, label.at, wanted))
    at = candidates.first_where(at => {
      min(at.x, sheet.width - at.x) >= side_border + label.extent(sheet.scale).x
        and Label { ..label, at }.cells(sheet.scale).all(cell => not taken.has(cell))
    }) else panic("there's bare table near every dog")

    moved = Label { ..label, at }
    taken.extend(moved.cells(sheet.scale))
    placed.push(moved)
  }

  placed
}

fn awkwardness(at: Point, own_dog: Point, all: [Label]) -> F64 {
  distance = dog_distance(at, own_dog)
  var confusion = 0.0
  for other in all.filter(label => label.at != own_dog) {
    confusion = max(confusion, distance + 9.0 - dog_distance(at, other.at))
  }

  distance + 3.0 * confusion
}

// A lying dog is about twice as long as it's tall.
fn dog_distance(at: Point, dog: Point) -> F64 { xy(0.55 * (at.x - dog.x), at.y - dog.y).length() }
