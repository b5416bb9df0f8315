// Names each dog, and numbers its sneezes, on bare table beside it.
import ./engraving { Scene, eye }
import ./geometry { Point, xy }
import ./lettering
import ./plot { Sheet }

// `at` is on the sheet: the middle of the dog at first, and of the writing once it's placed.
pub data Label { name: Text, sneezes: Text, at: Point }

const name_height = 2.3
const number_height = 3.0
const line_gap = 1.3
const padding = 1.0

// How far from its dog a label may go.
const search_radius = 45

// Half the width and half the height of the space that a label needs.
pub fn Label.extent(self) -> Point {
  width = max(lettering.width(@name, name_height), lettering.width(@sneezes, number_height))
  height = name_height + if @sneezes.is_empty() { 0.0 } else { line_gap + number_height }
  xy(width / 2.0 + padding, height / 2.0 + padding)
}

pub fn Label.write(self, edit sheet: Sheet) {
  top = @at - xy(0, @extent().y - padding)
  lettering.write_centered(edit sheet, :black, @name, top + xy(0, name_height / 2.0), name_height)
  below = top + xy(0, name_height + line_gap + number_height / 2.0)
  lettering.write_centered(edit sheet, :sanguine, @sneezes, below, number_height)
}

// A square of the sheet, one unit wide.
type Cell = (Int, Int)

fn cell_at(at: Point) -> Cell {
  (at.x.floor().to_int_clamped(), at.y.floor().to_int_clamped())
}

fn Label.cells(self) -> List<Cell> {
  (low, high) = (cell_at(@at - @extent()), cell_at(@at + @extent()))
  var cells = List<Cell>()
  for x in low.0..=high.0 {
    for y in low.1..=high.1 { cells.push((x, y)) }
  }

  cells
}

// Moves each label to the nearest clear space that couldn't be taken for another dog's.
pub fn place(wanted: [Label], scene: Scene) -> List<Label> {
  var taken = Set<Cell>()
  for solid in scene.solids {
    for spot in solid.mesh.spots { taken.add(cell_at(eye.flatten(spot.at))) }
  }

  for ribbon in scene.ribbons {
    for thread in ribbon.threads {
      for at in thread { taken.add(cell_at(eye.flatten(at))) }
    }
  }

  var placed = List<Label>()
  for label in wanted {
    var candidates = List<Point>()
    for x in -search_radius..=search_radius {
      for y in -search_radius..=search_radius { candidates.push(label.at + xy(F64(x), F64(y))) }
    }

    candidates.sort_by(at => awkwardness(at, label.at, wanted))
    at = candidates.first_where(
      at => Label { ..label, at }.cells().all(cell => not taken.has(cell))
    ) else panic("there's bare table near every dog")

    moved = Label { ..label, at }
    taken.extend(moved.cells())
    placed.push(moved)
  }

  placed
}

fn awkwardness(at: Point, own_dog: Point, all: [Label]) -> F64 {
  distance = dog_distance(at, own_dog)
  var confusion = 0.0
  for other in all.filter(label => label.at != own_dog) {
    confusion = max(confusion, distance + 9.0 - dog_distance(at, other.at))
  }

  distance + 3.0 * confusion
}

// A lying dog is about twice as long as it's tall.
fn dog_distance(at: Point, dog: Point) -> F64 { xy(0.55 * (at.x - dog.x), at.y - dog.y).length() }
