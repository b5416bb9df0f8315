// Judges whose each label is, as a reader would, from the strokes and the dogs' clay.
import ./engraving { eye }
import ./figure { Figurine }
import ./geometry { Point, distance_to_segment, xy }
import ./hunt { Hunt }
import ./pack { Dog }
import ./plot { Page, Stroke }
import ./reading { Writing, find_words }
import ./ruler
import ./study { Study }
import ./votes { Rally }

// What a dog's label has to say, and where all of its clay is on the page.
pub data Bearer { name: Text, sneezes: Text, clay: List<Point> }

fn clay_of(dog: Figurine, center: Point) -> List<Point> {
  (dog.body.mesh.spots + dog.face.mesh.spots).map(spot => center + eye.flatten(spot.at))
}

// The dogs of one study, which is centered here on the page.
pub fn lying(rally: Rally, dogs: [Dog], model: Study, center: Point) -> List<Bearer> {
  List.filled_by(dogs.size, dog => {
    turns = List.filled_by(rally.sneezers.size, n => n).filter(n => rally.sneezers[n] == dog)
    sneezes = turns.map(n => "{n + 1}").join(",")
    Bearer { name: dogs[dog].name, sneezes, clay: clay_of(model.figurines[dog], center) }
  })
}

pub fn running(dogs: [Dog], chase: Hunt) -> List<Bearer> {
  chase.runners.map(runner => {
    clay = clay_of(runner.figurine, Point.zero())
    Bearer { name: dogs[runner.sneezer].name, sneezes: "", clay }
  })
}

// For each dog, where its name is written in the label that's plainly its own, or none unless
// there's exactly one such. It's either twice as far from every other dog, or joined to its own by
// a line.
pub fn own_names(page: Page, dogs: [Bearer]) -> List<Writing?> {
  found = dogs.map(dog => labels_for(dog, page))
  all_words = found.flat_map(labels => labels.flat_map(label => label))
  List.filled_by(dogs.size, i => {
    (own, others) = (dogs[i].clay, (dogs[..i] + dogs[i + 1..]).flat_map(other => other.clay))
    plain = found[i].filter(label => {
      2.0 * gap(label, own, page) <= gap(label, others, page) or page.strokes.any(line => {
        joins(line, label, own, page.scale) and crosses_nothing(line, others, all_words)
      })
    })

    if plain.size == 1 { some(plain[0][0]) } else { none }
  })
}

// Lists the dogs that have no label of their own.
pub fn unnamed(page: Page, dogs: [Bearer]) -> List<Text> {
  var wrong = List<Text>()
  for i, name in own_names(page, dogs) {
    if name is none { wrong.push("{dogs[i].name} {dogs[i].sneezes}") }
  }

  wrong
}

// Each place where the dog's name is written, with its numbers just below if it has any.
fn labels_for(dog: Bearer, page: Page) -> List<List<Writing>> {
  names = find_words(page.strokes, dog.name).filter(name => name.middle().y < 400.0)
  if dog.sneezes.is_empty() { return names.map(name => [name]) }
  numbers = find_words(page.strokes, dog.sneezes)
  names.filter_map(name => {
    below = try numbers.first_where(words => {
      (words.middle().x - name.middle().x).abs() < 0.1 and 0.0 < words.low.y - name.high.y < 3.0
    })

    [name, below]
  })
}

fn to_box(words: Writing, at: Point) -> F64 { (at.max(words.low).min(words.high) - at).length() }

// From the label's nearest stroke to the nearest of these points.
fn gap(label: [Writing], clay: [Point], page: Page) -> F64 {
  var least = F64.infinity()
  for words in label {
    for at in clay {
      // The tail of a comma or a Q hangs below the box.
      if to_box(words, at) - 1.0 > least { continue }
      for stroke in page.strokes[words.first_stroke..words.last_stroke + 1] {
        for i in 1..stroke.points.size {
          least = min(least, distance_to_segment(at, stroke.points[i - 1], stroke.points[i]))
        }
      }
    }
  }

  least
}

// Whether a stroke is a straight black line of 1.5 to 15 mm, from beside the label to the dog.
fn joins(line: Stroke, label: [Writing], dog: [Point], scale: F64) -> Bool {
  [start, end] = line.points else return false
  millimeter = ruler.millimeter(scale)
  line.pen == :black
    and 1.5 < (end - start).length() / millimeter < 15.0
    and label.any(words => to_box(words, start) < 1.5 * millimeter)
    and dog.any(at => (at - end).length() < 0.5)
    and dog.all(at => (at - start).length() > millimeter)
}

fn crosses_nothing(line: Stroke, other_dogs: [Point], all_words: [Writing]) -> Bool {
  other_dogs.all(at => distance_to_segment(at, line.points[0], line.points[1]) > 0.5)
    and geometry.resampled(line.points, 0.1)
      .all(at => all_words.all(words => to_box(words, at) > 0.5))
}
