import ./clay
import ./engraving { Solid }
import ./mesh { Mesh }
import ./naming { Bearer }
import ./pack { Dog, Leaders }
import ./reading { Ink, find_words }
import ./ruler { millimeter }
import ./samples { Minute, Percent }
import ./study
import ./votes { Rally }

test "labels keep off the clay and each other, and stay near their dogs" {
  disc = geometry.disc(30, 160).map(at => engraving.at_height(xy(50, 50) + at * 12.0, 0))
  scene = Scene { solids: [Solid { mesh: Mesh.wrapped(disc, 160), hatchings: [] }] }
  rim = disc.last_items(160).map(at => eye.flatten(at))
  wanted = Subject { name: "Marula", sneezes: "1,10", middle: xy(50, 50), outline: rim }
  scale = each(1.0, 0.5)
  [first, second] = place([wanted, wanted], scene, Page(200.0, scale)) else panic("two labels")
  for label in [first, second] {
    Area { middle, extent } = label.area
    nearest = wanted.middle.max(middle - extent).min(middle + extent)
    expect 11.5 < (nearest - wanted.middle).length() < 20.0
  }

  apart = (first.area.middle - second.area.middle).abs() - first.area.extent * 2.0
  expect apart.x > 0.0 or apart.y > 0.0
}

// A dog that takes up no room.
fn speck(name: Str, sneezes: Str, at: Point) -> Subject {
  Subject { name, sneezes, middle: at, outline: [at] }
}

test "a label keeps off a caption, and the tail of a Q keeps off the numbers" {
  var page = Page(200.0, each(0.5, 0.75, 1.0, 1.5))
  lettering.write_centered(edit page, :sanguine, "2 of 5 sneezes", xy(80, 50), 2.6)
  wanted = speck("Quill", "1,4,10", xy(80, 51))
  place([wanted], Scene {}, page)[0].write(edit page)
  for words in ["2 of 5 sneezes", "Quill", "1,4,10"] {
    [found] = find_words(page.strokes, words) else panic("written once")
    expect Ink(page).leaves_clear(found.inked(page.scale))
  }
}

test "a label stays out of the paper's border, though it's bare there" {
  wanted = speck("Marula", "", xy(each(14.0, 186.0), 50))
  placed = place([wanted], Scene {}, Page(200.0))[0].area
  expect (placed.middle.x - 100.0).abs() + placed.extent.x <= 100.0 - 10.0 * millimeter(1.0)
}

// A dog that's a slab of clay, with these corners on the page.
fn slab(name: Str, low: Point, high: Point) -> (Subject, Solid) {
  (columns, rows) = cell_at((high - low) * 4.0)
  points = List.filled_by((columns + 1) * (rows + 1), i => {
    low + xy(F64(i % (columns + 1)), F64(i / (columns + 1))) / 4.0
  })

  outline = points.filter(at => at.x == low.x or at.x == high.x or at.y == low.y or at.y == high.y)
  clay = Mesh.shaded(points.map(at => engraving.at_height(at, 0)), [])
  (
    Subject { name, sneezes: "", middle: low.mix(high, 0.5), outline },
    Solid { mesh: clay, hatchings: [] },
  )
}

// Marula lies between two others, and only its left end can be reached. It's sunk between them by
// `depth`, or sticks out if that's negative.
test "a label has a pointer only if there's no room beside its dog" {
  (depth, has_pointer) = each((-6.0, false), (0.0, true), (4.0, true))
  slabs = [
    slab("Ash", xy(80, 40), xy(170, 58)),
    slab("Fig", xy(80, 66), xy(170, 84)),
    slab("Marula", xy(80.0 + depth, 60), xy(110, 64)),
  ]

  var page = Page(200.0, each(0.5, 1.0, 1.5))
  dogs = slabs.map(((dog, _)) => dog)
  for label in place(dogs, Scene { solids: slabs.map(((_, solid)) => solid) }, page) {
    expect (label.pointer is not none) == (has_pointer and label.name == "Marula")
    label.write(edit page)
  }

  bearers = dogs.map(dog => Bearer { name: dog.name, sneezes: "", clay: dog.outline })
  expect naming.unnamed(page, bearers) == []
}

type Letters = Int where 2 <= it <= 8

// Labels these rallies, which are as far apart as on a page, and expects every label to be plain.
fn labeled(rallies: [Rally], dogs: [Dog], scale: F64) -> List<Label> {
  var scene = Scene {}, wanted = List<Subject>(), bearers = List<Bearer>(), right = 24.0
  for rally in rallies {
    reach = clay.ring_radius(rally.needed()) + 61.8
    (model, center) = (study.model(rally, dogs, scale), xy(right + reach, 122))
    right += 2.0 * reach
    scene.add(model.scene(center))
    wanted.append(model.subjects.map(dog => dog.shifted(center)))
    bearers.append(naming.lying(rally, dogs, model, center))
  }

  var page = Page(right + 24.0, scale)
  all = place(wanted, scene, page)
  for label in all { label.write(edit page) }
  expect naming.unnamed(page, bearers) == []
  all
}

// Two small rings with eight dogs each are as crowded as a page gets.
test "at any scale and with any names, every label is plainly its own dog's" (
  votes_at: [(Minute, [Size; 3]); 2],
  letters: [Letters; 2],
  percent: Percent,
) {
  set_time_limit(300s)
  rallies = votes_at.map(((minute, sneezers)) => {
    var rally = Rally(minute, 0, :leader)
    for dog in sneezers { rally.sneeze(dog % 8) }
    rally
  })

  leaders = Leaders.read("{"Snowball"[..letters[0]]},{"McTavish"[..letters[1]]}")
  _ = labeled(rallies, votes.invent_day(6).with_leaders(leaders).pack.dogs, F64(percent) / 100.0)
}

// On day 87, there's just one space beside the second leader that its name fits in, at the small
// ring, and a label that comes earlier would take it.
test "a label that has only one space gets it, and needs no pointer" {
  set_time_limit(120s)
  day = votes.invent_day(87).with_leaders(Leaders.read("Snowball,McTavish"))
  expect labeled(day.rallies[..2], day.pack.dogs, 0.5).all(label => label.pointer is none)
}
