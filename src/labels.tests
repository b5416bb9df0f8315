import ./mesh { Mesh }
import ./reading { Ink, find_words }

test "labels keep off the clay and each other, and stay near their dogs" {
  slab = geometry.disc(30, 160).map(at => engraving.at_height(xy(50, 50) + at * 12.0, 0))
  scene = Scene { solids: [engraving.Solid { mesh: Mesh.wrapped(slab, 160), hatchings: [] }] }
  wanted = Label { name: "Marula", sneezes: "1,10", at: xy(50, 50) }
  scale = each(1.0, 0.5)
  [first, second] = place([wanted, wanted], scene, Sheet(200.0, scale)) else panic("two labels")
  for label in [first, second] {
    nearest = wanted.at.max(label.at - label.extent(scale)).min(label.at + label.extent(scale))
    expect 11.5 < (nearest - wanted.at).length() < 20.0
  }

  apart = (first.at - second.at).abs() - first.extent(scale) * 2.0
  expect apart.x > 0.0 or apart.y > 0.0
}

test "a label keeps off a caption, and the tail of a Q keeps off the numbers" {
  var sheet = Sheet(200.0, each(0.5, 0.75, 1.0, 1.5))
  lettering.write_centered(edit sheet, :sanguine, "2 of 5 sneezes", xy(80, 50), 2.6)
  wanted = Label { name: "Quill", sneezes: "1,4,10", at: xy(80, 51) }
  place([wanted], Scene {}, sheet)[0].write(edit sheet)
  for words in ["2 of 5 sneezes", "Quill", "1,4,10"] {
    [found] = find_words(sheet, words) else panic("written once")
    expect Ink(sheet).leaves_clear(found.inked(sheet.scale))
  }
}

test "a label stays out of the paper's border, though it's bare there" {
  wanted = Label { name: "Marula", sneezes: "", at: xy(each(14.0, 186.0), 50) }
  placed = place([wanted], Scene {}, Sheet(200.0))[0]
  expect (placed.at.x - 100.0).abs() + placed.extent(1.0).x <= 100.0 - 10.0 * 454.0 / 420.0
}
