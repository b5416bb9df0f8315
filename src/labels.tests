import ./mesh { Mesh }

test "labels keep off the clay and each other, and stay near their dogs" {
  slab = geometry.disc(30, 160).map(at => engraving.at_height(xy(50, 50) + at * 12.0, 0))
  scene = Scene { solids: [engraving.Solid { mesh: Mesh.wrapped(slab, 160), hatchings: [] }] }
  wanted = Label { name: "Marula", sneezes: "1,10", at: xy(50, 50) }
  [first, second] = place([wanted, wanted], scene) else panic("two labels")
  for label in [first, second] {
    nearest = wanted.at.max(label.at - label.extent()).min(label.at + label.extent())
    expect 11.5 < (nearest - wanted.at).length() < 20.0
  }

  apart = (first.at - second.at).abs() - first.extent() * 2.0
  expect apart.x > 0.0 or apart.y > 0.0
}
