import ./clay { Pressing }
import ./engraving { Solid, eye }
import ./hunt { Hunt }
import ./naming { Bearer }
import ./pack { Leaders }
import ./pillow
import ./reading { Ink, Writing, find_words }
import ./ring { Ring }
import ./ruler { millimeter }
import ./samples { Chase }
import ./sight { Sight }

// A day, and the page that was drawn for it.
data Drawing { day: Day, page: Page, ink: Ink }

const key_top = 400.0

// Day 6 has four rallies and eight dogs, and ends in a wide ring. Day 1461 has three rallies, and
// ends in a small one, where trails cover more of a whorl than on most days. Drawing is slow, so
// one test looks at all of a page. The longest names are tried where lettering is most crowded.
test "a finished page shows the day that was invented" {
  set_time_limit(300s)
  (seed, scale, leaders) = each(
    (6, 1.0, none),
    (1461, 1.0, none),
    (6, 0.5, none),
    (1461, 1.5, none),
    (6, 0.5, Leaders.read("snowball,McTavish")),
  )

  invented = votes.invent_day(seed)
  day = invented.with_leaders(leaders)
  page = draw(day, seed, scale)
  drawing = Drawing { day, page, ink: Ink(page) }
  drawing.expect_title(seed)
  drawing.expect_key()

  var left = 0.0, lying = List<Bearer>(), middles = List<Point>(), running = List<Bearer>()
  for rally in day.rallies {
    // A study is looked for under its own caption, wherever that was found. It has to have the clay
    // that it would have had with the seed's own names.
    center = xy(drawing.expect_caption(rally), row_middle)
    model = study.model(rally, invented.pack.dogs, scale)
    drawing.expect_coil(model.pressing.ring, center, rally.is_carried)
    drawing.expect_whorls(rally, model.pressing, center)
    for dog in model.figurines { drawing.expect_dog(dog.body, center) }
    lying.append(naming.lying(rally, day.pack.dogs, model, center))
    middles.append(model.subjects.map(dog => center + dog.middle))
    if rally.is_carried {
      running = naming.running(day.pack.dogs, drawing.expect_hunt(Chase.as_on_page(seed, center)))
    }

    // The studies go from left to right, and don't run into each other.
    across = model.scene(center).solids.flat_map(solid => solid.mesh.spots.map(spot => spot.at.x))
    expect across.all(x => x > left)
    left = across.max() else panic("a study has clay")
  }

  names = drawing.expect_labels(lying + running)
  expect_snug(names, middles, running)
}

test "a page is 594 mm wide for three rallies, and 760 for four" (seed: Int) {
  day = votes.invent_day(seed)
  expect millimeters_wide(day) == if day.rallies.size == 3 { 594 } else { 760 }
}

// All of these are packs of eight, whose second leader lies hemmed in at a small ring.
test "on crowded pages, every label is plainly its own dog's" {
  set_time_limit(300s)
  (seed, leaders, scale) = each(
    (10645, "", 0.5),
    (10003, "", 0.52),
    (73, "Ash,Cinder", 0.5),
    (73, "Ash,Cinder", 0.52),
    (232, "Charlie,Cooper", 0.52),
    (46, "Snowball,McTavish", 1.0),
    (87, "Snowball,McTavish", 0.5),
  )

  day = votes.invent_day(seed).with_leaders(Leaders.read(leaders))
  page = draw(day, seed, scale)
  drawing = Drawing { day, page, ink: Ink(page) }
  var dogs = List<Bearer>()
  for rally in day.rallies {
    center = xy(drawing.expect_caption(rally), row_middle)
    model = study.model(rally, day.pack.dogs, scale)
    dogs.append(naming.lying(rally, day.pack.dogs, model, center))
    if rally.is_carried {
      chase = Chase.as_on_page(seed, center).hunt(scale)
      dogs.append(naming.running(day.pack.dogs, chase))
    }
  }

  expect naming.unnamed(page, dogs) == []
}

// On day 123, a trail makes a loop that's tighter than its band is wide.
test "the eye of a tight loop has no knot in it" {
  set_time_limit(120s)
  crossings = Ink(draw(votes.invent_day(123), 123)).crossings(:sanguine)
  expect crossings.filter(at => field_top < at.y < 400.0) == []
}

// Expects the words to be written once in part of the page, and legibly.
fn Drawing.expect_words(self, words: Str, is_in_part: fn(Point) -> Bool) -> Writing {
  found = find_words(@page.strokes, words).filter(writing => is_in_part(writing.middle()))
  expect (words, found.size) == (words, 1)
  @expect_legible(words, found[0])
  found[0]
}

// They're at least 1.5 mm tall, with nothing drawn over them or touching them.
fn Drawing.expect_legible(self, words: Str, writing: Writing) {
  expect (words, @ink.leaves_clear(writing.inked(@page.scale))) == (words, true)
  expect (writing.high.y - writing.low.y) / millimeter(@page.scale) >= 1.5
}

fn is_just_below(at: Point, above: Writing) -> Bool {
  (at.x - above.middle().x).abs() < 1.0 and 0.0 < at.y - above.high.y < 6.0
}

fn Drawing.expect_title(self, seed: Int) {
  expect not find_words(@page.strokes, "Carried by a Sneeze").is_empty()
  _ = @expect_words("The votes of a wild dog pack, day {seed}", _ => true)
  _ = @expect_words(
    "One lump for each sneeze, marked with its whorl - red numbers give the order",
    _ => true,
  )
}

// Each dog's name has its own whorl above it, and says below it whether the dog leads.
fn Drawing.expect_key(self) {
  titles = find_words(@page.strokes, "leader")
  for dog in @day.pack.dogs {
    name = @expect_words(dog.name, at => at.y > key_top)
    expect titles.any(below => is_just_below(below.middle(), name)) == (dog.rank == :leader)
    if dog.rank == :leader { _ = @expect_words("leader", at => is_just_below(at, name)) }

    center = name.middle() - xy(0, 16)
    ridges = whorls.flat_print(dog.whorl, @page.scale)
      .flat_map(ridge => ridge.map(at => center + at * key_radius))
    expect @ink.share(:sanguine, ridges) == 1.0
  }
}

// Returns how far across the page the caption is.
fn Drawing.expect_caption(self, rally: Rally) -> F64 {
  heading = @expect_words(@day.heading(rally), _ => true)
  _ = @expect_words(rally.outcome(), at => is_just_below(at, heading))
  heading.middle().x
}

// Where a solid's first hatching would be on the page, if nothing hid the side that faces the eye.
fn Drawing.hatched_points(self, solid: Solid, center: Point) -> List<Point> {
  solid.hatchings[0].lines(solid.mesh, @page.scale).flat_map(line => {
    line
      .filter(spot => spot.normal.dot(eye.toward) > 0.0)
      .map(spot => center + eye.flatten(spot.at))
  })
}

// The coil is there, and so is the stretch that closes it, unless the rally was carried.
fn Drawing.expect_coil(self, coil: Ring, center: Point, is_carried: Bool) {
  expect @ink.share(:slate, @hatched_points(coil.solid(), center)) > 0.8

  joint = @hatched_points(Ring.whole(coil.radius).solid(), center)
    .filter(at => at.y > center.y and (at.x - center.x).abs() < 12.0)
  share = @ink.share(:slate, joint)
  expect if is_carried { share < 0.1 } else { share > 0.8 }
}

// Each lump shows most of its sneezer's whorl, which a whorl of another kind couldn't pass for.
fn Drawing.expect_whorls(self, rally: Rally, pressing: Pressing, center: Point) {
  (dogs, outlines) = (@day.pack.dogs, pressing.lumps.map(lump => lump.outline))
  for i, sneezer in rally.sneezers {
    shares = [sneezer, (sneezer + 1) % dogs.size].map(dog => {
      lump = pillow.solid(outlines[i], dogs[dog].whorl, outlines[i + 1..], @page.scale)
      core = center + eye.flatten(lump.mesh.spots[0].at)
      @ink.share(:sanguine, @hatched_points(lump, center).filter(at => (at - core).length() < 7.0))
    })

    expect shares[0] > 0.5 and shares[1] < 0.2
  }
}

// Each of these dogs has a legible label of its own, with its numbers in red, and there are no
// other labels. Returns where each one's name is.
fn Drawing.expect_labels(self, dogs: [Bearer]) -> List<Point> {
  for dog in @day.pack.dogs {
    written = find_words(@page.strokes, dog.name).count(name => name.middle().y < key_top)
    expect (dog.name, written) == (dog.name, dogs.count(bearer => bearer.name == dog.name))
  }

  var places = List<Point>()
  for i, found in naming.own_names(@page, dogs) {
    name = found else panic("{dogs[i].name} has a label of its own")
    @expect_legible(dogs[i].name, name)
    if not dogs[i].sneezes.is_empty() {
      expect @expect_words(dogs[i].sneezes, at => is_just_below(at, name)).pen == :sanguine
    }

    places.push(name.middle())
  }

  places
}

// Of the places that would make a label its dog's own, it's given one that's close by. The lying
// dogs' names come first, and are measured from their middles.
fn expect_snug(names: [Point], middles: [Point], running: [Bearer]) {
  for own, name in names[..middles.size] {
    // A dog is about twice as long as it's tall.
    distances = middles.map(middle => xy((name.x - middle.x) / 2.0, name.y - middle.y).length())
    expect distances[own] < 30.0 and distances.min() == distances[own]
  }

  for own, name in names[middles.size..] {
    expect name.y > 195.0
    for i, dog in running {
      expect dog.clay.any(at => (at - name).length() < 12.0) == (i == own)
    }
  }
}

// Some of a dog is white, or behind its own ears or a neighbor.
fn Drawing.expect_dog(self, body: Solid, center: Point) {
  expect @ink.share(:ochre, @hatched_points(body, center)) > 0.6
}

// Every trail is drawn, and the field has a dog for each sneezer and no others.
fn Drawing.expect_hunt(self, sample: Chase) -> Hunt {
  (rally, paths) = (sample.rally, sample.trails)
  expect paths.map(trail => trail.sneezer).sorted() == rally.sneezers.sorted()

  chase = sample.hunt(@page.scale)
  bands = Sight(chase.scene().backings())
  marks = chase.ribbons.map(ribbon => ribbon.threads) + chase.runners.map(dog => dog.prints.threads)
  for i, threads in marks {
    points = threads.flat_map(thread => thread.map(at => eye.flatten(at)))
    uncovered = points.filter(at => bands.hits(at).all(hit => hit.surface <= i))
    expect @ink.share(:sanguine, uncovered) > 0.7
  }

  expect chase.runners.map(runner => runner.sneezer) == Set.of(rally.sneezers).keys().sorted()
  for runner in chase.runners { @expect_dog(runner.figurine.body, Point.zero()) }
  ends = paths.map(trail => trail.path[trail.path.size - 1])
  in_field = sight.ink_of(@page.strokes, :ochre).filter(at => at.y > field_top)
  expect in_field.all(at => ends.any(end => (at - end).length() < 50.0))
  chase
}

// Each of these places is on a lump of the last ring.
test "on large paper, the lumps and the key's prints have no bald patches" {
  set_time_limit(120s)
  (seed, scale, patch) = each((5, 1.36, xy(494, 151)), (6, 1.5, xy(712, 124)))
  day = votes.invent_day(seed)
  page = draw(day, seed, scale)
  drawing = Drawing { day, page, ink: Ink(page) }
  drawing.expect_ridges(geometry.disc(4, 12).map(at => patch + at * 1.5))

  // A print's core is left out, since some kinds have a moat there, or a plateau between eyes.
  rim = geometry.disc(20, 90).filter(at => at.length() > 0.6)
  for dog in day.pack.dogs {
    center = drawing.expect_words(dog.name, at => at.y > key_top).middle() - xy(0, 16)
    drawing.expect_ridges(rim.map(at => center + at * (key_radius - 0.5)))
  }
}

// Each place is within 1.2 mm of red ink.
fn Drawing.expect_ridges(self, places: [Point]) {
  reach = 1.2 * millimeter(@page.scale)
  expect places.filter(at => not @ink.is_near(:sanguine, at, reach)) == []
}

// Just below the ring, these days' eleven trails run side by side as they begin to spread.
test "on small paper, no trail breaks off on bare paper below the ring" {
  set_time_limit(120s)
  (seed, scale) = (each(6, 0), 0.52)
  day = votes.invent_day(seed)
  (page, rally) = (draw(day, seed, scale), day.rallies[day.rallies.size - 1])
  drawing = Drawing { day, page, ink: Ink(page) }
  center = xy(drawing.expect_caption(rally), row_middle)
  for trail in Chase.as_on_page(seed, center).trails {
    below = trail.path.filter(at => 170.0 < at.y < 220.0 and at.x > 500.0)
    expect below.size > 50
    expect below.filter(at => not drawing.ink.is_near(:sanguine, at, reading.passing(scale))) == []
  }
}
