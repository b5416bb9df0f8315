import ./reading { Ink, Writing, find_words }

// A day, and the sheet that was drawn for it.
data Drawing { day: Day, sheet: Sheet, ink: Ink }

// Day 6 has four rallies and eight dogs, and ends in a wide ring. Day 1461 has three rallies, and
// ends in a small one. Drawing is slow, so one test looks at all of a page.
test "a finished page shows the day that was invented" {
  set_time_limit(300s)
  seed = each(6, 1461)
  day = votes.invent_day(seed)
  sheet = draw(day, seed)
  drawing = Drawing { day, sheet, ink: Ink(sheet) }
  drawing.expect_title(seed)
  drawing.expect_key()

  var left = 0.0
  for rally in day.rallies {
    x = drawing.expect_caption(rally)
    expect x > left
    left = x
  }
}

// Expects the words to be written once in part of the sheet, with nothing drawn over them.
fn Drawing.expect_words(self, words: Str, is_in_part: fn(Point) -> Bool) -> Writing {
  found = find_words(@sheet, words).filter(writing => is_in_part(writing.middle()))
  expect (words, found.size) == (words, 1)
  expect (words, @ink.leaves_clear(found[0])) == (words, true)
  found[0]
}

fn is_just_below(at: Point, above: Writing) -> Bool {
  (at.x - above.middle().x).abs() < 1.0 and 0.0 < at.y - above.high.y < 6.0
}

fn Drawing.expect_title(self, seed: Int) {
  expect not find_words(@sheet, "Carried by a Sneeze").is_empty()
  _ = @expect_words("The votes of a wild dog pack, day {seed}", _ => true)
}

// Each dog's name has its own whorl above it, and says below it whether the dog leads.
fn Drawing.expect_key(self) {
  titles = find_words(@sheet, "leader")
  for dog in @day.pack.dogs {
    name = @expect_words(dog.name, at => at.y > field_top)
    expect titles.any(below => is_just_below(below.middle(), name)) == (dog.rank == :leader)

    center = name.middle() - xy(0, 16)
    ridges =
      whorls.flat_print(dog.whorl).flat_map(ridge => ridge.map(at => center + at * key_radius))
    expect @ink.share(:sanguine, ridges) == 1.0
  }
}

// Returns how far across the sheet the caption is.
fn Drawing.expect_caption(self, rally: Rally) -> F64 {
  heading = @expect_words(@day.heading(rally), _ => true)
  _ = @expect_words(rally.outcome(), at => is_just_below(at, heading))
  heading.middle().x
}
