// The setups that several files of tests share.
import random
import ./clay
import ./engraving { Scene }
import ./geometry { Point, xy }
import ./hunt { Hunt }
import ./plot { Page }
import ./study
import ./trails { Field, Trail }
import ./votes { Day, Rally }

// The first rally of a day is from 05:30, and the last is by 19:00.
pub type Minute = Int where 330 <= it <= 1140
pub type Percent = Int where 50 <= it <= 150

// The ground that a page's trails run across.
pub const page_field = Field { left: 24.0, top: 222.0, bottom: 388.0 }

pub fn drawn(scene: Scene, scale: F64 = 1.0) -> Page {
  var page = Page(640.0, scale)
  engraving.draw(edit page, scene)
  page
}

// A day's last rally, where its ring is on the page, and the trails that leave it.
pub data Chase { day: Day, rally: Rally, center: Point, trails: List<Trail> }

// Each of the seed's streams sends the trails on other courses.
pub fn Chase.new(seed: Int, center: Point = xy(500, 122), stream: Int = 0) -> Chase {
  day = votes.invent_day(seed)
  rally = day.rallies[day.rallies.size - 1]
  pressing = clay.press_rally(rally, study.seats(day.pack.dogs.size, rally))
  var rng = random.stream(seed, stream)
  Chase { day, rally, center, trails: trails.unwind(pressing, center, page_field, edit rng) }
}

// With the courses that the seed's own page has, if its ring is centered here.
pub fn Chase.as_on_page(seed: Int, center: Point) -> Chase { Chase(seed, center, stream: 1) }

pub fn Chase.hunt(self, scale: F64 = 1.0) -> Hunt { hunt.model(@trails, @day.pack.dogs, scale) }

pub fn Chase.study_scene(self) -> Scene { study.model(@rally, @day.pack.dogs).scene(@center) }

// The hunt and the study's clay with no hatching, so that only outlines are black, and only trails
// and paw prints are red.
pub fn Chase.unhatched(self, scale: F64 = 1.0) -> Scene {
  var scene = @hunt(scale).scene()
  scene.solids.extend(@study_scene().solids)
  for edit solid in scene.solids { solid.hatchings = [] }
  scene
}

// A trail's threads have all started after this many units, and it may fray over this many at its
// end.
const starting_length = 4.5
const fraying_length = 182.0

// The stretch of a trail's path that has to be drawn whole.
pub fn unfrayed(trail: Trail) -> List<Point> {
  ends = [starting_length, fraying_length].map(length => (length / trails.step).to_int_clamped())
  copy trail.path[ends[0]..trail.path.size - ends[1]]
}
