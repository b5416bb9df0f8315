// Arranges a day on the page.
import random
import ./clay
import ./engraving { Scene }
import ./geometry { Point, xy }
import ./hunt
import ./labels { Subject }
import ./lettering
import ./pack { Dog }
import ./paper { Side }
import ./plot { Page }
import ./study
import ./trails { Field }
import ./units { millimeters_per_unit, page_height }
import ./votes { Day, Rally }
import ./whorls

pub const title = "Carried by a Sneeze"

const margin = 24.0
const key_radius = 11.0
const key_height = 42.0
const key_spacing = 29.0

// How far the dogs reach beyond their ring's floor, to either side.
const dog_reach = 61.8

// How far down the page the rings' centers are, and where the hunt's ground begins.
const row_middle = 122.0
const field_top = 222.0

// How far a rally's study reaches to either side of its center.
fn reach(rally: Rally) -> F64 { clay.ring_radius(rally.needed()) + dog_reach }

fn width_for(rallies: [Rally]) -> F64 { 2.0 * (margin + rallies.sum(rally => reach(rally))) }

// The page's width at full size, which is known without modeling anything.
pub fn millimeters_wide(day: Day) -> Side {
  width = (width_for(day.rallies) * millimeters_per_unit).round()
  Side.of(width.to_int_clamped()) else panic("a page is 594 or 760 mm wide")
}

pub fn draw(day: Day, seed: Int, scale: F64 = 1.0) -> Page {
  studies = day.rallies.map(rally => study.model(rally, day.pack.dogs, scale))
  var centers = List<Point>(), right = margin
  for rally in day.rallies {
    centers.push(xy(right + reach(rally), row_middle))
    right += 2.0 * reach(rally)
  }

  var page = Page(width_for(day.rallies), scale), scene = Scene {}, rng = random.stream(seed, 1)
  var subjects = List<Subject>()
  field = Field { left: margin, top: field_top, bottom: page_height - margin - key_height }
  for i, model in studies {
    write_caption(edit page, day, day.rallies[i], centers[i].x)
    scene.add(model.scene(centers[i]))
    subjects.append(model.subjects.map(dog => dog.shifted(centers[i])))
    if model.pressing.ring.is_split {
      paths = trails.unwind(model.pressing, centers[i], field, edit rng)
      chase = hunt.model(paths, day.pack.dogs, scale)
      subjects.extend(chase.subjects)
      scene.add(chase.scene())
    }
  }

  write_title(edit page, seed)
  draw_key(edit page, day.pack.dogs)

  placed = labels.place(subjects, scene, page)
  engraving.draw(edit page, scene, placed.map(label => label.area))
  for label in placed { label.write(edit page) }
  page
}

fn write_caption(edit page: Page, day: Day, rally: Rally, x: F64) {
  lettering.write_centered(edit page, :black, day.heading(rally), xy(x, margin + 2.0), 3.4)
  lettering.write_centered(edit page, :sanguine, rally.outcome(), xy(x, margin + 9.0), 2.6)
}

fn write_title(edit page: Page, seed: Int) {
  baseline = xy(margin, page_height - margin)

  // Going over the title a few times makes it bold.
  for offset in [xy(0, 0), xy(0.22, 0), xy(0, 0.22), xy(0.22, 0.22)] {
    lettering.write(edit page, :black, title, baseline - xy(0, 15) + offset / page.scale, 8.0)
  }

  subtitle = "The votes of a wild dog pack, day {seed}"
  lettering.write(edit page, :sanguine, subtitle, baseline - xy(0, 6.5), 3.0)
  legend = "One lump for each sneeze, marked with its whorl - red numbers give the order"
  lettering.write(edit page, :black, legend, baseline, 2.2)
}

// Shows each dog's whorl unsquashed, above its name.
fn draw_key(edit page: Page, dogs: [Dog]) {
  name_height = lettering.legible(2.4, page.scale)
  rank_height = lettering.legible(1.8, page.scale)
  line_step = 2.4 + (name_height + rank_height) / 2.0
  for i, dog in dogs {
    x = page.width - margin - key_radius - key_spacing * F64(dogs.size - 1 - i)
    name_at = xy(x, page_height - margin - 1.2)
    center = name_at - xy(0, key_radius + 5.0)
    for ridge in whorls.flat_print(dog.whorl, page.scale) {
      page.draw(:sanguine, ridge.map(point => center + point * key_radius))
    }

    lettering.write_centered(edit page, :black, dog.name, name_at, name_height)
    if dog.rank == :leader {
      lettering.write_centered(
        edit page,
        :sanguine,
        "leader",
        name_at + xy(0, line_step),
        rank_height,
      )
    }
  }
}
