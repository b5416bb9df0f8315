// Arranges a day on the sheet.
import ./engraving { Solid }
import ./geometry { xy }
import ./lettering
import ./pack { Dog }
import ./plot { Sheet }
import ./study
import ./votes { Day }
import ./whorls

pub const title = "Carried by a Sneeze"

const margin = 24.0
const key_radius = 11.0
const key_spacing = 29.0
const study_width = 195.0

pub fn draw(day: Day, seed: Int) -> Sheet {
  var sheet = Sheet(2.0 * margin + study_width * F64(day.rallies.size))
  var solids = List<Solid>()
  for i, rally in day.rallies {
    middle = xy(margin + study_width * (F64(i) + 0.5), margin + 8.0)
    lettering.write_centered(edit sheet, :black, day.heading(rally), middle, 3.2)
    lettering.write_centered(edit sheet, :sanguine, rally.outcome(), middle + xy(0, 6.5), 2.4)

    center = engraving.on_table(middle + xy(0, 100))
    var model = study.model(rally, day.pack.dogs)
    for edit solid in model.solids { solid.mesh.shift(center) }
    solids.append(model.solids)
  }

  engraving.draw(edit sheet, solids)
  baseline = xy(margin, sheet.height() - margin)
  lettering.write(edit sheet, :black, title, baseline - xy(0, 9), 7.0)
  lettering.write(edit sheet, :sanguine, "The votes of a wild dog pack, day {seed}", baseline, 2.6)
  draw_key(edit sheet, day.pack.dogs)
  sheet
}

// Shows each dog's whorl unsquashed, above its name.
fn draw_key(edit sheet: Sheet, dogs: [Dog]) {
  for i, dog in dogs {
    x = sheet.width - margin - key_radius - key_spacing * F64(dogs.size - 1 - i)
    name_at = xy(x, sheet.height() - margin - 1.2)
    center = name_at - xy(0, key_radius + 5.0)
    for ridge in whorls.flat_print(dog.whorl) {
      sheet.draw(:sanguine, ridge.map(point => center + point * key_radius))
    }

    lettering.write_centered(edit sheet, :black, dog.name, name_at, 2.4)
    if dog.rank == :leader {
      lettering.write_centered(edit sheet, :sanguine, "leader", name_at + xy(0, 4.5), 1.8)
    }
  }
}
