// Arranges a day on the sheet.
import ./geometry { xy }
import ./lettering
import ./plot { Sheet }
import ./votes { Day }

pub const title = "Carried by a Sneeze"

const margin = 24.0
const study_width = 180.0

pub fn draw(day: Day, seed: Int) -> Sheet {
  var sheet = Sheet(2.0 * margin + study_width * F64(day.rallies.size))
  for i, rally in day.rallies {
    middle = xy(margin + study_width * (F64(i) + 0.5), margin + 8.0)
    lettering.write_centered(edit sheet, :black, day.heading(rally), middle, 3.2)
    lettering.write_centered(edit sheet, :sanguine, rally.outcome(), middle + xy(0, 6.5), 2.4)
  }

  baseline = xy(margin, sheet.height() - margin)
  lettering.write(edit sheet, :black, title, baseline - xy(0, 9), 7.0)
  lettering.write(edit sheet, :sanguine, "The votes of a wild dog pack, day {seed}", baseline, 2.6)
  sheet
}
