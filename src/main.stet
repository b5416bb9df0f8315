import cli
import io
import system
import ./pack { Leaders }
import ./page
import ./paper { Layout, Paper, Sheets }
import ./plot
import ./sheets
import ./votes

// Invents a wild dog pack's day, and draws its sneezed votes as clay studies for a pen plotter.
data Options {
  seed: Int?,  // which day to draw; a new one if it's left out
  leaders: Leaders?,  // NAME or NAME,NAME for the pack's leaders, each of 2 to 8 letters
  out: cli.File?,  // where to save the SVG; it's printed if this is left out
  paper: Paper?,  // A4, A3, A2, A1, letter or WIDTHxHEIGHT in mm; full size if it's left out
  sheets: Sheets?,  // COLUMNSxROWS to spread it over; several are saved as NAME-r1c1.svg and so on
  plan: Bool,  // print the day and its scale, and draw nothing
} where sheets is none or paper is not none, "--sheets needs --paper"

Options is cli.Cli { seed as "-s --seed", out as "-o --out" }

fn Options.layout(self, page_width: paper.Side) -> Layout {
  size = @paper else return Layout.full_size(page_width)
  Layout.fitted(page_width, size, @sheets else Sheets {})
}

// The limits can't say which files may be written, so these claims do.
claim never uses files except [io.save_or_print]

claim before io.save_or_print(path, _) {
  last cli.read<Options> returned given
    and (path is none or (path is some(file) and is_asked_for(file, given)))
}

// Whether this is the file that --out names or, if there are several sheets, one of those. It
// spells out their names again, so that a slip in the code that saves them can't change it too.
spec fn is_asked_for(file: Path, given: Options) -> Bool {
  out = given.out else return false
  Sheets { columns, rows } = (given.sheets else Sheets {})
  if columns == 1 and rows == 1 { return identical(file, out.path()) }

  stem = out.setting().path_text().trim_suffix(".svg")
  any row in 1..=rows {
    any column in 1..=columns {
      identical(file, system.any_path("{stem}-r{row}c{column}.svg"))
    }
  }
}

fn main() -> u8 {
  // The day that's drawn is the seed's, with the names that were given, and the file's description
  // is that same day's story.
  claim before page.draw(drawn_day, drawn_seed, _) {
    last cli.read<Options> returned given
      and last votes.invent_day(drawn_seed) returned invented
      and last votes.Day.with_leaders(invented, given.leaders) returned named
      and identical(named, drawn_day)
  }

  // What's laid on the paper is that drawing, and it was drawn for the scale that it's given there.
  claim before sheets.lay_out(laid_page, layout) {
    last page.draw(_, _, scale) returned drawn
      and identical(drawn, laid_page)
      and identical(scale, layout.scale())
  }

  claim before plot.Sheet.svg(sheet, _, description) {
    last page.draw(drawn_day, _, _) returned _
      and description == drawn_day.story()
      and last sheets.lay_out returned laid
      and any i in 0..laid.size { identical(laid[i], sheet) }
  }

  // A plan draws and saves nothing, and a refusal writes nothing.
  claim before page.draw(_, _, _) { last cli.read<Options> returned given and not given.plan }
  claim before write(path, _) { path is none or page.draw returned _ }
  claim if result == 2 { write never called }
  claim never uses files except [write]

  options = cli.read<Options>("sneeze") catch e { return cli.report(e) }
  if repeats_leaders() {
    return cli.report(
      cli.invalid("sneeze", "--leaders can only be given once, as NAME or NAME,NAME")
    )
  }

  seed = options.seed else Random.below(1_000_000)
  day = votes.invent_day(seed).with_leaders(options.leaders)
  layout = options.layout(page.millimeters_wide(day)) catch e {
    problem: LogLine = "--paper is too small: day {seed} would only fit at {e.percent}%"
    return cli.report(cli.invalid("sneeze", problem))
  }

  if options.plan {
    return write(none, "Day {seed}\n{day.story()}\n{layout.summary()}\n")
  }

  is_spread = layout.sheets != Sheets {}
  if is_spread and options.out is none {
    return cli.report(cli.invalid("sneeze", "several sheets need --out"))
  }

  for sheet in sheets.lay_out(page.draw(day, seed, layout.scale()), layout) {
    svg = sheet.svg("{page.title}, day {seed}", day.story())
    path = options.out.map(out => if is_spread { sheet_path(out, sheet) } else { out.path() })
    if write(path, svg) != 0 { return 1 }
  }

  0
}

// A repeated option takes its last value, which here would drop a name. Reading it as a List would
// make --help say that it can be repeated. No option's value or operand can look like this.
fn repeats_leaders() -> Bool { Env.args().count(word => word.cut('=').0 == "--leaders") > 1 }

// Prints the text if there's no path, and returns the exit code.
fn write(path: Path?, text: Str) -> u8 {
  io.save_or_print(path, add => add(text)) catch e { return io.report(1, "sneeze: {e}") }
  0
}

// A Path can't be made from part of a name without opting out. Only the operator chooses this one.
fn sheet_path(out: cli.File, sheet: plot.Sheet) -> Path {
  system.any_path(sheet.file_name(out.setting().path_text()))
}
