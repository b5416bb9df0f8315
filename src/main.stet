import cli
import io
import system
import ./pack { Leaders }
import ./page
import ./paper { Layout, Paper, Sheets }
import ./plot
import ./sheets
import ./votes { Day }

// Invents a wild dog pack's day, and draws its sneezed votes as clay studies for a pen plotter.
data Options {
  seed: Int?,  // which day to draw; a new one if it's left out
  leaders: Leaders?,  // NAME or NAME,NAME for the pack's leaders, each of 2 to 8 letters
  out: cli.File?,  // where to save the SVG; it's printed if this is left out
  paper: Paper?,  // A4, A3, A2, A1, letter or WIDTHxHEIGHT in mm; full size if it's left out
  sheets: Sheets?,  // COLUMNSxROWS to spread it over; several are saved as NAME-r1c1.svg and so on
  plan: Bool,  // print the day and its scale, and draw nothing
} where sheets is none or paper is not none, "--sheets needs --paper"

Options is cli.Cli { seed as "-s --seed", out as "-o --out" }

// The limits can't say which files may be written, so these two claims do. The first leaves the
// whole program one call to reach a file by, and the second says which paths that call may be
// given.
claim never uses files except [io.save_or_print]

claim before io.save_or_print(path, _) {
  last cli.read<Options> returned given
    and (path is none or (path is some(file) and is_asked_for(file, given)))
}

// Whether this is the file that --out names or, if there are several sheets, one of those. It
// spells out their names again, so that a slip in the code that saves them can't change it too.
spec fn is_asked_for(file: Path, given: Options) -> Bool {
  out = given.out else return false
  Sheets { columns, rows } = (given.sheets else Sheets {})
  if columns == 1 and rows == 1 { return identical(file, out.path()) }

  stem = out.setting().path_text().trim_suffix(".svg")
  any row in 1..=rows {
    any column in 1..=columns {
      identical(file, system.any_path("{stem}-r{row}c{column}.svg"))
    }
  }
}

fn main() -> u8 {
  // The day that's drawn is the seed's, with the names that were given, and the file's description
  // is that same day's story.
  claim before page.draw(drawn_day, drawn_seed, _) {
    last cli.read<Options> returned given
      and last votes.invent_day(drawn_seed) returned invented
      and last votes.Day.with_leaders(invented, given.leaders) returned named
      and identical(named, drawn_day)
  }

  // What's laid on the paper is that drawing, and it was drawn for the scale that it's given there.
  claim before sheets.lay_out(laid_page, layout) {
    last page.draw(_, _, scale) returned drawn
      and identical(drawn, laid_page)
      and identical(scale, layout.scale())
  }

  claim before plot.Sheet.svg(sheet, _, description) {
    last page.draw(drawn_day, _, _) returned _
      and description == drawn_day.story()
      and last sheets.lay_out returned laid
      and any i in 0..laid.size { identical(laid[i], sheet) }
  }

  // A plan draws and saves nothing, and a refusal writes nothing.
  claim before page.draw(_, _, _) { last cli.read<Options> returned given and not given.plan }
  claim before write(path, _) { path is none or page.draw returned _ }
  claim if result == 2 { write never called }

  // The last two claims only speak of `write`, so this one makes that the only way to a file. The
  // claim on the whole program would let any other function call io.save_or_print too.
  claim never uses files except [write]

  job = read_job() catch e { return cli.report(e) }
  if job.options.plan { write(none, job.plan()) } else { job.draw_and_save() }
}

// A command line that wasn't refused, the day that it asks for, and how that fits the paper.
data Job { options: Options, seed: Int, day: Day, layout: Layout }

// Every refusal is made here, before anything is drawn or written.
fn read_job() -> Job {
  options = read_options()
  seed = options.seed else Random.below(1_000_000)
  day = votes.invent_day(seed).with_leaders(options.leaders)
  layout = options.layout(page.millimeters_wide(day)) catch e {
    fail refusal("--paper is too small: day {seed} would only fit at {e.percent}%")
  }

  if layout.sheets.are_several() and options.out is none and not options.plan {
    fail refusal("several sheets need --out")
  }

  Job { options, seed, day, layout }
}

// cli.read keeps only the last value of a repeated option, so `--leaders Bella --leaders Max` would
// drop Bella. It can't refuse repeats of just one option, and declaring this one as a List would
// make --help say that it can be repeated. So its uses are counted among the arguments themselves.
//
// That's only sound after cli.read has succeeded. It refuses operands, and a separate value that
// looks like an option, as in `--out --leaders`, so every such argument that's left is the option.
fn read_options() -> Options {
  options = cli.read<Options>("sneeze")
  if Env.args().count(argument => argument.cut('=').0 == "--leaders") > 1 {
    fail refusal("--leaders can only be given once, as NAME or NAME,NAME")
  }

  options
}

fn refusal(problem: LogLine) -> cli.Error { cli.invalid("sneeze", problem) }

fn Options.layout(self, page_width: paper.Side) -> Layout {
  size = @paper else return Layout.full_size(page_width)
  Layout.fitted(page_width, size, @sheets else Sheets {})
}

fn Job.plan(self) -> Text { "Day {@seed}\n{@day.story()}\n{@layout.summary()}\n" }

// Returns the exit code. It stops at the first sheet that can't be saved.
fn Job.draw_and_save(self) -> u8 {
  for sheet in sheets.lay_out(page.draw(@day, @seed, @layout.scale()), @layout) {
    svg = sheet.svg("{page.title}, day {@seed}", @day.story())
    path = @options.out.map(out => {
      if @layout.sheets.are_several() { sheet_path(out, sheet) } else { out.path() }
    })

    if write(path, svg) != 0 { return 1 }
  }

  0
}

// Prints the text if there's no path, and returns the exit code.
fn write(path: Path?, text: Str) -> u8 {
  io.save_or_print(path, add => add(text)) catch e { return io.report(1, "sneeze: {e}") }
  0
}

// A Path can't be made from part of a name without opting out. Only the operator chooses this one.
fn sheet_path(out: cli.File, sheet: plot.Sheet) -> Path {
  system.any_path(sheet.file_name(out.setting().path_text()))
}
