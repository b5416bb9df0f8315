import cli
import io
import ./page
import ./plot
import ./votes

// Invents a wild dog pack's day, and draws its sneezed votes as clay studies for a pen plotter.
data Options {
  seed: Int?,      // which day to draw; a new one if it's left out
  out: cli.File?,  // where to save the SVG; it's printed if this is left out
}

Options is cli.Cli { seed as "-s --seed", out as "-o --out" }

fn main() -> u8 {
  // The day that's drawn is the seed's, and the file's description is that same day's story.
  claim before page.draw(drawn_day, drawn_seed) {
    last votes.invent_day(drawn_seed) returned invented and identical(invented, drawn_day)
  }

  claim before plot.Sheet.svg(sheet, _, description) {
    last page.draw(drawn_day, _) returned drawn
      and identical(drawn, sheet)
      and description == drawn_day.story()
  }

  options = cli.read<Options>("sneeze") catch e { return cli.report(e) }
  seed = options.seed else Random.below(1_000_000)
  day = votes.invent_day(seed)
  svg = page.draw(day, seed).svg("{page.title}, day {seed}", day.story())
  io.save_or_print(options.out?.path(), add => add(svg)) catch e {
    return io.report(1, "sneeze: {e}")
  }

  0
}
