import cli
import io
import ./page
import ./votes

// Invents a wild dog pack's day, and draws its sneezed votes as clay studies for a pen plotter.
data Options {
  seed: Int?,      // which day to draw; a new one if it's left out
  out: cli.File?,  // where to save the SVG; it's printed if this is left out
}

Options is cli.Cli { seed as "-s --seed", out as "-o --out" }

fn main() -> u8 {
  options = cli.read<Options>("sneeze") catch e { return cli.report(e) }
  seed = options.seed else Random.below(1_000_000)
  day = votes.invent_day(seed)
  svg = page.draw(day, seed).svg("{page.title}, day {seed}", day.story())
  io.save_or_print(options.out?.path(), add => add(svg)) catch e {
    return io.report(1, "sneeze: {e}")
  }

  0
}
