import cli
import ./votes

// Invents a wild dog pack's day, and tells how it voted.
data Options {
  seed: Int?,  // which day to invent; a new one if it's left out
}

Options is cli.Cli { seed as "-s --seed" }

fn main() -> u8 {
  options = cli.read<Options>("sneeze") catch e { return cli.report(e) }
  seed = options.seed else Random.below(1_000_000)
  Console.print(votes.invent_day(seed).story())
  0
}
