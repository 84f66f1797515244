// Everyone Broke the Cable: a game of deduction, played a line at a time.
import cli
import ./arrival { tell_arrival }
import ./cast { Cast }
import ./page { Page }
import ./puzzle { night_for }

// Five islanders each confess to snapping the cable. Drag the seabed, and let four of them sleep.
data Options {
  seed: Int?,  // play this night, and not a random one
}

Options is cli.Cli { seed as "-s --seed N" }

// A seed that the game picks is short enough to pass on to a friend.
const random_seed_count = 1_000_000

fn main() -> u8 {
  options = cli.read<Options>("cable") catch e { return cli.report(e) }
  seed = options.seed else Random.below(random_seed_count)
  var page = Page.new()
  tell_arrival(edit page, Cast.for_seed(seed), night_for(seed), seed)
  Console.print(page.text())
  0
}
