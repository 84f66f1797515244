// Everyone Broke the Cable: a game of deduction, played a line at a time.
import cli
import io
import ./page { Page }
import ./session { Session }

// Five islanders each confess to snapping the cable. Drag the seabed, and let four of them sleep.
data Options {
  seed: Int?,  // play this night, and not a random one
  hard: Bool,  // show your working to clear someone as early or late
}

Options is cli.Cli { seed as "-s --seed N" }

// A seed that the game picks is short enough to pass on to a friend.
const random_seed_count = 1_000_000

fn show(page: Page) {
  for line in page.lines { Console.print(line) }
  Console.print("")
}

fn play(seed: Int, is_hard: Bool) {
  var session = Session.new(seed, is_hard), input = io.stdin()
  show(session.opening())
  while not session.is_over {
    line = if input.read_line() is some(bytes) { bytes.utf8_lossy() } else { "quit" }
    show(session.reply(line))
  }
}

fn main() -> u8 {
  options = cli.read<Options>("cable") catch e { return cli.report(e) }
  play(options.seed else Random.below(random_seed_count), options.hard) catch e {
    return io.report(1, "cable: {e}")
  }

  0
}
