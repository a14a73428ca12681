// spaniel [--seed N]
//
// Reads the player's lines from standard input, and prints the game's responses.
import cli
import io
import ./command
import ./game { Game }
import ./help

// Send letters in a village without addresses.
data Options {
  seed: u32?,  // play the village with this number
}

Options is cli.Cli { seed as "--seed N" }

fn play(seed: u32) {
  Console.print("{help.welcome}\nThis is village {seed}.\n")
  var village = Game(seed), input = io.stdin()
  while input.read_line() is some(line) {
    request = command.parse(line.utf8_lossy())
    response = village.respond(request)
    if not response.is_empty() { Console.print("\n{response.join("\n")}\n") }
    if request is :quit { break }
  }
}

fn main() -> u8 {
  options = cli.read<Options>("spaniel") catch e { return cli.report(e) }
  play(options.seed else u32(Random.below(1_000_000))) catch e {
    return io.report(2, "spaniel: {e}")
  }

  0
}
