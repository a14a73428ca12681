// spaniel [--seed N] [--hard]
//
// Reads the player's lines from standard input, and prints the game's responses.
import cli
import io
import ./command
import ./game { Game }
import ./help

// Send letters in a village without addresses.
data Options {
  seed: u32?,  // play the village with this number
  hard: Bool,  // send parcels in your own words, and pay their postage
}

Options is cli.Cli { seed as "--seed N" }

fn play(seed: u32, is_hard: Bool) {
  way = if is_hard { ", the hard way. Read 'help' before you send a parcel" } else { "" }
  Console.print("{help.welcome}\nThis is village {seed}{way}.\n")
  var game = Game(seed, is_hard), input = io.stdin()
  while input.read_line() is some(line) {
    request = command.parse(line.utf8_lossy())
    response = game.respond(request)
    if not response.is_empty() { Console.print("\n{response.join("\n")}\n") }
    if request is :quit { break }
  }
}

fn main() -> u8 {
  options = cli.read<Options>("spaniel") catch e { return cli.report(e) }
  play(options.seed else u32(Random.below(1_000_000)), options.hard) catch e {
    return io.report(2, "spaniel: {e}")
  }

  0
}
