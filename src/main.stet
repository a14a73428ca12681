// spaniel [--seed N]
import cli
import random
import ./street
import ./view

// Send letters in a village without addresses.
data Options {
  seed: u32?,  // play the village with this number
}

Options is cli.Cli { seed as "--seed N" }

fn main() -> u8 {
  options = cli.read<Options>("spaniel") catch e { return cli.report(e) }
  seed = options.seed else u32(Random.below(1_000_000))
  var rng = random.new(seed)
  for line in view.draw(street.generate(edit rng), []) { Console.print(line) }

  0
}
