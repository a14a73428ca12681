import ./command
import ./game { Game }
import ./sample

// Plays a hard game, and returns the signature of each letter that came.
fn signatures_in(seed: u32, input: Str) -> List<Text> {
  var village = Game(seed, is_hard: true), printed = List<Text>(), signatures = List<Text>()
  for line in input.lines() { printed += village.respond(command.parse(line)) }
  for at, line in printed {
    if line == "  '---" { signatures += sample.mentions(printed[at - 1]) }
  }

  signatures
}

test "Ned is still the gardener before the loudest terrier" {
  input = """
    to the oldest person
    to the youngest person
    sleep
    send teapot to the man past the church
    send clock to the person opposite the collie
    sleep
    send umbrella to the person opposite the spotted poodle
    send hat to the youngest woman
    sleep
    send ladder to the youngest person before the pond
    send goose to the man before the terrier
    sleep
    send tuba to the person past the collie, a person, a person, a person, a person, a person, a person
    sleep
    """

  expect signatures_in(2, input) == [
    "the man before the yellow door opposite the pug",
    "the baker with the loudest poodle",
    "the whistling doctor opposite a red door",
    "the woman opposite the loudest terrier",
    "the beekeeper before a yellow door",
    "the fiddler past the yellow door opposite the collie",
    "the baker past the black poodle",
    "the gardener before the loudest terrier",
    "the gardener before the loudest terrier",
  ]
}
