import ./sample

fn sample_game() -> Game { Game.on(sample.lane(), random.new(1)) }

// Types a line, and returns the response without its line breaks.
fn Game.enter(edit self, line: Str) -> Text { @respond(command.parse(line)).join(" ") }

fn Game.recipients(self) -> Text {
  @round.deliveries.map(delivery => delivery.recipient.name.name).join(" ")
}

test "the postman delivers a letter, or says why he can't" {
  var game = sample_game()
  expect game.enter("to the house past the spaniel: Hello").contains("Delivered")
  expect game.enter("to the widow with the pug").contains("Nobody fits")
  expect game.enter("to 12 High Street").contains("house number")
  expect game.enter("to the spaniel").contains("a spaniel can't read")
  expect game.enter("to").contains("blank envelope")
  expect game.recipients() == "edith"
}

test "every example in the help can be read" {
  examples = help.words.lines().filter(line => line.starts_with("  the "))
  expect examples.size == 3
  for example in examples { _ = address.read(example) }
}
