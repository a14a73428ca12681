// The hard game, as a player sees it.
import ./command
import ./game { Game }

// Types a line, and returns the response without its line breaks.
fn enter(edit village: Game, line: Str) -> Text { village.respond(command.parse(line)).join(" ") }

// The player holds the ladder, for [the gardener opposite the black pug], and the umbrella, for
// [the beekeeper with the purple door].
fn second_day(is_hard: Bool = true) -> Game {
  var village = Game(1, is_hard)
  for line in ["to the house opposite the black terrier", "to the oldest person", "sleep"] {
    _ = enter(edit village, line)
  }

  village
}

fn refusal_of(word: Str) -> Text {
  "Postman: \"Not '{word}', not on this parcel. Use your own words.\""
}

test "each parcel has its own forbidden words, and a letter has none" {
  var village = second_day()
  pasted = "the beekeeper with the purple door"
  expect enter(edit village, "send umbrella to {pasted}") == refusal_of("beekeeper")
  expect enter(edit village, "send ladder to {pasted}: A freckled gardener").contains("Delivered")
  expect enter(edit village, "to the freckled gardener with the purple door").contains("Delivered")
}

test "he reads the address before he minds its words, and looks for the recipient afterward" {
  var village = second_day()
  expect enter(edit village, "send ladder to the gardener with a llama").contains("lost me")
  expect enter(edit village, "send ladder to the gardener with a collie") == refusal_of("gardener")
}

test "an answer may be a forbidden word" {
  var village = second_day()
  _ = enter(edit village, "send umbrella to the house past the white pug")
  expect enter(edit village, "beekeeper").contains("Delivered")
}

test "a forbidden word takes back the waiting letter" {
  var village = second_day()
  _ = enter(edit village, "to the house past the white pug")
  expect enter(edit village, "send ladder to the gardener") == refusal_of("gardener")
  expect enter(edit village, "beekeeper").contains("isn't a command")
}

test "the ordinary game takes any words" {
  var village = second_day(is_hard: false)
  expect enter(edit village, "send ladder to the barefoot woman")
    == "Postman: \"Exactly one person fits. Delivered.\""
}
