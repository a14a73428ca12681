// Helpers for the tests that play the game by typing lines.
import ./command
import ./game { Game }

// Types a line, and returns the response without its line breaks.
pub fn enter(edit game: Game, line: Str) -> Text { game.respond(command.parse(line)).join(" ") }

// Types each line that's marked with ">", and expects exactly the lines under it.
pub fn expect_transcript(take game: Game, transcript: Str) {
  for turn in transcript.trim_prefix("> ").split_text("\n> ") {
    (line, some(expected)) = turn.cut('\n') else panic("each line has a response")
    expect game.respond(command.parse(line)).join("\n") == expected
  }
}

// Village 1, after Wilf and Greta have written. The player holds the ladder, for [the gardener
// opposite the black pug], and the umbrella, for [the beekeeper with the purple door].
pub fn second_day(is_hard: Bool) -> Game {
  var game = Game(1, is_hard)
  for line in ["to the house opposite the black terrier", "to the oldest person", "sleep"] {
    _ = enter(edit game, line)
  }

  game
}

// Picks an item by a drawn number, which may be of any size.
pub fn nth<T: Copy>(items: [T], n: u8) -> T? {
  if items.is_empty() { none } else { items[Int(n) % items.size] }
}
