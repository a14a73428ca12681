// Whole games, with the wording that the owner asked for.
import ./command
import ./game { Game }

// Types each line that's marked with ">", and expects the lines under it. Of a morning, only what
// follows the news is written out.
fn expect_game(take village: Game, transcript: Str) {
  for turn in transcript.trim_prefix("> ").split_text("\n> ") {
    (line, some(expected)) = turn.cut('\n') else panic("each line has a response")
    said = village.respond(command.parse(line)).join("\n")
    news = said.cut_text("News from last night").1 else ""
    after_news = news.cut_text("\n\n").1
    expect (after_news else said) == expected
  }
}

test "28p makes a Postmaster" {
  transcript = """
    > to the oldest person
    Postman: "Exactly one person fits. Delivered."
    > to the youngest person
    Postman: "One, and only one. Delivered."
    > sleep
    Parcels sent home: 0 of 7. Purse: 12p.
      The teapot is for [the man with the spaniel], as of day 1.
      The clock is for [the woman opposite the baker before the loudest poodle],
      as of day 1.
    > send teapot to the man past the church
    Postman: "Exactly one person fits. Delivered."
    Postage: 3p. Purse: 9p.
    > send clock to the person opposite the collie
    Postman: "One, and only one. Delivered."
    Postage: 3p. Purse: 6p.
    > sleep
    Parcels sent home: 2 of 7. Purse: 12p.
      The umbrella is for [the beekeeper before the yellow door before the pug],
      as of day 2.
      The hat is for [the fiddler opposite the baker past the spotted terrier], as
      of day 2.
    > send umbrella to the person opposite the spotted poodle
    Postman: "Exactly one person fits. Delivered."
    Postage: 4p. Purse: 8p.
    > send hat to the youngest woman
    Postman: "One, and only one. Delivered."
    Postage: 2p. Purse: 6p.
    > sleep
    Parcels sent home: 4 of 7. Purse: 12p.
      The ladder is for [the freckled baker with the blue door], as of day 3.
      The goose is for [the gardener before the collie], as of day 3.
    > send ladder to the youngest person before the pond
    Postman: "Exactly one person fits. Delivered."
    Postage: 4p. Purse: 8p.
    > send goose to the man before the terrier
    Postman: "One, and only one. Delivered."
    Postage: 3p. Purse: 5p.
    > sleep
    Parcels sent home: 6 of 7. Purse: 11p.
      The tuba is for [the man before the loudest terrier], as of day 4.
    > send tuba to the person past the collie, a person, a person, a person, a person, a person, a person
    Postman: "Exactly one person fits. Delivered."
    Postage: 9p. Purse: 2p.
    > sleep
    Postman: "One more thing. Nobody here has anything of anyone else's, for the
    first time on record. So the parish has met, and voted you an address. You are
    the one over the post office who gives things back. I've checked, and exactly
    one person fits."

    You've sent every parcel home, in 5 days and with 0 wrong doors, and you know
    8 of your 16 neighbors. Stay and write for as long as you like.

    You spent 28p. The postman rates you: Postmaster.
    """

  expect_game(Game(2, is_hard: true), transcript)
}

test "29p makes a Sorter" {
  transcript = """
    > to the oldest person
    Postman: "Exactly one person fits. Delivered."
    > to the youngest person
    Postman: "One, and only one. Delivered."
    > sleep
    Parcels sent home: 0 of 7. Purse: 12p.
      The umbrella is for [the man before the spaniel], as of day 1.
      The tuba is for [the baker with the red door], as of day 1.
    > send umbrella to the man opposite the terrier
    Postman: "Exactly one person fits. Delivered."
    Postage: 3p. Purse: 9p.
    > send tuba to the oldest person past the spaniel
    Postman: "One, and only one. Delivered."
    Postage: 4p. Purse: 5p.
    > sleep
    Parcels sent home: 2 of 7. Purse: 11p.
      The ladder is for [the woman opposite the pug], as of day 2.
      The teapot is for [the beekeeper past the baker past the spaniel], as of day
      2.
    > send ladder to the woman before the pond
    Postman: "Exactly one person fits. Delivered."
    Postage: 3p. Purse: 8p.
    > send teapot to the youngest man
    Postman: "One, and only one. Delivered."
    Postage: 2p. Purse: 6p.
    > sleep
    Parcels sent home: 4 of 7. Purse: 12p.
      The clock is for [the woman opposite the doctor before the black collie], as
      of day 3.
      The goose is for [the beekeeper opposite a yellow door], as of day 3.
    > send clock to the person before the brown terrier
    Postman: "Exactly one person fits. Delivered."
    Postage: 4p. Purse: 8p.
    > send goose to the person past the spaniel
    Postman: "One, and only one. Delivered."
    Postage: 3p. Purse: 5p.
    > sleep
    Parcels sent home: 6 of 7. Purse: 11p.
      The hat is for [the sailor before a blue door], as of day 4.
    > send hat to the woman before the poodle, a person, a person, a person, a person, a person, a person, a person
    Postman: "Exactly one person fits. Delivered."
    Postage: 10p. Purse: 1p.
    > sleep
    Postman: "One more thing. Nobody here has anything of anyone else's, for the
    first time on record. So the parish has met, and voted you an address. You are
    the one over the post office who gives things back. I've checked, and exactly
    one person fits."

    You've sent every parcel home, in 5 days and with 0 wrong doors, and you know
    9 of your 16 neighbors. Stay and write for as long as you like.

    You spent 29p. The postman rates you: Sorter.
    """

  expect_game(Game(3, is_hard: true), transcript)
}
