// Whole games, with the wording that the owner asked for.
import ./command
import ./game { Game }

// Types each line that's marked with ">", and expects the lines under it. Of a morning, only what
// follows the news is written out.
fn expect_game(take village: Game, transcript: Str) {
  for turn in transcript.trim_prefix("> ").split_text("\n> ") {
    (line, some(expected)) = turn.cut('\n') else panic("each line has a response")
    said = village.respond(command.parse(line)).join("\n")
    news = said.cut_text("News from last night").1 else ""
    after_news = news.cut_text("\n\n").1
    expect (after_news else said) == expected
  }
}

// The same, with each morning written out in full.
pub fn expect_whole_game(take village: Game, transcript: Str) {
  for turn in transcript.trim_prefix("> ").split_text("\n> ") {
    (line, some(expected)) = turn.cut('\n') else panic("each line has a response")
    expect village.respond(command.parse(line)).join("\n") == expected
  }
}

test "the ordinary game has no advice, no forbidden words and no purse" {
  transcript = """
    > to the house opposite the black terrier
    Postman: "Exactly one person fits. Delivered."
    > to the oldest person
    Postman: "One, and only one. Delivered."
    > sleep
    Parcels sent home: 0 of 7.
      The ladder is for [the gardener opposite the black pug], as of day 1.
      The umbrella is for [the beekeeper with the purple door], as of day 1.
    > advice ladder
    That isn't a command. Try 'to ADDRESS', 'send ITEM to ADDRESS' or 'help'.
    > send umbrella to the beekeeper with the purple door
    Postman: "Exactly one person fits. Delivered."
    > parcels
    Parcels sent home: 0 of 7.
      The ladder is for [the gardener opposite the black pug], as of day 1.
      The umbrella is for [the beekeeper with the purple door], as of day 1.
    """

  expect_game(Game(1), transcript)
}

test "forbidden words, and the postage of a long address" {
  transcript = """
    > to the house opposite the black terrier
    Postman: "Exactly one person fits. Delivered."
    > to the oldest person
    Postman: "One, and only one. Delivered."
    > sleep
    Parcels sent home: 0 of 7. Purse: 12p.
      The ladder is for [the gardener opposite the black pug], as of day 1.
      The umbrella is for [the beekeeper with the purple door], as of day 1.
    > send umbrella to the beekeeper with the purple door
    Postman: "Not 'beekeeper', not on this parcel. Use your own words."
    > send ladder to the barefoot woman
    Postman: "Not 'barefoot', not on this parcel. Use your own words."
    > send ladder to the woman before a terrier, without a pug, a gardener
    Postman: "Not 'pug', not on this parcel. Use your own words."
    > send ladder to the gardener with a llama
    Postman: "You lost me at 'llama'. Ask for my 'words', if you'd like the list."
    > send ladder to the woman with a collie
    Postman: "Nobody fits. I've looked, and I can't find 'a collie' today."
    > send ladder to the woman before the loudest terrier's house, on the west side
    Postman: "Nobody fits all of that at once, not today."
    > send ladder to the woman before a terrier, with a yellow door, on the west side, nearest the church: A long and entirely free message
    Postman: "Exactly one person fits. Delivered."
    Postage: 11p. Purse: 1p.
    > to the freckled gardener with the purple door: No charge
    Postman: "One, and only one. Delivered."
    > parcels
    Parcels sent home: 0 of 7. Purse: 1p.
      The ladder is for [the gardener opposite the black pug], as of day 1.
      The umbrella is for [the beekeeper with the purple door], as of day 1.
    """

  expect_game(Game(1, is_hard: true), transcript)
}

test "only the answers that he accepts are paid for, and advice may be refused" {
  transcript = """
    > to the house opposite the black terrier
    Postman: "Exactly one person fits. Delivered."
    > to the oldest person
    Postman: "One, and only one. Delivered."
    > sleep
    Parcels sent home: 0 of 7. Purse: 12p.
      The ladder is for [the gardener opposite the black pug], as of day 1.
      The umbrella is for [the beekeeper with the purple door], as of day 1.
    > send umbrella to the house past the white pug
    Postman: "Hm. I count 2 people who fit. Which are they: beekeeper or
    gardener?"
    > sailor
    Postman: "That isn't one of the answers. You may also say 'dunno' or 'never
    mind'. I count 2 people who fit. Which are they: beekeeper or gardener?"
    > never mind
    Postman: "Here's your envelope back."
    > send umbrella to the house past the white pug
    Postman: "Hm. I count 2 people who fit. Which are they: beekeeper or
    gardener?"
    > dunno
    Postman: "No matter. I count 2 people who fit. What sort of person: man or
    woman?"
    > never mind
    Postman: "Here's your envelope back."
    > send umbrella to the house past the white pug
    Postman: "Hm. I count 2 people who fit. Which are they: beekeeper or
    gardener?"
    > sailor
    Postman: "That isn't one of the answers. You may also say 'dunno' or 'never
    mind'. I count 2 people who fit. Which are they: beekeeper or gardener?"
    > advice hat
    You have no hat to send.
    Parcels sent home: 0 of 7. Purse: 12p.
      The ladder is for [the gardener opposite the black pug], as of day 1.
      The umbrella is for [the beekeeper with the purple door], as of day 1.
    > beekeeper
    Postman: "Then I'll make it: the house past the white pug, a beekeeper."
    Postman: "Exactly one person fits. Delivered."
    Postage: 7p. Purse: 5p.
    > advice umbrella
    Postman: "I delivered that today. You'll hear about it in the morning."
    > advice ladder
    Postman: "Advice is 5p, and you'd have nothing left for postage."
    > parcels
    Parcels sent home: 0 of 7. Purse: 5p.
      The ladder is for [the gardener opposite the black pug], as of day 1.
      The umbrella is for [the beekeeper with the purple door], as of day 1.
    """

  expect_game(Game(1, is_hard: true), transcript)
}

test "a debt, and a fresh description's words in place of the old one's" {
  transcript = """
    > to the house opposite the black terrier
    Postman: "Exactly one person fits. Delivered."
    > to the oldest person
    Postman: "One, and only one. Delivered."
    > sleep
    Parcels sent home: 0 of 7. Purse: 12p.
      The ladder is for [the gardener opposite the black pug], as of day 1.
      The umbrella is for [the beekeeper with the purple door], as of day 1.
    > send ladder to the oldest man before the house opposite the house with the brown terrier, on the west side, not opposite a spaniel
    Postman: "Exactly one person fits. Delivered."
    Postage: 15p. Purse: -3p.
    > send umbrella to the beekeeper with the purple door
    Postman: "Your purse is empty, and I don't give credit."
    > send umbrella to the llama
    Postman: "You lost me at 'llama'. Ask for my 'words', if you'd like the list."
    > advice umbrella
    Postman: "Advice is 5p, and you'd have nothing left for postage."
    > reply greta
    You copy out the address from day 1: [the widow past a blue door].
    Postman: "One, and only one. Delivered."
    > sleep
    Parcels sent home: 0 of 7. Purse: 3p.
      The ladder is for [the woman before the black terrier], as of day 2.
      The umbrella is for [the beekeeper with the purple door], as of day 1.
    > send ladder to the gardener before the black terrier
    Postman: "Not 'black', not on this parcel. Use your own words."
    > send ladder to the youngest gardener
    Postman: "Exactly one person fits. Delivered."
    Postage: 2p. Purse: 1p.
    > parcels
    Parcels sent home: 0 of 7. Purse: 1p.
      The ladder is for [the woman before the black terrier], as of day 2.
      The umbrella is for [the beekeeper with the purple door], as of day 1.
    """

  expect_game(Game(1, is_hard: true), transcript)
}

test "a purse of nothing is empty until the morning" {
  transcript = """
    > to the house opposite the black terrier
    Postman: "Exactly one person fits. Delivered."
    > to the oldest person
    Postman: "One, and only one. Delivered."
    > sleep
    Parcels sent home: 0 of 7. Purse: 12p.
      The ladder is for [the gardener opposite the black pug], as of day 1.
      The umbrella is for [the beekeeper with the purple door], as of day 1.
    > send ladder to the brown terrier's oldest owner, a doctor, on the east side, not with a red door
    Postman: "Exactly one person fits. Delivered."
    Postage: 12p. Purse: 0p.
    > send umbrella to the man past the white pug
    Postman: "Your purse is empty, and I don't give credit."
    > sleep
    Parcels sent home: 0 of 7. Purse: 6p.
      The ladder is for [the woman before the black terrier], as of day 2.
      The umbrella is for [the beekeeper with the purple door], as of day 1.
    > send umbrella to the man past the white pug
    Postman: "Exactly one person fits. Delivered."
    Postage: 4p. Purse: 2p.
    """

  expect_game(Game(1, is_hard: true), transcript)
}

test "28p makes a Postmaster" {
  transcript = """
    > to the oldest person
    Postman: "Exactly one person fits. Delivered."
    > to the youngest person
    Postman: "One, and only one. Delivered."
    > sleep
    Parcels sent home: 0 of 7. Purse: 12p.
      The teapot is for [the man with the spaniel], as of day 1.
      The clock is for [the woman opposite the baker before the loudest poodle],
      as of day 1.
    > send teapot to the man past the church
    Postman: "Exactly one person fits. Delivered."
    Postage: 3p. Purse: 9p.
    > send clock to the person opposite the collie
    Postman: "One, and only one. Delivered."
    Postage: 3p. Purse: 6p.
    > sleep
    Parcels sent home: 2 of 7. Purse: 12p.
      The umbrella is for [the beekeeper before the yellow door before the pug],
      as of day 2.
      The hat is for [the fiddler opposite the baker past the spotted terrier], as
      of day 2.
    > send umbrella to the person opposite the spotted poodle
    Postman: "Exactly one person fits. Delivered."
    Postage: 4p. Purse: 8p.
    > send hat to the youngest woman
    Postman: "One, and only one. Delivered."
    Postage: 2p. Purse: 6p.
    > sleep
    Parcels sent home: 4 of 7. Purse: 12p.
      The ladder is for [the freckled baker with the blue door], as of day 3.
      The goose is for [the gardener before the collie], as of day 3.
    > send ladder to the youngest person before the pond
    Postman: "Exactly one person fits. Delivered."
    Postage: 4p. Purse: 8p.
    > send goose to the man before the terrier
    Postman: "One, and only one. Delivered."
    Postage: 3p. Purse: 5p.
    > sleep
    Parcels sent home: 6 of 7. Purse: 11p.
      The tuba is for [the man before the loudest terrier], as of day 4.
    > send tuba to the person past the collie, a person, a person, a person, a person, a person, a person
    Postman: "Exactly one person fits. Delivered."
    Postage: 9p. Purse: 2p.
    > sleep
    Postman: "One more thing. Nobody here has anything of anyone else's, for the
    first time on record. So the parish has met, and voted you an address. You are
    the one over the post office who gives things back. I've checked, and exactly
    one person fits."

    You've sent every parcel home, in 5 days and with 0 wrong doors, and you know
    8 of your 16 neighbors. Stay and write for as long as you like.

    You spent 28p. The postman rates you: Postmaster.
    """

  expect_game(Game(2, is_hard: true), transcript)
}

test "29p makes a Sorter" {
  transcript = """
    > to the oldest person
    Postman: "Exactly one person fits. Delivered."
    > to the youngest person
    Postman: "One, and only one. Delivered."
    > sleep
    Parcels sent home: 0 of 7. Purse: 12p.
      The umbrella is for [the man before the spaniel], as of day 1.
      The tuba is for [the baker with the red door], as of day 1.
    > send umbrella to the man opposite the terrier
    Postman: "Exactly one person fits. Delivered."
    Postage: 3p. Purse: 9p.
    > send tuba to the oldest person past the spaniel
    Postman: "One, and only one. Delivered."
    Postage: 4p. Purse: 5p.
    > sleep
    Parcels sent home: 2 of 7. Purse: 11p.
      The ladder is for [the woman opposite the pug], as of day 2.
      The teapot is for [the beekeeper past the baker past the spaniel], as of day
      2.
    > send ladder to the woman before the pond
    Postman: "Exactly one person fits. Delivered."
    Postage: 3p. Purse: 8p.
    > send teapot to the youngest man
    Postman: "One, and only one. Delivered."
    Postage: 2p. Purse: 6p.
    > sleep
    Parcels sent home: 4 of 7. Purse: 12p.
      The clock is for [the woman opposite the doctor before the black collie], as
      of day 3.
      The goose is for [the beekeeper opposite a yellow door], as of day 3.
    > send clock to the person before the brown terrier
    Postman: "Exactly one person fits. Delivered."
    Postage: 4p. Purse: 8p.
    > send goose to the person past the spaniel
    Postman: "One, and only one. Delivered."
    Postage: 3p. Purse: 5p.
    > sleep
    Parcels sent home: 6 of 7. Purse: 11p.
      The hat is for [the sailor before a blue door], as of day 4.
    > send hat to the woman before the poodle, a person, a person, a person, a person, a person, a person, a person
    Postman: "Exactly one person fits. Delivered."
    Postage: 10p. Purse: 1p.
    > sleep
    Postman: "One more thing. Nobody here has anything of anyone else's, for the
    first time on record. So the parish has met, and voted you an address. You are
    the one over the post office who gives things back. I've checked, and exactly
    one person fits."

    You've sent every parcel home, in 5 days and with 0 wrong doors, and you know
    9 of your 16 neighbors. Stay and write for as long as you like.

    You spent 29p. The postman rates you: Sorter.
    """

  expect_game(Game(3, is_hard: true), transcript)
}

test "'not opposite a green one' rules out a house" {
  transcript = """
    > to the youngest person in a blue house not opposite a green one
    Postman: "Exactly one person fits. Delivered."
    > sleep
    === Day 2 ===

      .--- written on the evening of day 1
      | A letter. I assumed that someone had died.
      |
      | I've knotted the washing line again, and now nobody can get the sheets
      | off. Don't lend string to
      | [the doctor past the house with the quietest pug]. I'll say no more.
      |
      | I enclose the ladder that belongs to
      | [the doctor opposite the widow before the loudest terrier]. I borrowed it
      | for ten minutes, six years ago. Would you send it on?
      |
      | Yours, for the time being, Ned Tolliver
      | [the sailor with the spaniel]
      '---

    Postman: "News from last night. The black terrier has left
    [the woman before the yellow door] and moved in with
    [the man with the white pug]. I'm told that it's about the sofa. And
    [the woman opposite the black pug] has painted the door blue. It was yellow."

    Parcels sent home: 0 of 7.
      The ladder is for
      [the doctor opposite the widow before the loudest terrier], as of day 1.
    """

  expect_whole_game(Game(1), transcript)
}

test "'one' as a house, a dog, a person, nothing and a count of doors" {
  transcript = """
    > to the house opposite the black terrier, not the blue one
    Postman: "Nobody fits all of that at once, not today."
    > to the doctor with a terrier, not the brown one
    Postman: "That's addressed to a dog. In my experience a dog can't read."
    > to the doctor with a pug and opposite one
    Postman: "You lost me at 'one'. Ask for my 'words', if you'd like the list."
    > to the red house opposite the blue one
    Postman: "Exactly one person fits. Delivered."
    > to the doctor with a dog and not opposite a white one
    Postman: "One, and only one. Delivered."
    > to the man with the loudest one
    Postman: "Can't be anybody else, not today. Delivered."
    > to the oldest one
    Postman: "A pleasure to read. Delivered."
    > to the baker one door past the black terrier
    Postman: "I've checked it against every dog. Delivered."
    > sleep
    === Day 2 ===

      .--- written on the evening of day 1
      | A letter. I assumed that someone had died.
      |
      | I've prescribed the whole lane a brisk walk, in opposite directions. Don't
      | lend string to [the doctor past the house with the quietest pug]. I'll say
      | no more.
      |
      | I enclose the ladder that belongs to [the man past the loudest pug]. I
      | borrowed it for ten minutes, six years ago. Would you send it on?
      |
      | Yours, for the time being, Tobias Hatch
      | [the doctor opposite a blue door]
      '---

      .--- written on the evening of day 1
      | How lovely, a new neighbor! I read your envelope out to the kettle.
      |
      | Your handwriting suggests a cough. Keep warm. It's
      | [the man opposite the loudest terrier] who rings the church bell and runs
      | away.
      |
      | I enclose the umbrella that belongs to [the sailor before a blue door]. I
      | only took it because it was raining. Would you send it on?
      |
      | With love, Wilf Jessop
      | [the man past the black pug]
      '---

      .--- written on the evening of day 1
      | I don't know how you found me, but I have my theories.
      |
      | If you heard screaming last night, it was a jig. Don't lend string to
      | [the widow past a purple door]. I'll say no more.
      |
      | Burn this, Victor Ebbs
      | [the fiddler before the sailor opposite the loudest pug]
      '---

      .--- written on the evening of day 1
      | We haven't met. This will do instead.
      |
      | I've been in black for so long that I've lost the cat in the wardrobe. If
      | you write to [the widow with the quietest poodle], don't say that I asked
      | after her.
      |
      | Yours, Greta Mossop
      | [the widow with the white terrier]
      '---

      .--- written on the evening of day 1
      | You seem to know a great deal about where I live.
      |
      | Excuse the flour. Excuse also the currant. I nearly married
      | [the gardener opposite the black pug], but the proposal went to the wrong
      | dog.
      |
      | Burn this, Edith Nettle
      | [the baker opposite a red door]
      '---

    Postman: "News from last night. The black poodle has left
    [the man before a yellow door] and moved in with
    [the beekeeper past a red door]. It took its blanket. And
    [the sailor opposite the loudest pug] has painted the door yellow. It was
    blue."

    Parcels sent home: 0 of 7.
      The ladder is for [the man past the loudest pug], as of day 1.
      The umbrella is for [the sailor before a blue door], as of day 1.
    """

  expect_whole_game(Game(1), transcript)
}

test "directions after the church or the pond describe the recipient" {
  transcript = """
    > to the widow before the pond without a dog
    Postman: "Nobody fits. I can find 'the pond', but not 'the widow before the
    pond without a dog'."
    > to the man past the church on the east side
    Postman: "Exactly one person fits. Delivered."
    > to the woman before the pond without a dog
    Postman: "One, and only one. Delivered."
    > to the widow before the pond with a poodle
    Postman: "Can't be anybody else, not today. Delivered."
    > sleep
    === Day 2 ===

      .--- written on the evening of day 1
      | I don't know how you found me, but I have my theories.
      |
      | I've knotted the washing line again, and now nobody can get the sheets
      | off. Don't lend string to
      | [the doctor past the house with the quietest pug]. I'll say no more.
      |
      | I enclose the ladder that belongs to [the man past the loudest pug]. I
      | borrowed it for ten minutes, six years ago. Would you send it on?
      |
      | Burn this, Osbert Wick
      | [the sailor before the doctor before the black poodle]
      '---

      .--- written on the evening of day 1
      | You seem to know a great deal about where I live.
      |
      | Today's loaves came out looking like the bishop. They sold by nine. You
      | might try [the beekeeper before the black terrier], who hasn't had a
      | letter since the flood.
      |
      | I enclose the umbrella that belongs to
      | [the gardener opposite the loudest terrier]. I only took it because it was
      | raining. Would you send it on?
      |
      | Burn this, June Okafor
      | [the baker opposite the house with the white poodle]
      '---

      .--- written on the evening of day 1
      | Dear stranger, your letter fell upon my mat like the first leaf of autumn.
      |
      | I've been in black for so long that I've lost the cat in the wardrobe.
      | Don't lend string to [the beekeeper past a red door]. I'll say no more.
      |
      | Ever your devoted servant, Hester Vane
      | [the woman with the quietest poodle]
      '---

    Postman: "News from last night. The white poodle has left
    [the widow with the purple door] and moved in with
    [the fiddler before the spaniel]. Both parties say that it's for the best. And
    [the doctor with the quietest terrier] has painted the door purple. It was
    blue."

    Parcels sent home: 0 of 7.
      The ladder is for [the man past the loudest pug], as of day 1.
      The umbrella is for [the gardener opposite the loudest terrier], as of day
      1.
    """

  expect_whole_game(Game(1), transcript)
}

fn second_hard_day() -> Game {
  var village = Game(1, is_hard: true)
  for line in ["to the house opposite the black terrier", "to the oldest person", "sleep"] {
    _ = village.respond(command.parse(line))
  }

  village
}

test "a parcel is priced as typed, with no penny for the 'and' that he supplies" {
  transcript = """
    > send ladder to the house with the brown terrier, not the blue one
    Postman: "Nobody fits all of that at once, not today."
    > send ladder to the woman past the church on the west side
    Postman: "Exactly one person fits. Delivered."
    Postage: 6p. Purse: 6p.
    > send umbrella to the man opposite a green one, on the west side, not past the church
    Postman: "One, and only one. Delivered."
    Postage: 10p. Purse: -4p.
    > parcels
    Parcels sent home: 0 of 7. Purse: -4p.
      The ladder is for [the gardener opposite the black pug], as of day 1.
      The umbrella is for [the beekeeper with the purple door], as of day 1.
    """

  expect_whole_game(second_hard_day(), transcript)
}

test "two parcels go as advised, though the first one empties the purse" {
  transcript = """
    > advice ladder
    Postman: "Try [the youngest person with the yellow door]."
    Advice: 5p. Purse: 7p.
    > advice umbrella
    Postman: "Try [the man past the white pug]."
    Advice: 5p. Purse: 2p.
    > send ladder to the youngest person with the yellow door
    Postman: "Exactly one person fits. Delivered."
    Postage: 5p. Purse: -3p.
    > send umbrella to the beekeeper with the purple door
    Postman: "Not 'beekeeper', not on this parcel. Use your own words."
    > send umbrella to the man past the white pug
    Postman: "One, and only one. Delivered."
    Postage: 4p. Purse: -7p.
    """

  expect_whole_game(second_hard_day(), transcript)
}

test "advice covers no other parcel, and no other day" {
  transcript = """
    > advice ladder
    Postman: "Try [the youngest person with the yellow door]."
    Advice: 5p. Purse: 7p.
    > send ladder to the oldest man before the house opposite the house with the brown terrier, on the west side, not opposite a spaniel
    Postman: "Exactly one person fits. Delivered."
    Postage: 15p. Purse: -8p.
    > send umbrella to the man past the white pug
    Postman: "Your purse is empty, and I don't give credit."
    > sleep
    === Day 3 ===

      .--- written on the evening of day 2
      | Dear stranger, to be described so exactly! I had to sit down.
      |
      | This ladder isn't mine, so I'm sending it back. It belongs to
      | [the woman before the black terrier].
      |
      | The bees swarmed into the church, and stayed for the sermon. I nearly
      | married [the widow with the quietest poodle], but the proposal went to the
      | wrong dog.
      |
      | Ever your devoted servant, Silas Bream
      | [the man before the black terrier]
      '---

    Postman: "News from last night. The black poodle has left
    [the fiddler with the red door] and moved in with
    [the woman before the loudest pug]. Nobody was consulted. And
    [the doctor before the fiddler before the spaniel] has painted the door
    yellow. It was blue."

    Parcels sent home: 0 of 7. Purse: -2p.
      The ladder is for [the woman before the black terrier], as of day 2.
      The umbrella is for [the beekeeper with the purple door], as of day 1.
    > advice ladder
    Postman: "Advice is 5p, and you'd have nothing left for postage."
    > send ladder to the youngest person
    Postman: "Your purse is empty, and I don't give credit."
    """

  expect_whole_game(second_hard_day(), transcript)
}

test "'wait' and 'z' aren't commands, and 'Wait!' leaves his question open" {
  transcript = """
    > wait
    That isn't a command. Try 'to ADDRESS', 'send ITEM to ADDRESS' or 'help'.
    > z
    That isn't a command. Try 'to ADDRESS', 'send ITEM to ADDRESS' or 'help'.
    > to the house opposite the terrier: Hello!
    Postman: "Hm. I count 4 people who fit. Which terrier: black, white or brown?"
    > Wait!
    Postman: "That isn't one of the answers. You may also say 'dunno' or 'never
    mind'. I count 4 people who fit. Which terrier: black, white or brown?"
    > black
    Postman: "Then I'll make it: the house opposite the black terrier."
    Postman: "Exactly one person fits. Delivered."
    > sleep
    === Day 2 ===

      .--- written on the evening of day 1
      | How lovely, a new neighbor! I read your envelope out to the kettle. You
      | wrote "Hello!" and I've been smiling about it all day.
      |
      | I've prescribed the whole lane a brisk walk, in opposite directions. If
      | you write to [the man opposite the spaniel], don't say that I asked after
      | him.
      |
      | I enclose the ladder that belongs to
      | [the gardener opposite the black pug]. I borrowed it for ten minutes, six
      | years ago. Would you send it on?
      |
      | With love, Wilf Jessop
      | [the doctor opposite the black terrier]
      '---

    Postman: "News from last night. The black terrier has left
    [the woman before a yellow door] and moved in with
    [the baker before the house with the white pug]. Both parties say that it's
    for the best. And [the widow before the fiddler opposite the white poodle] has
    painted the door blue. It was green."

    Parcels sent home: 0 of 7.
      The ladder is for [the gardener opposite the black pug], as of day 1.
    """

  expect_whole_game(Game(1), transcript)
}

test "'send the letter' posts one, and there's no day -1 to look at" {
  transcript = """
    > send the letter to the oldest person: Tea?
    Postman: "Exactly one person fits. Delivered."
    > sleep
    === Day 2 ===

      .--- written on the evening of day 1
      | Letter received. So you're the new one. Re "Tea?": noted.
      |
      | I've been in black for so long that I've lost the cat in the wardrobe. If
      | you write to [the man opposite the spaniel], don't say that I asked after
      | him.
      |
      | I enclose the ladder that belongs to
      | [the gardener opposite the black pug]. I borrowed it for ten minutes, six
      | years ago. Would you send it on?
      |
      | Yours, Greta Mossop
      | [the woman past the spaniel]
      '---

    Postman: "News from last night. The white spaniel has left
    [the sailor past the red door past the brown terrier] and moved in with
    [the doctor before a purple door]. I'm told that it's about the sofa. And
    [the doctor before the house with the loudest poodle] has painted the door
    yellow. It was blue."

    Parcels sent home: 0 of 7.
      The ladder is for [the gardener opposite the black pug], as of day 1.
    > sleep
    === Day 3 ===

    Postman: "News from last night. The white spaniel has left
    [the man opposite the blue door] and moved in with
    [the woman past a yellow door]. There was talk of sausages. And
    [the man past the loudest pug] has painted the door green. It was purple."

    Parcels sent home: 0 of 7.
      The ladder is for [the gardener opposite the black pug], as of day 1.
    > look -1
    You can look back at any day since day 1, as in 'look 1'. Today is day 3.
    > look day -2
    You can look back at any day since day 1, as in 'look 1'. Today is day 3.
    """

  expect_whole_game(Game(1), transcript)
}
