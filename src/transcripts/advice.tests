// The postman's advice in the hard game.
import ../game { Game }
import ../play { expect_transcript, second_day }

test "two parcels go as advised, though the first one empties the purse" {
  transcript = """
    > advice ladder
    Postman: "Try [the youngest person with the yellow door]."
    Advice: 5p. Purse: 7p.
    > advice umbrella
    Postman: "Try [the man past the white pug]."
    Advice: 5p. Purse: 2p.
    > send ladder to the youngest person with the yellow door
    Postman: "Exactly one person fits. Delivered."
    Postage: 5p. Purse: -3p.
    > send umbrella to the beekeeper with the purple door
    Postman: "Not 'beekeeper', not on this parcel. Use your own words."
    > send umbrella to the man past the white pug
    Postman: "One, and only one. Delivered."
    Postage: 4p. Purse: -7p.
    """

  expect_transcript(second_day(is_hard: true), transcript)
}

test "advice covers no other parcel, and no other day" {
  transcript = """
    > advice ladder
    Postman: "Try [the youngest person with the yellow door]."
    Advice: 5p. Purse: 7p.
    > send ladder to the oldest man before the house opposite the house with the brown terrier, on the west side, not opposite a spaniel
    Postman: "Exactly one person fits. Delivered."
    Postage: 15p. Purse: -8p.
    > send umbrella to the man past the white pug
    Postman: "Your purse is empty, and I don't give credit."
    > sleep
    === Day 3 ===

      .--- written on the evening of day 2
      | Dear stranger, to be described so exactly! I had to sit down.
      |
      | This ladder isn't mine, so I'm sending it back. It belongs to
      | [the woman before the black terrier].
      |
      | The bees swarmed into the church, and stayed for the sermon. I nearly
      | married [the widow with the quietest poodle], but the proposal went to the
      | wrong dog.
      |
      | Ever your devoted servant, Silas Bream
      | [the man before the black terrier]
      '---

    Postman: "News from last night. The black poodle has left
    [the fiddler with the red door] and moved in with
    [the woman before the loudest pug]. Nobody was consulted. And
    [the doctor before the fiddler before the spaniel] has painted the door
    yellow. It was blue."

    Parcels sent home: 0 of 7. Purse: -2p.
      The ladder is for [the woman before the black terrier], as of day 2.
      The umbrella is for [the beekeeper with the purple door], as of day 1.
    > advice ladder
    Postman: "Advice is 5p, and you'd have nothing left for postage."
    > send ladder to the youngest person
    Postman: "Your purse is empty, and I don't give credit."
    """

  expect_transcript(second_day(is_hard: true), transcript)
}

test "help gives the hard game's rules, and his last resort counts from the church" {
  transcript = """
    > help
    to ADDRESS: MESSAGE    post a letter (the message is optional)
    reply NAME: MESSAGE    post one to the address that they last signed with
    send ITEM to ADDRESS   send a parcel on to its owner
    dunno                  have the postman ask a different question
    never mind             take back the letter that he's asking about
    sleep                  wait for tomorrow, when the replies come
    look                   see the street
    look DAY               see the street as it was, as in 'look 1'
    parcels                list the parcels that you hold
    book                   list who has written, and how they signed
    words                  list the words that the postman knows
    quit                   leave the village

    Send all seven borrowed things home, and the village will give you an address.
    Villagers write in the evening, and their [descriptions] are true that day.
    But a dog moves every night, and a door is painted. If a description has gone
    stale, look at the day that it was written, and describe the place afresh.

    This is the hard game. Letters and replies are free, but parcels have rules:

    Words    A parcel's address may not have a look (barefoot, bespectacled,
             freckled, sunburnt, tattooed or whistling). Nor may it have a role,
             breed, coat or door color from the description that 'parcels' shows
             for it, even after 'not' or 'without'.
    Postage  1p a word, paid on delivery, to the right door or the wrong one.
             'The', 'a', 'an', 's, punctuation and the message are free. Each
             answer that the postman accepts adds 3p, and may be a forbidden word.
    Purse    It starts at 6p, and gains 6p every night. Postage may take it below
             zero, but at zero or below he takes no new parcel.
    Advice   'advice ITEM' costs 5p, and gives an allowed address that fits the
             owner alone today. Your purse has to hold more than 5p. Until you
             sleep, he then takes that parcel even if your purse is empty.
    Rating   Spend up to 28p in all to end as Postmaster, or up to 45p as Sorter.
             Any more, and you're a Valued Customer.
    > to the oldest person
    Postman: "Exactly one person fits. Delivered."
    > to the youngest person
    Postman: "One, and only one. Delivered."
    > sleep
    === Day 2 ===

      .--- written on the evening of day 1
      | We haven't met. This will do instead.
      |
      | Nobody's been ill since March, and I'm starting to take it personally. I
      | haven't spoken to [the man before the brown poodle] since the business
      | with the goose.
      |
      | I enclose the hat that belongs to
      | [the freckled baker before the widow before the spotted terrier]. It blew
      | in, and I let it stay too long. Would you send it on?
      |
      | Yours, Beatrix Oddie
      | [the whistling doctor with the purple door]
      '---

      .--- written on the evening of day 1
      | Dear stranger, your letter fell upon my mat like the first leaf of autumn.
      |
      | Today's loaves came out looking like the bishop. They sold by nine. I saw
      | [the beekeeper opposite a yellow door] at the pond at midnight, measuring
      | it.
      |
      | I enclose the clock that belongs to
      | [the beekeeper with the spotted terrier]. It has been looking at me. Would
      | you send it on?
      |
      | Ever your devoted servant, Silas Bream
      | [the whistling baker opposite a green door]
      '---

    Postman: "News from last night. The black spaniel has left
    [the woman before the black terrier] and moved in with
    [the man with the brown terrier]. Both parties say that it's for the best. And
    [the barefoot widow before the spotted terrier] has painted the door green. It
    was red."

    Parcels sent home: 0 of 7. Purse: 12p.
      The hat is for
      [the freckled baker before the widow before the spotted terrier], as of day
      1.
      The clock is for [the beekeeper with the spotted terrier], as of day 1.
    > advice the hat
    Postman: "Try [the oldest person on the west side past the church]."
    Advice: 5p. Purse: 7p.
    > send hat to the oldest person on the west side past the church
    Postman: "Exactly one person fits. Delivered."
    Postage: 7p. Purse: 0p.
    > sleep
    === Day 3 ===

      .--- written on the evening of day 2
      | A letter. I assumed that someone had died.
      |
      | My hat! People will know me again. Thank you.
      |
      | Excuse the flour. Excuse also the currant. It's
      | [the sunburnt doctor past a green door] who rings the church bell and runs
      | away.
      |
      | I enclose the teapot that belongs to [the woman opposite the pug]. It was
      | like that when I got it. Would you send it on?
      |
      | Yours, for the time being, Tobias Hatch
      | [the freckled baker opposite the beekeeper before the black terrier]
      '---

    Postman: "News from last night. The black spaniel has left
    [the man with the brown terrier] and moved in with
    [the gardener with the black poodle]. I'm told that it's about the sofa. And
    [the woman past the loudest terrier] has painted the door blue. It was red."

    Parcels sent home: 1 of 7. Purse: 6p.
      The clock is for [the beekeeper with the spotted terrier], as of day 1.
      The teapot is for [the woman opposite the pug], as of day 2.
    """

  expect_transcript(Game(287, is_hard: true), transcript)
}
