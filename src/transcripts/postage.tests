// Parcels in the hard game: their forbidden words, their postage and the purse.
import ../game { Game }
import ../play { expect_transcript, second_day }

test "forbidden words, and the postage of a long address" {
  transcript = """
    > send umbrella to the beekeeper with the purple door
    Postman: "Not 'beekeeper', not on this parcel. Use your own words."
    > send ladder to the barefoot woman
    Postman: "Not 'barefoot', not on this parcel. Use your own words."
    > send ladder to the woman before a terrier, without a pug, a gardener
    Postman: "Not 'pug', not on this parcel. Use your own words."
    > send ladder to the gardener with a llama
    Postman: "You lost me at 'llama'. Ask for my 'words', if you'd like the list."
    > send ladder to the woman with a collie
    Postman: "Nobody fits. I've looked, and I can't find 'a collie' today."
    > send ladder to the woman before the loudest terrier's house, on the west side
    Postman: "Nobody fits all of that at once, not today."
    > send ladder to the woman before a terrier, with a yellow door, on the west side, nearest the church: A long and entirely free message
    Postman: "Exactly one person fits. Delivered."
    Postage: 11p. Purse: 1p.
    > to the freckled gardener with the purple door: No charge
    Postman: "One, and only one. Delivered."
    > parcels
    Parcels sent home: 0 of 7. Purse: 1p.
      The ladder is for [the gardener opposite the black pug], as of day 1.
      The umbrella is for [the beekeeper with the purple door], as of day 1.
    """

  expect_transcript(second_day(is_hard: true), transcript)
}

test "only the answers that he accepts are paid for, and advice may be refused" {
  transcript = """
    > send umbrella to the house past the white pug
    Postman: "Hm. I count 2 people who fit. Which are they: beekeeper or
    gardener?"
    > sailor
    Postman: "That isn't one of the answers. You may also say 'dunno' or 'never
    mind'. I count 2 people who fit. Which are they: beekeeper or gardener?"
    > never mind
    Postman: "Here's your envelope back."
    > send umbrella to the house past the white pug
    Postman: "Hm. I count 2 people who fit. Which are they: beekeeper or
    gardener?"
    > dunno
    Postman: "No matter. I count 2 people who fit. What sort of person: man or
    woman?"
    > never mind
    Postman: "Here's your envelope back."
    > send umbrella to the house past the white pug
    Postman: "Hm. I count 2 people who fit. Which are they: beekeeper or
    gardener?"
    > sailor
    Postman: "That isn't one of the answers. You may also say 'dunno' or 'never
    mind'. I count 2 people who fit. Which are they: beekeeper or gardener?"
    > advice hat
    You have no hat to send.
    Parcels sent home: 0 of 7. Purse: 12p.
      The ladder is for [the gardener opposite the black pug], as of day 1.
      The umbrella is for [the beekeeper with the purple door], as of day 1.
    > beekeeper
    Postman: "Then I'll make it: the house past the white pug, a beekeeper."
    Postman: "Exactly one person fits. Delivered."
    Postage: 7p. Purse: 5p.
    > advice umbrella
    Postman: "I delivered that today. You'll hear about it in the morning."
    > advice ladder
    Postman: "Advice is 5p, and you'd have nothing left for postage."
    > parcels
    Parcels sent home: 0 of 7. Purse: 5p.
      The ladder is for [the gardener opposite the black pug], as of day 1.
      The umbrella is for [the beekeeper with the purple door], as of day 1.
    """

  expect_transcript(second_day(is_hard: true), transcript)
}

test "a debt, and a fresh description's words in place of the old one's" {
  transcript = """
    > send ladder to the oldest man before the house opposite the house with the brown terrier, on the west side, not opposite a spaniel
    Postman: "Exactly one person fits. Delivered."
    Postage: 15p. Purse: -3p.
    > send umbrella to the beekeeper with the purple door
    Postman: "Your purse is empty, and I don't give credit."
    > send umbrella to the llama
    Postman: "You lost me at 'llama'. Ask for my 'words', if you'd like the list."
    > advice umbrella
    Postman: "Advice is 5p, and you'd have nothing left for postage."
    > reply greta
    You copy out the address from day 1: [the widow past a blue door].
    Postman: "One, and only one. Delivered."
    > sleep
    === Day 3 ===

      .--- written on the evening of day 2
      | Dear stranger, to be described so exactly! I had to sit down.
      |
      | This ladder isn't mine, so I'm sending it back. It belongs to
      | [the woman before the black terrier].
      |
      | The bees swarmed into the church, and stayed for the sermon. I nearly
      | married [the widow with the quietest poodle], but the proposal went to the
      | wrong dog.
      |
      | Ever your devoted servant, Silas Bream
      | [the man before the black terrier]
      '---

      .--- written on the evening of day 2
      | You write a lot.
      |
      | I write with the black pug asleep on my arm, hence the slope. Don't lend
      | string to [the woman opposite the green door past the spaniel]. I'll say
      | no more.
      |
      | Yours, Greta Mossop
      | [the widow past a blue door]
      '---

    Postman: "News from last night. The black poodle has left
    [the fiddler past the house with the quietest terrier] and moved in with
    [the doctor past the yellow door]. It took its blanket. And
    [the gardener before the black terrier] has painted the door blue. It was
    yellow."

    Parcels sent home: 0 of 7. Purse: 3p.
      The ladder is for [the woman before the black terrier], as of day 2.
      The umbrella is for [the beekeeper with the purple door], as of day 1.
    > send ladder to the gardener before the black terrier
    Postman: "Not 'black', not on this parcel. Use your own words."
    > send ladder to the youngest gardener
    Postman: "Exactly one person fits. Delivered."
    Postage: 2p. Purse: 1p.
    > parcels
    Parcels sent home: 0 of 7. Purse: 1p.
      The ladder is for [the woman before the black terrier], as of day 2.
      The umbrella is for [the beekeeper with the purple door], as of day 1.
    """

  expect_transcript(second_day(is_hard: true), transcript)
}

test "a purse of nothing is empty until the morning" {
  transcript = """
    > send ladder to the brown terrier's oldest owner, a doctor, on the east side, not with a red door
    Postman: "Exactly one person fits. Delivered."
    Postage: 12p. Purse: 0p.
    > send umbrella to the man past the white pug
    Postman: "Your purse is empty, and I don't give credit."
    > sleep
    === Day 3 ===

      .--- written on the evening of day 2
      | I knew your writing at once, and put the kettle on.
      |
      | This ladder isn't mine, so I'm sending it back. It belongs to
      | [the woman before the black terrier].
      |
      | The brown terrier ate your stamp, and seems to be going somewhere. Ask
      | [the woman before the white poodle] what she keeps in the shed.
      |
      | With love, Wilf Jessop
      | [the doctor opposite the black terrier]
      '---

    Postman: "News from last night. The black pug has left
    [the widow past the sailor past the loudest poodle] and moved in with
    [the fiddler past a green door]. Both parties say that it's for the best. And
    [the fiddler past the house with the quietest terrier] has painted the door
    yellow. It was red."

    Parcels sent home: 0 of 7. Purse: 6p.
      The ladder is for [the woman before the black terrier], as of day 2.
      The umbrella is for [the beekeeper with the purple door], as of day 1.
    > send umbrella to the man past the white pug
    Postman: "Exactly one person fits. Delivered."
    Postage: 4p. Purse: 2p.
    """

  expect_transcript(second_day(is_hard: true), transcript)
}

test "a parcel is priced as typed, with no penny for the 'and' that he supplies" {
  transcript = """
    > send ladder to the house with the brown terrier, not the blue one
    Postman: "Nobody fits all of that at once, not today."
    > send ladder to the woman past the church on the west side
    Postman: "Exactly one person fits. Delivered."
    Postage: 6p. Purse: 6p.
    > send umbrella to the man opposite a green one, on the west side, not past the church
    Postman: "One, and only one. Delivered."
    Postage: 10p. Purse: -4p.
    > parcels
    Parcels sent home: 0 of 7. Purse: -4p.
      The ladder is for [the gardener opposite the black pug], as of day 1.
      The umbrella is for [the beekeeper with the purple door], as of day 1.
    """

  expect_transcript(second_day(is_hard: true), transcript)
}
