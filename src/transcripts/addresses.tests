// How the postman reads an address, and why he refuses one.
import ../game { Game }
import ../play { expect_transcript }

test "'not opposite a green one' rules out a house" {
  transcript = """
    > to the youngest person in a blue house not opposite a green one
    Postman: "Exactly one person fits. Delivered."
    > sleep
    === Day 2 ===

      .--- written on the evening of day 1
      | A letter. I assumed that someone had died.
      |
      | I've knotted the washing line again, and now nobody can get the sheets
      | off. Don't lend string to
      | [the doctor past the house with the quietest pug]. I'll say no more.
      |
      | I enclose the ladder that belongs to
      | [the doctor opposite the widow before the loudest terrier]. I borrowed it
      | for ten minutes, six years ago. Would you send it on?
      |
      | Yours, for the time being, Ned Tolliver
      | [the sailor with the spaniel]
      '---

    Postman: "News from last night. The black terrier has left
    [the woman before the yellow door] and moved in with
    [the man with the white pug]. I'm told that it's about the sofa. And
    [the woman opposite the black pug] has painted the door blue. It was yellow."

    Parcels sent home: 0 of 7.
      The ladder is for
      [the doctor opposite the widow before the loudest terrier], as of day 1.
    """

  expect_transcript(Game(1), transcript)
}

test "'one' as a house, a dog, a person, nothing and a count of doors" {
  transcript = """
    > to the house opposite the black terrier, not the blue one
    Postman: "Nobody fits all of that at once, not today."
    > to the doctor with a terrier, not the brown one
    Postman: "That's addressed to a dog. In my experience a dog can't read."
    > to the doctor with a pug and opposite one
    Postman: "You lost me at 'one'. Ask for my 'words', if you'd like the list."
    > to the red house opposite the blue one
    Postman: "Exactly one person fits. Delivered."
    > to the doctor with a dog and not opposite a white one
    Postman: "One, and only one. Delivered."
    > to the man with the loudest one
    Postman: "Can't be anybody else, not today. Delivered."
    > to the oldest one
    Postman: "A pleasure to read. Delivered."
    > to the baker one door past the black terrier
    Postman: "I've checked it against every dog. Delivered."
    > sleep
    === Day 2 ===

      .--- written on the evening of day 1
      | A letter. I assumed that someone had died.
      |
      | I've prescribed the whole lane a brisk walk, in opposite directions. Don't
      | lend string to [the doctor past the house with the quietest pug]. I'll say
      | no more.
      |
      | I enclose the ladder that belongs to [the man past the loudest pug]. I
      | borrowed it for ten minutes, six years ago. Would you send it on?
      |
      | Yours, for the time being, Tobias Hatch
      | [the doctor opposite a blue door]
      '---

      .--- written on the evening of day 1
      | How lovely, a new neighbor! I read your envelope out to the kettle.
      |
      | Your handwriting suggests a cough. Keep warm. It's
      | [the man opposite the loudest terrier] who rings the church bell and runs
      | away.
      |
      | I enclose the umbrella that belongs to [the sailor before a blue door]. I
      | only took it because it was raining. Would you send it on?
      |
      | With love, Wilf Jessop
      | [the man past the black pug]
      '---

      .--- written on the evening of day 1
      | I don't know how you found me, but I have my theories.
      |
      | If you heard screaming last night, it was a jig. Don't lend string to
      | [the widow past a purple door]. I'll say no more.
      |
      | Burn this, Victor Ebbs
      | [the fiddler before the sailor opposite the loudest pug]
      '---

      .--- written on the evening of day 1
      | We haven't met. This will do instead.
      |
      | I've been in black for so long that I've lost the cat in the wardrobe. If
      | you write to [the widow with the quietest poodle], don't say that I asked
      | after her.
      |
      | Yours, Greta Mossop
      | [the widow with the white terrier]
      '---

      .--- written on the evening of day 1
      | You seem to know a great deal about where I live.
      |
      | Excuse the flour. Excuse also the currant. I nearly married
      | [the gardener opposite the black pug], but the proposal went to the wrong
      | dog.
      |
      | Burn this, Edith Nettle
      | [the baker opposite a red door]
      '---

    Postman: "News from last night. The black poodle has left
    [the man before a yellow door] and moved in with
    [the beekeeper past a red door]. It took its blanket. And
    [the sailor opposite the loudest pug] has painted the door yellow. It was
    blue."

    Parcels sent home: 0 of 7.
      The ladder is for [the man past the loudest pug], as of day 1.
      The umbrella is for [the sailor before a blue door], as of day 1.
    """

  expect_transcript(Game(1), transcript)
}

test "directions after the church or the pond describe the recipient" {
  transcript = """
    > to the widow before the pond without a dog
    Postman: "Nobody fits. I can find 'the pond', but not 'the widow before the
    pond without a dog'."
    > to the man past the church on the east side
    Postman: "Exactly one person fits. Delivered."
    > to the woman before the pond without a dog
    Postman: "One, and only one. Delivered."
    > to the widow before the pond with a poodle
    Postman: "Can't be anybody else, not today. Delivered."
    > sleep
    === Day 2 ===

      .--- written on the evening of day 1
      | I don't know how you found me, but I have my theories.
      |
      | I've knotted the washing line again, and now nobody can get the sheets
      | off. Don't lend string to
      | [the doctor past the house with the quietest pug]. I'll say no more.
      |
      | I enclose the ladder that belongs to [the man past the loudest pug]. I
      | borrowed it for ten minutes, six years ago. Would you send it on?
      |
      | Burn this, Osbert Wick
      | [the sailor before the doctor before the black poodle]
      '---

      .--- written on the evening of day 1
      | You seem to know a great deal about where I live.
      |
      | Today's loaves came out looking like the bishop. They sold by nine. You
      | might try [the beekeeper before the black terrier], who hasn't had a
      | letter since the flood.
      |
      | I enclose the umbrella that belongs to
      | [the gardener opposite the loudest terrier]. I only took it because it was
      | raining. Would you send it on?
      |
      | Burn this, June Okafor
      | [the baker opposite the house with the white poodle]
      '---

      .--- written on the evening of day 1
      | Dear stranger, your letter fell upon my mat like the first leaf of autumn.
      |
      | I've been in black for so long that I've lost the cat in the wardrobe.
      | Don't lend string to [the beekeeper past a red door]. I'll say no more.
      |
      | Ever your devoted servant, Hester Vane
      | [the woman with the quietest poodle]
      '---

    Postman: "News from last night. The white poodle has left
    [the widow with the purple door] and moved in with
    [the fiddler before the spaniel]. Both parties say that it's for the best. And
    [the doctor with the quietest terrier] has painted the door purple. It was
    blue."

    Parcels sent home: 0 of 7.
      The ladder is for [the man past the loudest pug], as of day 1.
      The umbrella is for [the gardener opposite the loudest terrier], as of day
      1.
    """

  expect_transcript(Game(1), transcript)
}

test "each refusal of an address, and of a line that's out of turn" {
  transcript = """
    > to
    Postman: "A blank envelope. Restful, but I can't deliver it."
    > to number 4
    Postman: "That's a house number, or near enough. We don't hold with them
    here."
    > to Greta Mossop
    Postman: "I don't do names. Anybody can have a name. What dog are they near?"
    > to the neighbor
    Postman: "The neighbor of whom? Or of what?"
    > to the church
    Postman: "That's addressed to a church. In my experience a church can't read."
    > to the widow opposite
    Postman: "It stops at 'opposite', and so must I. What comes next?"
    > to the widow with no one
    Postman: "You lost me at 'one'. Ask for my 'words', if you'd like the list."
    > to the neighbor of the pond without a dog
    Postman: "You lost me at 'without'. Ask for my 'words', if you'd like the
    list."
    > to the widow not nearest the pug
    Postman: "You lost me at 'nearest'. Ask for my 'words', if you'd like the
    list."
    > to the person{" before the pond".repeat(50)}
    Postman: "I stop reading at 200 words. It's in the regulations."
    > dunno
    Postman: "I didn't ask you anything."
    > never mind
    Postman: "I didn't ask you anything."
    > send hat to the oldest person
    You have no hat to send.
    Parcels sent home: 0 of 7.
      Write to someone, and you'll be given one.
    > quit
    Postman: "Leaving? I'll forward your post, if you can say what you're near."
    """

  expect_transcript(Game(1), transcript)
}
