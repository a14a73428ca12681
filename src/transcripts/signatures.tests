// How villagers sign. Keeping a signature mustn't change the gossip, the parcels or the news.
import ../game { Game }
import ../play { expect_transcript }

test "a second letter is signed like the first, and the book has its day" {
  transcript = """
    > to the oldest person: Hello!
    Postman: "Exactly one person fits. Delivered."
    > sleep
    === Day 2 ===

      .--- written on the evening of day 1
      | A letter. I assumed that someone had died. "Hello!", you say. I used to
      | think that way.
      |
      | Thirty years at sea, and I still can't sleep unless someone rocks the
      | house. Between ourselves,
      | [the man before the red door opposite the loudest collie] buys his prize
      | jam in town.
      |
      | I enclose the ladder that belongs to [the baker with the spotted terrier].
      | I borrowed it for ten minutes, six years ago. Would you send it on?
      |
      | Yours, for the time being, Dilys Pargeter
      | [the sailor with the white terrier]
      '---

    Postman: "News from last night. The spotted terrier has left
    [the man before the house with the loudest collie] and moved in with
    [the whistling beekeeper before a purple door]. It took its blanket. And
    [the fiddler before a green door] has painted the door purple. It was blue."

    Parcels sent home: 0 of 7.
      The ladder is for [the baker with the spotted terrier], as of day 1.
    > to the oldest person: Tea?
    Postman: "Exactly one person fits. Delivered."
    > sleep
    === Day 3 ===

      .--- written on the evening of day 2
      | Kind of you to write. It won't last. "Tea?", you say. I used to think that
      | way.
      |
      | The white terrier keeps looking over the hedge. I know that look. They say
      | that [the man with the spaniel] once lived somewhere with numbers. We
      | don't bring it up.
      |
      | I enclose the goose that belongs to
      | [the gardener opposite the loudest terrier]. Mind the front end. Would you
      | send it on?
      |
      | Yours, for the time being, Dilys Pargeter
      | [the sailor with the white terrier]
      '---

    Postman: "News from last night. The white collie has left
    [the tattooed beekeeper past a yellow door] and moved in with
    [the baker before the black terrier]. Nobody was consulted. And
    [the baker past the red door] has painted the door yellow. It was red."

    Parcels sent home: 0 of 7.
      The ladder is for [the baker with the spotted terrier], as of day 1.
      The goose is for [the gardener opposite the loudest terrier], as of day 2.
    > book
    Your address book ('reply NAME' uses the address as it stands):

      Dilys Pargeter, day 2: [the sailor with the white terrier]
    """

  expect_transcript(Game(4), transcript)
}

test "a reply copies out the same signature, from the latest day" {
  transcript = """
    > to the youngest person
    Postman: "Exactly one person fits. Delivered."
    > sleep
    === Day 2 ===

      .--- written on the evening of day 1
      | You seem to know a great deal about where I live.
      |
      | The bees swarmed into the church, and stayed for the sermon. I haven't
      | spoken to [the sailor before the baker opposite the white terrier] since
      | the business with the goose.
      |
      | I enclose the teapot that belongs to
      | [the widow opposite the black collie]. It was like that when I got it.
      | Would you send it on?
      |
      | Burn this, Osbert Wick
      | [the beekeeper with the green door]
      '---

    Postman: "News from last night. The white terrier has left
    [the gardener past the purple door past the poodle] and moved in with
    [the doctor with the purple door]. I'm told that it's about the sofa. And
    [the woman with the quietest collie] has painted the door purple. It was
    blue."

    Parcels sent home: 0 of 7.
      The teapot is for [the widow opposite the black collie], as of day 1.
    > reply Osbert: Tea?
    You copy out the address from day 1: [the beekeeper with the green door].
    Postman: "Exactly one person fits. Delivered."
    > sleep
    === Day 3 ===

      .--- written on the evening of day 2
      | You again. Interesting. And what exactly did you mean by "Tea?"?
      |
      | The paw print is from the spotted collie, who insisted. You might try
      | [the man before the quietest collie], who hasn't had a letter since the
      | flood.
      |
      | I enclose the umbrella that belongs to
      | [the sailor opposite the brown terrier]. I only took it because it was
      | raining. Would you send it on?
      |
      | Burn this, Osbert Wick
      | [the beekeeper with the green door]
      '---

    Postman: "News from last night. The black collie has left
    [the sailor with the yellow door] and moved in with
    [the baker opposite a green door]. It took its blanket. And
    [the sailor before the poodle] has painted the door yellow. It was purple."

    Parcels sent home: 0 of 7.
      The teapot is for [the widow opposite the black collie], as of day 1.
      The umbrella is for [the sailor opposite the brown terrier], as of day 2.
    > reply Osbert: Cake?
    You copy out the address from day 2: [the beekeeper with the green door].
    Postman: "Exactly one person fits. Delivered."
    > sleep
    === Day 4 ===

      .--- written on the evening of day 3
      | You again. Interesting. And what exactly did you mean by "Cake?"?
      |
      | The bees swarmed into the church, and stayed for the sermon. I hear that
      | [the widow past the house with the loudest collie] has been teaching a
      | duck to come to heel.
      |
      | Burn this, Osbert Wick
      | [the beekeeper with the green door]
      '---

    Postman: "News from last night. The spotted collie has left
    [the beekeeper opposite the fiddler past the spotted terrier] and moved in
    with [the woman with the poodle]. Both parties say that it's for the best. And
    [the doctor past the spaniel] has painted the door red. It was green."

    Parcels sent home: 0 of 7.
      The teapot is for [the widow opposite the black collie], as of day 1.
      The umbrella is for [the sailor opposite the brown terrier], as of day 2.
    > book
    Your address book ('reply NAME' uses the address as it stands):

      Osbert Wick, day 3: [the beekeeper with the green door]
    """

  expect_transcript(Game(8), transcript)
}

test "a signature is kept after a gap, whatever address was used" {
  transcript = """
    > to the oldest woman
    Postman: "Exactly one person fits. Delivered."
    > sleep
    === Day 2 ===

      .--- written on the evening of day 1
      | Welcome to the lane! I've already started knitting you something.
      |
      | The paw print is from the spotted terrier, who insisted. It's
      | [the sailor past the fiddler opposite the black pug] who rings the church
      | bell and runs away.
      |
      | I enclose the tuba that belongs to
      | [the baker before the house with the black pug]. I'd rather not say what I
      | wanted it for. Would you send it on?
      |
      | With love, Flora Quill
      | [the doctor past the quietest terrier]
      '---

    Postman: "News from last night. The black pug has left
    [the woman past the poodle] and moved in with
    [the woman before the purple door]. Nobody was consulted. And
    [the fiddler past a green door] has painted the door blue. It was green."

    Parcels sent home: 0 of 7.
      The tuba is for [the baker before the house with the black pug], as of day
      1.
    > sleep
    === Day 3 ===

    Postman: "News from last night. The spotted spaniel has left
    [the gardener with the red door] and moved in with
    [the woman opposite the loudest pug]. Both parties say that it's for the best.
    And [the fiddler past the green door opposite the black terrier] has painted
    the door purple. It was blue."

    Parcels sent home: 0 of 7.
      The tuba is for [the baker before the house with the black pug], as of day
      1.
    > to the freckled doctor: It's been a while.
    Postman: "Exactly one person fits. Delivered."
    > to the oldest woman
    Postman: "One, and only one. Delivered."
    > sleep
    === Day 4 ===

      .--- written on the evening of day 3
      | You again! I'm so glad. 2 letters in one day! You wrote "It's been a
      | while." and I've been smiling about it all day.
      |
      | Your handwriting suggests a cough. Keep warm. Ask
      | [the baker with the poodle] what she keeps in the shed.
      |
      | I enclose the clock that belongs to [the widow opposite a purple door]. It
      | has been looking at me. Would you send it on?
      |
      | With love, Flora Quill
      | [the doctor past the quietest terrier]
      '---

    Postman: "News from last night. The spotted spaniel has left
    [the woman past the brown terrier] and moved in with
    [the widow opposite the yellow door]. Both parties say that it's for the best.
    And [the widow before the white terrier] has painted the door purple. It was
    yellow."

    Parcels sent home: 0 of 7.
      The tuba is for [the baker before the house with the black pug], as of day
      1.
      The clock is for [the widow opposite a purple door], as of day 3.
    > book
    Your address book ('reply NAME' uses the address as it stands):

      Flora Quill, day 3: [the doctor past the quietest terrier]
    """

  expect_transcript(Game(13), transcript)
}

test "each villager keeps their own signature" {
  transcript = """
    > to the oldest man
    Postman: "Exactly one person fits. Delivered."
    > sleep
    === Day 2 ===

      .--- written on the evening of day 1
      | We haven't met. This will do instead.
      |
      | The paw print is from the white poodle, who insisted. They say that
      | [the baker with the green door] once lived somewhere with numbers. We
      | don't bring it up.
      |
      | I enclose the umbrella that belongs to
      | [the woman past the loudest poodle]. I only took it because it was
      | raining. Would you send it on?
      |
      | Yours, Ravi Anand
      | [the sailor opposite a green door]
      '---

    Postman: "News from last night. The black terrier has left
    [the woman past the blue door] and moved in with
    [the beekeeper opposite the house with the spaniel]. I'm told that it's about
    the sofa. And [the gardener past the sailor past the quietest terrier] has
    painted the door red. It was green."

    Parcels sent home: 0 of 7.
      The umbrella is for [the woman past the loudest poodle], as of day 1.
    > to the youngest woman
    Postman: "Exactly one person fits. Delivered."
    > to the oldest man
    Postman: "One, and only one. Delivered."
    > sleep
    === Day 3 ===

      .--- written on the evening of day 2
      | How lovely, a new neighbor! I read your envelope out to the kettle.
      |
      | If this page hums, open it outdoors. Don't lend string to
      | [the gardener before the house with the collie]. I'll say no more.
      |
      | I enclose the teapot that belongs to [the doctor past a red door]. It was
      | like that when I got it. Would you send it on?
      |
      | With love, Kitty Sallow
      | [the beekeeper past the spaniel]
      '---

      .--- written on the evening of day 2
      | Yours to hand.
      |
      | Pond calm today, with a light duck from the southwest. Between ourselves,
      | [the woman with the black terrier] buys her prize jam in town.
      |
      | Yours, Ravi Anand
      | [the sailor opposite a green door]
      '---

    Postman: "News from last night. The brown poodle has left
    [the woman opposite the brown terrier] and moved in with
    [the woman past the blue door]. There was talk of sausages. And
    [the doctor before a green door] has painted the door purple. It was green."

    Parcels sent home: 0 of 7.
      The umbrella is for [the woman past the loudest poodle], as of day 1.
      The teapot is for [the doctor past a red door], as of day 2.
    > to the youngest woman
    Postman: "Exactly one person fits. Delivered."
    > sleep
    === Day 4 ===

      .--- written on the evening of day 3
      | You again! I'm so glad.
      |
      | I've told the bees about you. They're thinking it over. Have you written
      | to [the freckled widow with the red door]? I believe that she waits by the
      | door.
      |
      | With love, Kitty Sallow
      | [the beekeeper past the spaniel]
      '---

    Postman: "News from last night. The black terrier has left
    [the gardener opposite the house with the spaniel] and moved in with
    [the gardener past the white poodle]. No reason was given. And
    [the baker past the widow opposite the collie] has painted the door blue. It
    was red."

    Parcels sent home: 0 of 7.
      The umbrella is for [the woman past the loudest poodle], as of day 1.
      The teapot is for [the doctor past a red door], as of day 2.
    > book
    Your address book ('reply NAME' uses the address as it stands):

      Ravi Anand, day 2: [the sailor opposite a green door]
      Kitty Sallow, day 3: [the beekeeper past the spaniel]
    """

  expect_transcript(Game(22), transcript)
}

test "a signature is kept in answer to a parcel in the hard game" {
  transcript = """
    > to the oldest person
    Postman: "Exactly one person fits. Delivered."
    > sleep
    === Day 2 ===

      .--- written on the evening of day 1
      | Welcome to the lane! I've already started knitting you something.
      |
      | The spotted terrier keeps looking over the hedge. I know that look. Have
      | you written to [the man opposite the brown terrier]? I believe that he
      | waits by the door.
      |
      | I enclose the clock that belongs to
      | [the bespectacled baker past the yellow door]. It has been looking at me.
      | Would you send it on?
      |
      | With love, Agnes Thrupp
      | [the beekeeper before the spotted collie]
      '---

    Postman: "News from last night. The white spaniel has left
    [the fiddler opposite the quietest terrier] and moved in with
    [the gardener before the blue door opposite the black terrier]. It went
    through the hedge, and didn't look back. And
    [the doctor past the loudest terrier] has painted the door green. It was
    purple."

    Parcels sent home: 0 of 7. Purse: 12p.
      The clock is for [the bespectacled baker past the yellow door], as of day 1.
    > send clock to the oldest person
    Postman: "Exactly one person fits. Delivered."
    Postage: 2p. Purse: 10p.
    > sleep
    === Day 3 ===

      .--- written on the evening of day 2
      | You again! I'm so glad.
      |
      | This clock isn't mine, so I'm sending it back. It belongs to
      | [the baker with the purple door].
      |
      | The bees swarmed into the church, and stayed for the sermon. I hear that
      | [the gardener past the brown collie] has been teaching a duck to come to
      | heel.
      |
      | I enclose the teapot that belongs to
      | [the man before the widow before the pug]. It was like that when I got it.
      | Would you send it on?
      |
      | With love, Agnes Thrupp
      | [the beekeeper before the spotted collie]
      '---

    Postman: "News from last night. The white spaniel has left
    [the gardener opposite a green door] and moved in with
    [the man opposite the loudest collie]. I'm told that it's about the sofa. And
    [the widow before the beekeeper opposite the pug] has painted the door red. It
    was purple."

    Parcels sent home: 0 of 7. Purse: 16p.
      The clock is for [the baker with the purple door], as of day 2.
      The teapot is for [the man before the widow before the pug], as of day 2.
    > book
    Your address book ('reply NAME' uses the address as it stands):

      Agnes Thrupp, day 2: [the beekeeper before the spotted collie]
    """

  expect_transcript(Game(23, is_hard: true), transcript)
}

test "a stale signature sends a reply to somebody else, and is then replaced" {
  transcript = """
    > to the oldest person
    Postman: "Exactly one person fits. Delivered."
    > sleep
    === Day 2 ===

      .--- written on the evening of day 1
      | Letter received. So you're the new one.
      |
      | I've been in black for so long that I've lost the cat in the wardrobe. If
      | you write to [the man opposite the spaniel], don't say that I asked after
      | him.
      |
      | I enclose the ladder that belongs to
      | [the gardener opposite the black pug]. I borrowed it for ten minutes, six
      | years ago. Would you send it on?
      |
      | Yours, Greta Mossop
      | [the woman past the spaniel]
      '---

    Postman: "News from last night. The white spaniel has left
    [the sailor past the red door past the brown terrier] and moved in with
    [the doctor before a purple door]. I'm told that it's about the sofa. And
    [the doctor before the house with the loudest poodle] has painted the door
    yellow. It was blue."

    Parcels sent home: 0 of 7.
      The ladder is for [the gardener opposite the black pug], as of day 1.
    > reply Mossop: Dear Greta
    You copy out the address from day 1: [the woman past the spaniel].
    Postman: "Exactly one person fits. Delivered."
    > to the oldest person
    Postman: "One, and only one. Delivered."
    > sleep
    === Day 3 ===

      .--- written on the evening of day 2
      | Welcome to the lane! I've already started knitting you something. You
      | wrote "Dear Greta" and I've been smiling about it all day. I think that
      | address used to mean [the widow with the loudest terrier], but today it's
      | me, and I'm thrilled.
      |
      | I planted leeks. I don't know what these are. If you write to
      | [the widow with the white poodle], don't say that I asked after her.
      |
      | I enclose the umbrella that belongs to
      | [the gardener opposite the quietest pug]. I only took it because it was
      | raining. Would you send it on?
      |
      | With love, Kitty Sallow
      | [the gardener before the white poodle]
      '---

      .--- written on the evening of day 2
      | You write a lot.
      |
      | I've been in black for so long that I've lost the cat in the wardrobe. I
      | hear that [the man before the loudest poodle] has been teaching a duck to
      | come to heel.
      |
      | Yours, Greta Mossop
      | [the widow with the white terrier]
      '---

    Postman: "News from last night. The black poodle has left
    [the fiddler before the blue door before the white terrier] and moved in with
    [the baker before the loudest pug]. Both parties say that it's for the best.
    And [the doctor past a yellow door] has painted the door blue. It was red."

    Parcels sent home: 0 of 7.
      The ladder is for [the gardener opposite the black pug], as of day 1.
      The umbrella is for [the gardener opposite the quietest pug], as of day 2.
    > book
    Your address book ('reply NAME' uses the address as it stands):

      Greta Mossop, day 2: [the widow with the white terrier]
      Kitty Sallow, day 2: [the gardener before the white poodle]
    """

  expect_transcript(Game(1), transcript)
}
