// How villagers sign. Keeping a signature mustn't change the gossip, the parcels or the news.
import ../game { Game }
import ../transcripts { expect_whole_game }

test "a stale signature sends a reply to somebody else, and is then replaced" {
  transcript = """
    > to the oldest person
    Postman: "Exactly one person fits. Delivered."
    > sleep
    === Day 2 ===

      .--- written on the evening of day 1
      | Letter received. So you're the new one.
      |
      | I've been in black for so long that I've lost the cat in the wardrobe. If
      | you write to [the man opposite the spaniel], don't say that I asked after
      | him.
      |
      | I enclose the ladder that belongs to
      | [the gardener opposite the black pug]. I borrowed it for ten minutes, six
      | years ago. Would you send it on?
      |
      | Yours, Greta Mossop
      | [the woman past the spaniel]
      '---

    Postman: "News from last night. The white spaniel has left
    [the sailor past the red door past the brown terrier] and moved in with
    [the doctor before a purple door]. I'm told that it's about the sofa. And
    [the doctor before the house with the loudest poodle] has painted the door
    yellow. It was blue."

    Parcels sent home: 0 of 7.
      The ladder is for [the gardener opposite the black pug], as of day 1.
    > reply Mossop: Dear Greta
    You copy out the address from day 1: [the woman past the spaniel].
    Postman: "Exactly one person fits. Delivered."
    > to the oldest person
    Postman: "One, and only one. Delivered."
    > sleep
    === Day 3 ===

      .--- written on the evening of day 2
      | Welcome to the lane! I've already started knitting you something. You
      | wrote "Dear Greta" and I've been smiling about it all day. I think that
      | address used to mean [the widow with the loudest terrier], but today it's
      | me, and I'm thrilled.
      |
      | I planted leeks. I don't know what these are. If you write to
      | [the widow with the white poodle], don't say that I asked after her.
      |
      | I enclose the umbrella that belongs to
      | [the gardener opposite the quietest pug]. I only took it because it was
      | raining. Would you send it on?
      |
      | With love, Kitty Sallow
      | [the gardener before the white poodle]
      '---

      .--- written on the evening of day 2
      | You write a lot.
      |
      | I've been in black for so long that I've lost the cat in the wardrobe. I
      | hear that [the man before the loudest poodle] has been teaching a duck to
      | come to heel.
      |
      | Yours, Greta Mossop
      | [the widow with the white terrier]
      '---

    Postman: "News from last night. The black poodle has left
    [the fiddler before the blue door before the white terrier] and moved in with
    [the baker before the loudest pug]. Both parties say that it's for the best.
    And [the doctor past a yellow door] has painted the door blue. It was red."

    Parcels sent home: 0 of 7.
      The ladder is for [the gardener opposite the black pug], as of day 1.
      The umbrella is for [the gardener opposite the quietest pug], as of day 2.
    > book
    Your address book ('reply NAME' uses the address as it stands):

      Greta Mossop, day 2: [the widow with the white terrier]
      Kitty Sallow, day 2: [the gardener before the white poodle]
    """

  expect_whole_game(Game(1), transcript)
}
