// How parcels arrive, and how they're sent in the ordinary game.
import ../game { Game }
import ../play { expect_transcript, second_day }

test "the first replies bring two parcels, which other transcripts take as their second day" {
  is_hard = each(false, true)
  purse = if is_hard { " Purse: 12p." } else { "" }
  transcript = """
    > to the house opposite the black terrier
    Postman: "Exactly one person fits. Delivered."
    > to the oldest person
    Postman: "One, and only one. Delivered."
    > sleep
    === Day 2 ===

      .--- written on the evening of day 1
      | How lovely, a new neighbor! I read your envelope out to the kettle.
      |
      | I've prescribed the whole lane a brisk walk, in opposite directions. If
      | you write to [the man opposite the spaniel], don't say that I asked after
      | him.
      |
      | I enclose the ladder that belongs to
      | [the gardener opposite the black pug]. I borrowed it for ten minutes, six
      | years ago. Would you send it on?
      |
      | With love, Wilf Jessop
      | [the doctor opposite the black terrier]
      '---

      .--- written on the evening of day 1
      | Letter received. So you're the new one.
      |
      | I write with the white terrier asleep on my arm, hence the slope. I hear
      | that [the gardener opposite the loudest terrier] has been teaching a duck
      | to come to heel.
      |
      | I enclose the umbrella that belongs to
      | [the beekeeper with the purple door]. I only took it because it was
      | raining. Would you send it on?
      |
      | Yours, Greta Mossop
      | [the widow past a blue door]
      '---

    Postman: "News from last night. The black pug has left
    [the man opposite the beekeeper before the black terrier] and moved in with
    [the widow with the white terrier]. I'm told that it's about the sofa. And
    [the baker opposite the quietest terrier] has painted the door red. It was
    green."

    Parcels sent home: 0 of 7.{purse}
      The ladder is for [the gardener opposite the black pug], as of day 1.
      The umbrella is for [the beekeeper with the purple door], as of day 1.
    """

  expect_transcript(Game(1, is_hard), transcript)
}

test "the ordinary game has no advice, no forbidden words and no purse" {
  transcript = """
    > advice ladder
    That isn't a command. Try 'to ADDRESS', 'send ITEM to ADDRESS' or 'help'.
    > send umbrella to the beekeeper with the purple door
    Postman: "Exactly one person fits. Delivered."
    > parcels
    Parcels sent home: 0 of 7.
      The ladder is for [the gardener opposite the black pug], as of day 1.
      The umbrella is for [the beekeeper with the purple door], as of day 1.
    """

  expect_transcript(second_day(is_hard: false), transcript)
}
