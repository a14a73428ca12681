// Games that are played to the end, and the hard game's rating.
import ../game { Game }
import ../play { expect_transcript }

test "the ordinary ending counts days, wrong doors and neighbors, and comes once" {
  transcript = """
    > to the oldest person
    Postman: "Exactly one person fits. Delivered."
    > to the youngest person
    Postman: "One, and only one. Delivered."
    > sleep
    === Day 2 ===

      .--- written on the evening of day 1
      | I don't know how you found me, but I have my theories.
      |
      | I write with the brown terrier asleep on my arm, hence the slope. I
      | haven't spoken to [the beekeeper with the blue door] since the business
      | with the goose.
      |
      | I enclose the hat that belongs to
      | [the doctor before the house with the loudest terrier]. It blew in, and I
      | let it stay too long. Would you send it on?
      |
      | Burn this, Victor Ebbs
      | [the gardener before the white terrier]
      '---

      .--- written on the evening of day 1
      | Dear stranger, your letter fell upon my mat like the first leaf of autumn.
      |
      | The spotted terrier ate your stamp, and seems to be going somewhere. Have
      | you written to [the woman before the poodle]? I believe that she waits by
      | the door.
      |
      | I enclose the clock that belongs to [the doctor with the quietest collie].
      | It has been looking at me. Would you send it on?
      |
      | Ever your devoted servant, Magnus Fell
      | [the beekeeper with the loudest terrier]
      '---

    Postman: "News from last night. The white terrier has left
    [the woman past a green door] and moved in with
    [the baker past a purple door]. Both parties say that it's for the best. And
    [the man past a purple door] has painted the door green. It was blue."

    Parcels sent home: 0 of 7.
      The hat is for [the doctor before the house with the loudest terrier], as of
      day 1.
      The clock is for [the doctor with the quietest collie], as of day 1.
    > send hat to the oldest person
    Postman: "Exactly one person fits. Delivered."
    > send the clock to the tattooed doctor
    Postman: "One, and only one. Delivered."
    > sleep
    === Day 3 ===

      .--- written on the evening of day 2
      | I held this one up to the light first.
      |
      | This hat isn't mine, so I'm sending it back. It belongs to
      | [the woman past the house with the brown terrier].
      |
      | The slugs and I have agreed on a border. You might try
      | [the woman past the black collie], who hasn't had a letter since the
      | flood.
      |
      | Burn this, Victor Ebbs
      | [the gardener past the brown collie]
      '---

      .--- written on the evening of day 2
      | How lovely, a new neighbor! I read your envelope out to the kettle.
      |
      | My clock! So that's the time. I'm terribly late. Thank you.
      |
      | I've prescribed the whole lane a brisk walk, in opposite directions. Ask
      | [the beekeeper past the baker past the white terrier] what he keeps in the
      | shed.
      |
      | I enclose the umbrella that belongs to
      | [the sailor opposite the white terrier]. I only took it because it was
      | raining. Would you send it on?
      |
      | With love, Flora Quill
      | [the doctor opposite a yellow door]
      '---

    Postman: "News from last night. The white terrier has left
    [the baker opposite the brown collie] and moved in with
    [the baker opposite a blue door]. It took its blanket. And
    [the widow past the quietest terrier] has painted the door red. It was
    purple."

    Parcels sent home: 1 of 7.
      The hat is for [the woman past the house with the brown terrier], as of day
      2.
      The umbrella is for [the sailor opposite the white terrier], as of day 2.
    > send the hat to the freckled doctor
    Postman: "Exactly one person fits. Delivered."
    > send the umbrella to the freckled sailor
    Postman: "One, and only one. Delivered."
    > sleep
    === Day 4 ===

      .--- written on the evening of day 3
      | You seem to know a great deal about where I live.
      |
      | My hat! People will know me again. Thank you.
      |
      | Nobody's been ill since March, and I'm starting to take it personally. I
      | nearly married [the sailor with the purple door], but the proposal went to
      | the wrong dog.
      |
      | I enclose the teapot that belongs to [the fiddler with the blue door]. It
      | was like that when I got it. Would you send it on?
      |
      | Burn this, June Okafor
      | [the doctor opposite the poodle]
      '---

      .--- written on the evening of day 3
      | Welcome to the lane! I've already started knitting you something.
      |
      | My umbrella! I've been damp since Easter. Thank you.
      |
      | I've knotted the washing line again, and now nobody can get the sheets
      | off. Between ourselves,
      | [the beekeeper before the fiddler opposite the loudest terrier] buys his
      | prize jam in town.
      |
      | I enclose the tuba that belongs to
      | [the baker before the house with the spaniel]. I'd rather not say what I
      | wanted it for. Would you send it on?
      |
      | With love, Percy Gudgeon
      | [the sailor before the brown terrier]
      '---

    Postman: "News from last night. The brown terrier has left
    [the gardener past a green door] and moved in with
    [the freckled sailor past a yellow door]. I'm told that it's about the sofa.
    And [the woman opposite the poodle] has painted the door green. It was blue."

    Parcels sent home: 3 of 7.
      The teapot is for [the fiddler with the blue door], as of day 3.
      The tuba is for [the baker before the house with the spaniel], as of day 3.
    > send the teapot to the sunburnt fiddler
    Postman: "Exactly one person fits. Delivered."
    > send the tuba to the barefoot baker
    Postman: "One, and only one. Delivered."
    > sleep
    === Day 5 ===

      .--- written on the evening of day 4
      | Dear stranger, your letter fell upon my mat like the first leaf of autumn.
      |
      | My teapot! It's still warm. How is it still warm? Thank you.
      |
      | If you heard screaming last night, it was a jig. Have you written to
      | [the baker before a green door]? I believe that he waits by the door.
      |
      | I enclose the goose that belongs to [the woman before a blue door]. Mind
      | the front end. Would you send it on?
      |
      | Ever your devoted servant, Silas Bream
      | [the man opposite the house with the spotted terrier]
      '---

      .--- written on the evening of day 4
      | How lovely, a new neighbor! I read your envelope out to the kettle.
      |
      | My tuba! There's a nest in it, but no matter. Thank you.
      |
      | Excuse the flour. Excuse also the currant. I haven't spoken to
      | [the widow with the yellow door] since the business with the goose.
      |
      | I enclose the ladder that belongs to [the woman past the spaniel]. I
      | borrowed it for ten minutes, six years ago. Would you send it on?
      |
      | With love, Kitty Sallow
      | [the baker before the red door]
      '---

    Postman: "News from last night. The brown terrier has left
    [the sailor past the pug] and moved in with
    [the doctor opposite the house with the poodle]. There was talk of sausages.
    And [the freckled sailor before a green door] has painted the door yellow. It
    was green."

    Parcels sent home: 5 of 7.
      The goose is for [the woman before a blue door], as of day 4.
      The ladder is for [the woman past the spaniel], as of day 4.
    > send the goose to the bespectacled gardener
    Postman: "Exactly one person fits. Delivered."
    > send the ladder to the sunburnt baker
    Postman: "One, and only one. Delivered."
    > sleep
    === Day 6 ===

      .--- written on the evening of day 5
      | I don't know how you found me, but I have my theories.
      |
      | My goose! She hasn't changed. I write this from the wardrobe. Thank you.
      |
      | I planted leeks. I don't know what these are. Ask
      | [the baker opposite a green door] what he keeps in the shed.
      |
      | Burn this, Edith Nettle
      | [the gardener opposite a green door]
      '---

      .--- written on the evening of day 5
      | So you've moved here. I'm sorry.
      |
      | My ladder! Now I can get down off the roof. Thank you.
      |
      | The sourdough has got out again. It's [the woman before a green door] who
      | rings the church bell and runs away.
      |
      | Yours, for the time being, Ida Crake
      | [the woman past the red door past the quietest terrier]
      '---

    Postman: "News from last night. The spotted terrier has left
    [the barefoot beekeeper past the doctor opposite the poodle] and moved in with
    [the woman before the house with the poodle]. Both parties say that it's for
    the best. And [the fiddler with the loudest collie] has painted the door
    purple. It was yellow."

    Postman: "One more thing. Nobody here has anything of anyone else's, for the
    first time on record. So the parish has met, and voted you an address. You are
    the one over the post office who gives things back. I've checked, and exactly
    one person fits."

    You've sent every parcel home, in 5 days and with 1 wrong door, and you know 9
    of your 16 neighbors. Stay and write for as long as you like.
    > parcels
    Parcels sent home: 7 of 7.
    > sleep
    === Day 7 ===

    Postman: "News from last night. The white terrier has left
    [the woman opposite a blue door] and moved in with
    [the gardener opposite a green door]. Both parties say that it's for the best.
    And [the beekeeper opposite a green door] has painted the door red. It was
    green."
    """

  expect_transcript(Game(5), transcript)
}
