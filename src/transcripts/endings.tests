// Games that are played to the end, and the hard game's rating.
import ../game { Game }
import ../play { expect_transcript }

test "the ordinary ending counts days, wrong doors and neighbors, and comes once" {
  transcript = """
    > to the oldest person
    Postman: "Exactly one person fits. Delivered."
    > to the youngest person
    Postman: "One, and only one. Delivered."
    > sleep
    === Day 2 ===

      .--- written on the evening of day 1
      | I don't know how you found me, but I have my theories.
      |
      | I write with the brown terrier asleep on my arm, hence the slope. I
      | haven't spoken to [the beekeeper with the blue door] since the business
      | with the goose.
      |
      | I enclose the hat that belongs to
      | [the doctor before the house with the loudest terrier]. It blew in, and I
      | let it stay too long. Would you send it on?
      |
      | Burn this, Victor Ebbs
      | [the gardener before the white terrier]
      '---

      .--- written on the evening of day 1
      | Dear stranger, your letter fell upon my mat like the first leaf of autumn.
      |
      | The spotted terrier ate your stamp, and seems to be going somewhere. Have
      | you written to [the woman before the poodle]? I believe that she waits by
      | the door.
      |
      | I enclose the clock that belongs to [the doctor with the quietest collie].
      | It has been looking at me. Would you send it on?
      |
      | Ever your devoted servant, Magnus Fell
      | [the beekeeper with the loudest terrier]
      '---

    Postman: "News from last night. The white terrier has left
    [the woman past a green door] and moved in with
    [the baker past a purple door]. Both parties say that it's for the best. And
    [the man past a purple door] has painted the door green. It was blue."

    Parcels sent home: 0 of 7.
      The hat is for [the doctor before the house with the loudest terrier], as of
      day 1.
      The clock is for [the doctor with the quietest collie], as of day 1.
    > send hat to the oldest person
    Postman: "Exactly one person fits. Delivered."
    > send the clock to the tattooed doctor
    Postman: "One, and only one. Delivered."
    > sleep
    === Day 3 ===

      .--- written on the evening of day 2
      | I held this one up to the light first.
      |
      | This hat isn't mine, so I'm sending it back. It belongs to
      | [the woman past the house with the brown terrier].
      |
      | The slugs and I have agreed on a border. You might try
      | [the woman past the black collie], who hasn't had a letter since the
      | flood.
      |
      | Burn this, Victor Ebbs
      | [the gardener past the brown collie]
      '---

      .--- written on the evening of day 2
      | How lovely, a new neighbor! I read your envelope out to the kettle.
      |
      | My clock! So that's the time. I'm terribly late. Thank you.
      |
      | I've prescribed the whole lane a brisk walk, in opposite directions. Ask
      | [the beekeeper past the baker past the white terrier] what he keeps in the
      | shed.
      |
      | I enclose the umbrella that belongs to
      | [the sailor opposite the white terrier]. I only took it because it was
      | raining. Would you send it on?
      |
      | With love, Flora Quill
      | [the doctor opposite a yellow door]
      '---

    Postman: "News from last night. The white terrier has left
    [the baker opposite the brown collie] and moved in with
    [the baker opposite a blue door]. It took its blanket. And
    [the widow past the quietest terrier] has painted the door red. It was
    purple."

    Parcels sent home: 1 of 7.
      The hat is for [the woman past the house with the brown terrier], as of day
      2.
      The umbrella is for [the sailor opposite the white terrier], as of day 2.
    > send the hat to the freckled doctor
    Postman: "Exactly one person fits. Delivered."
    > send the umbrella to the freckled sailor
    Postman: "One, and only one. Delivered."
    > sleep
    === Day 4 ===

      .--- written on the evening of day 3
      | You seem to know a great deal about where I live.
      |
      | My hat! People will know me again. Thank you.
      |
      | Nobody's been ill since March, and I'm starting to take it personally. I
      | nearly married [the sailor with the purple door], but the proposal went to
      | the wrong dog.
      |
      | I enclose the teapot that belongs to [the fiddler with the blue door]. It
      | was like that when I got it. Would you send it on?
      |
      | Burn this, June Okafor
      | [the doctor opposite the poodle]
      '---

      .--- written on the evening of day 3
      | Welcome to the lane! I've already started knitting you something.
      |
      | My umbrella! I've been damp since Easter. Thank you.
      |
      | I've knotted the washing line again, and now nobody can get the sheets
      | off. Between ourselves,
      | [the beekeeper before the fiddler opposite the loudest terrier] buys his
      | prize jam in town.
      |
      | I enclose the tuba that belongs to
      | [the baker before the house with the spaniel]. I'd rather not say what I
      | wanted it for. Would you send it on?
      |
      | With love, Percy Gudgeon
      | [the sailor before the brown terrier]
      '---

    Postman: "News from last night. The brown terrier has left
    [the gardener past a green door] and moved in with
    [the freckled sailor past a yellow door]. I'm told that it's about the sofa.
    And [the woman opposite the poodle] has painted the door green. It was blue."

    Parcels sent home: 3 of 7.
      The teapot is for [the fiddler with the blue door], as of day 3.
      The tuba is for [the baker before the house with the spaniel], as of day 3.
    > send the teapot to the sunburnt fiddler
    Postman: "Exactly one person fits. Delivered."
    > send the tuba to the barefoot baker
    Postman: "One, and only one. Delivered."
    > sleep
    === Day 5 ===

      .--- written on the evening of day 4
      | Dear stranger, your letter fell upon my mat like the first leaf of autumn.
      |
      | My teapot! It's still warm. How is it still warm? Thank you.
      |
      | If you heard screaming last night, it was a jig. Have you written to
      | [the baker before a green door]? I believe that he waits by the door.
      |
      | I enclose the goose that belongs to [the woman before a blue door]. Mind
      | the front end. Would you send it on?
      |
      | Ever your devoted servant, Silas Bream
      | [the man opposite the house with the spotted terrier]
      '---

      .--- written on the evening of day 4
      | How lovely, a new neighbor! I read your envelope out to the kettle.
      |
      | My tuba! There's a nest in it, but no matter. Thank you.
      |
      | Excuse the flour. Excuse also the currant. I haven't spoken to
      | [the widow with the yellow door] since the business with the goose.
      |
      | I enclose the ladder that belongs to [the woman past the spaniel]. I
      | borrowed it for ten minutes, six years ago. Would you send it on?
      |
      | With love, Kitty Sallow
      | [the baker before the red door]
      '---

    Postman: "News from last night. The brown terrier has left
    [the sailor past the pug] and moved in with
    [the doctor opposite the house with the poodle]. There was talk of sausages.
    And [the freckled sailor before a green door] has painted the door yellow. It
    was green."

    Parcels sent home: 5 of 7.
      The goose is for [the woman before a blue door], as of day 4.
      The ladder is for [the woman past the spaniel], as of day 4.
    > send the goose to the bespectacled gardener
    Postman: "Exactly one person fits. Delivered."
    > send the ladder to the sunburnt baker
    Postman: "One, and only one. Delivered."
    > sleep
    === Day 6 ===

      .--- written on the evening of day 5
      | I don't know how you found me, but I have my theories.
      |
      | My goose! She hasn't changed. I write this from the wardrobe. Thank you.
      |
      | I planted leeks. I don't know what these are. Ask
      | [the baker opposite a green door] what he keeps in the shed.
      |
      | Burn this, Edith Nettle
      | [the gardener opposite a green door]
      '---

      .--- written on the evening of day 5
      | So you've moved here. I'm sorry.
      |
      | My ladder! Now I can get down off the roof. Thank you.
      |
      | The sourdough has got out again. It's [the woman before a green door] who
      | rings the church bell and runs away.
      |
      | Yours, for the time being, Ida Crake
      | [the woman past the red door past the quietest terrier]
      '---

    Postman: "News from last night. The spotted terrier has left
    [the barefoot beekeeper past the doctor opposite the poodle] and moved in with
    [the woman before the house with the poodle]. Both parties say that it's for
    the best. And [the fiddler with the loudest collie] has painted the door
    purple. It was yellow."

    Postman: "One more thing. Nobody here has anything of anyone else's, for the
    first time on record. So the parish has met, and voted you an address. You are
    the one over the post office who gives things back. I've checked, and exactly
    one person fits."

    You've sent every parcel home, in 5 days and with 1 wrong door, and you know 9
    of your 16 neighbors. Stay and write for as long as you like.
    > parcels
    Parcels sent home: 7 of 7.
    > sleep
    === Day 7 ===

    Postman: "News from last night. The white terrier has left
    [the woman opposite a blue door] and moved in with
    [the gardener opposite a green door]. Both parties say that it's for the best.
    And [the beekeeper opposite a green door] has painted the door red. It was
    green."
    """

  expect_transcript(Game(5), transcript)
}

test "28p makes a Postmaster" {
  transcript = """
    > to the oldest person
    Postman: "Exactly one person fits. Delivered."
    > to the youngest person
    Postman: "One, and only one. Delivered."
    > sleep
    === Day 2 ===

      .--- written on the evening of day 1
      | A letter. I assumed that someone had died.
      |
      | Today's loaves came out looking like the bishop. They sold by nine. I hear
      | that [the widow past the brown poodle] has been teaching a duck to come to
      | heel.
      |
      | I enclose the teapot that belongs to [the man with the spaniel]. It was
      | like that when I got it. Would you send it on?
      |
      | Yours, for the time being, Tobias Hatch
      | [the man before the yellow door opposite the pug]
      '---

      .--- written on the evening of day 1
      | You seem to know a great deal about where I live.
      |
      | Excuse the flour. Excuse also the currant. I nearly married
      | [the beekeeper past the spaniel], but the proposal went to the wrong dog.
      |
      | I enclose the clock that belongs to
      | [the woman opposite the baker before the loudest poodle]. It has been
      | looking at me. Would you send it on?
      |
      | Burn this, Osbert Wick
      | [the baker with the loudest poodle]
      '---

    Postman: "News from last night. The spotted terrier has left
    [the gardener opposite the sailor past the pug] and moved in with
    [the baker before the loudest poodle]. Both parties say that it's for the
    best. And [the baker past the collie] has painted the door blue. It was
    yellow."

    Parcels sent home: 0 of 7. Purse: 12p.
      The teapot is for [the man with the spaniel], as of day 1.
      The clock is for [the woman opposite the baker before the loudest poodle],
      as of day 1.
    > send teapot to the man past the church
    Postman: "Exactly one person fits. Delivered."
    Postage: 3p. Purse: 9p.
    > send clock to the person opposite the collie
    Postman: "One, and only one. Delivered."
    Postage: 3p. Purse: 6p.
    > sleep
    === Day 3 ===

      .--- written on the evening of day 2
      | Dear stranger, to be described so exactly! I had to sit down.
      |
      | My teapot! It's still warm. How is it still warm? Thank you.
      |
      | I've prescribed the whole lane a brisk walk, in opposite directions. You
      | might try [the man before the blue door before the loudest terrier], who
      | hasn't had a letter since the flood.
      |
      | I enclose the umbrella that belongs to
      | [the beekeeper before the yellow door before the pug]. I only took it
      | because it was raining. Would you send it on?
      |
      | Ever your devoted servant, Magnus Fell
      | [the whistling doctor opposite a red door]
      '---

      .--- written on the evening of day 2
      | How lovely, a new neighbor! I read your envelope out to the kettle.
      |
      | My clock! So that's the time. I'm terribly late. Thank you.
      |
      | I've been in black for so long that I've lost the cat in the wardrobe. I
      | saw [the freckled widow before the house with the black terrier] at the
      | pond at midnight, measuring it.
      |
      | I enclose the hat that belongs to
      | [the fiddler opposite the baker past the spotted terrier]. It blew in, and
      | I let it stay too long. Would you send it on?
      |
      | With love, Flora Quill
      | [the woman opposite the loudest terrier]
      '---

    Postman: "News from last night. The spotted poodle has left
    [the woman before the yellow door before the black terrier] and moved in with
    [the gardener before the collie]. It took its blanket. And
    [the fiddler opposite the spaniel] has painted the door yellow. It was red."

    Parcels sent home: 2 of 7. Purse: 12p.
      The umbrella is for [the beekeeper before the yellow door before the pug],
      as of day 2.
      The hat is for [the fiddler opposite the baker past the spotted terrier], as
      of day 2.
    > send umbrella to the person opposite the spotted poodle
    Postman: "Exactly one person fits. Delivered."
    Postage: 4p. Purse: 8p.
    > send hat to the youngest woman
    Postman: "One, and only one. Delivered."
    Postage: 2p. Purse: 6p.
    > sleep
    === Day 4 ===

      .--- written on the evening of day 3
      | How lovely, a new neighbor! I read your envelope out to the kettle.
      |
      | My umbrella! I've been damp since Easter. Thank you.
      |
      | If this page hums, open it outdoors. It's
      | [the freckled gardener opposite a yellow door] who rings the church bell
      | and runs away.
      |
      | I enclose the ladder that belongs to
      | [the freckled baker with the blue door]. I borrowed it for ten minutes,
      | six years ago. Would you send it on?
      |
      | With love, Wilf Jessop
      | [the beekeeper before a yellow door]
      '---

      .--- written on the evening of day 3
      | Letter received. So you're the new one.
      |
      | My hat! People will know me again. Thank you.
      |
      | I've been paid for Saturday's dance, on condition that I stay at home.
      | It's [the man past the yellow door opposite the loudest poodle] who rings
      | the church bell and runs away.
      |
      | I enclose the goose that belongs to [the gardener before the collie]. Mind
      | the front end. Would you send it on?
      |
      | Yours, Beatrix Oddie
      | [the fiddler past the yellow door opposite the collie]
      '---

    Postman: "News from last night. The spotted collie has left
    [the baker before the loudest poodle] and moved in with
    [the woman past the spaniel]. Nobody was consulted. And
    [the freckled widow opposite a blue door] has painted the door red. It was
    yellow."

    Parcels sent home: 4 of 7. Purse: 12p.
      The ladder is for [the freckled baker with the blue door], as of day 3.
      The goose is for [the gardener before the collie], as of day 3.
    > send ladder to the youngest person before the pond
    Postman: "Exactly one person fits. Delivered."
    Postage: 4p. Purse: 8p.
    > send goose to the man before the terrier
    Postman: "One, and only one. Delivered."
    Postage: 3p. Purse: 5p.
    > sleep
    === Day 5 ===

      .--- written on the evening of day 4
      | So you've moved here. I'm sorry.
      |
      | My ladder! Now I can get down off the roof. Thank you.
      |
      | The sourdough has got out again. Ask [the widow before the black terrier]
      | what she keeps in the shed.
      |
      | I enclose the tuba that belongs to [the man before the loudest terrier].
      | I'd rather not say what I wanted it for. Would you send it on?
      |
      | Yours, for the time being, Dilys Pargeter
      | [the baker past the black poodle]
      '---

      .--- written on the evening of day 4
      | So you've moved here. I'm sorry.
      |
      | My goose! She hasn't changed. I write this from the wardrobe. Thank you.
      |
      | My marrow has reached the gate, and shows no sign of stopping. They say
      | that [the beekeeper past a yellow door] once lived somewhere with numbers.
      | We don't bring it up.
      |
      | Yours, for the time being, Ned Tolliver
      | [the gardener before the loudest terrier]
      '---

    Postman: "News from last night. The spotted poodle has left
    [the gardener before the house with the spotted terrier] and moved in with
    [the tattooed doctor before the collie]. It took its blanket. And
    [the man before the house with the black poodle] has painted the door red. It
    was blue."

    Parcels sent home: 6 of 7. Purse: 11p.
      The tuba is for [the man before the loudest terrier], as of day 4.
    > send tuba to the person past the collie, a person, a person, a person, a person, a person, a person
    Postman: "Exactly one person fits. Delivered."
    Postage: 9p. Purse: 2p.
    > sleep
    === Day 6 ===

      .--- written on the evening of day 5
      | Kind of you to write. It won't last.
      |
      | My tuba! There's a nest in it, but no matter. Thank you.
      |
      | The slugs and I have agreed on a border. Ask
      | [the gardener past a blue door] what she keeps in the shed.
      |
      | Yours, for the time being, Ned Tolliver
      | [the gardener before the loudest terrier]
      '---

    Postman: "News from last night. The black terrier has left
    [the sailor past a red door] and moved in with
    [the woman opposite the spaniel]. There was talk of sausages. And
    [the widow before the pug] has painted the door red. It was yellow."

    Postman: "One more thing. Nobody here has anything of anyone else's, for the
    first time on record. So the parish has met, and voted you an address. You are
    the one over the post office who gives things back. I've checked, and exactly
    one person fits."

    You've sent every parcel home, in 5 days and with 0 wrong doors, and you know
    8 of your 16 neighbors. Stay and write for as long as you like.

    You spent 28p. The postman rates you: Postmaster.
    """

  expect_transcript(Game(2, is_hard: true), transcript)
}

test "29p makes a Sorter" {
  transcript = """
    > to the oldest person
    Postman: "Exactly one person fits. Delivered."
    > to the youngest person
    Postman: "One, and only one. Delivered."
    > sleep
    === Day 2 ===

      .--- written on the evening of day 1
      | Dear stranger, your letter fell upon my mat like the first leaf of autumn.
      |
      | I've taken up my late husband's trombone. He'd have hated it. Have you
      | written to [the fiddler opposite a blue door]? I believe that she waits by
      | the door.
      |
      | I enclose the umbrella that belongs to [the man before the spaniel]. I
      | only took it because it was raining. Would you send it on?
      |
      | Ever your devoted servant, Cora Lumley
      | [the whistling widow opposite the red door before the pug]
      '---

      .--- written on the evening of day 1
      | Dear stranger, to be described so exactly! I had to sit down.
      |
      | I've taken up my late husband's trombone. He'd have hated it. It's
      | [the widow past a yellow door] who rings the church bell and runs away.
      |
      | I enclose the tuba that belongs to [the baker with the red door]. I'd
      | rather not say what I wanted it for. Would you send it on?
      |
      | Ever your devoted servant, Hester Vane
      | [the sunburnt widow before the white collie]
      '---

    Postman: "News from last night. The black collie has left
    [the fiddler before the yellow door opposite the poodle] and moved in with
    [the widow opposite the quietest terrier]. Nobody was consulted. And
    [the gardener before a yellow door] has painted the door blue. It was red."

    Parcels sent home: 0 of 7. Purse: 12p.
      The umbrella is for [the man before the spaniel], as of day 1.
      The tuba is for [the baker with the red door], as of day 1.
    > send umbrella to the man opposite the terrier
    Postman: "Exactly one person fits. Delivered."
    Postage: 3p. Purse: 9p.
    > send tuba to the oldest person past the spaniel
    Postman: "One, and only one. Delivered."
    Postage: 4p. Purse: 5p.
    > sleep
    === Day 3 ===

      .--- written on the evening of day 2
      | So you've moved here. I'm sorry.
      |
      | My umbrella! I've been damp since Easter. Thank you.
      |
      | I'm down to three strings, so waltzes only. I nearly married
      | [the woman opposite the black collie], but the proposal went to the wrong
      | dog.
      |
      | I enclose the ladder that belongs to [the woman opposite the pug]. I
      | borrowed it for ten minutes, six years ago. Would you send it on?
      |
      | Yours, for the time being, Tobias Hatch
      | [the man past the brown terrier]
      '---

      .--- written on the evening of day 2
      | Dear stranger, your letter fell upon my mat like the first leaf of autumn.
      |
      | My tuba! There's a nest in it, but no matter. Thank you.
      |
      | Excuse the flour. Excuse also the currant. Between ourselves,
      | [the doctor before the house with the loudest collie] buys her prize jam
      | in town.
      |
      | I enclose the teapot that belongs to
      | [the beekeeper past the baker past the spaniel]. It was like that when I
      | got it. Would you send it on?
      |
      | Ever your devoted servant, Silas Bream
      | [the baker before a yellow door]
      '---

    Postman: "News from last night. The brown spaniel has left
    [the man past the blue door past the quietest terrier] and moved in with
    [the baker opposite the blue door past the brown terrier]. Both parties say
    that it's for the best. And [the baker with the white terrier] has painted the
    door blue. It was green."

    Parcels sent home: 2 of 7. Purse: 11p.
      The ladder is for [the woman opposite the pug], as of day 2.
      The teapot is for [the beekeeper past the baker past the spaniel], as of day
      2.
    > send ladder to the woman before the pond
    Postman: "Exactly one person fits. Delivered."
    Postage: 3p. Purse: 8p.
    > send teapot to the youngest man
    Postman: "One, and only one. Delivered."
    Postage: 2p. Purse: 6p.
    > sleep
    === Day 4 ===

      .--- written on the evening of day 3
      | How lovely, a new neighbor! I read your envelope out to the kettle.
      |
      | My ladder! Now I can get down off the roof. Thank you.
      |
      | The white collie keeps looking over the hedge. I know that look. Have you
      | written to [the man opposite the house with the poodle]? I believe that he
      | waits by the door.
      |
      | I enclose the clock that belongs to
      | [the woman opposite the doctor before the black collie]. It has been
      | looking at me. Would you send it on?
      |
      | With love, Agnes Thrupp
      | [the doctor opposite the pug]
      '---

      .--- written on the evening of day 3
      | Welcome to the lane! I've already started knitting you something.
      |
      | My teapot! It's still warm. How is it still warm? Thank you.
      |
      | I've told the bees about you. They're thinking it over. Ask
      | [the gardener before the pug] what he keeps in the shed.
      |
      | I enclose the goose that belongs to
      | [the beekeeper opposite a yellow door]. Mind the front end. Would you send
      | it on?
      |
      | With love, Percy Gudgeon
      | [the beekeeper with the yellow door]
      '---

    Postman: "News from last night. The brown poodle has left
    [the man before a purple door] and moved in with
    [the fiddler past the quietest terrier]. No reason was given. And
    [the woman before the spaniel] has painted the door yellow. It was blue."

    Parcels sent home: 4 of 7. Purse: 12p.
      The clock is for [the woman opposite the doctor before the black collie], as
      of day 3.
      The goose is for [the beekeeper opposite a yellow door], as of day 3.
    > send clock to the person before the brown terrier
    Postman: "Exactly one person fits. Delivered."
    Postage: 4p. Purse: 8p.
    > send goose to the person past the spaniel
    Postman: "One, and only one. Delivered."
    Postage: 3p. Purse: 5p.
    > sleep
    === Day 5 ===

      .--- written on the evening of day 4
      | We haven't met. This will do instead.
      |
      | My clock! So that's the time. I'm terribly late. Thank you.
      |
      | I've knotted the washing line again, and now nobody can get the sheets
      | off. You might try [the woman past the poodle], who hasn't had a letter
      | since the flood.
      |
      | I enclose the hat that belongs to [the sailor before a blue door]. It blew
      | in, and I let it stay too long. Would you send it on?
      |
      | Yours, Greta Mossop
      | [the sailor before the brown terrier]
      '---

      .--- written on the evening of day 4
      | Dear stranger, your letter fell upon my mat like the first leaf of autumn.
      |
      | My goose! She hasn't changed. I write this from the wardrobe. Thank you.
      |
      | If this page hums, open it outdoors. Have you written to
      | [the gardener before the house with the pug]? I believe that he waits by
      | the door.
      |
      | Ever your devoted servant, Magnus Fell
      | [the man past the loudest terrier]
      '---

    Postman: "News from last night. The brown terrier has left
    [the man with the red door] and moved in with
    [the doctor before a yellow door]. It went through the hedge, and didn't look
    back. And [the baker opposite the black collie] has painted the door red. It
    was green."

    Parcels sent home: 6 of 7. Purse: 11p.
      The hat is for [the sailor before a blue door], as of day 4.
    > send hat to the woman before the poodle, a person, a person, a person, a person, a person, a person, a person
    Postman: "Exactly one person fits. Delivered."
    Postage: 10p. Purse: 1p.
    > sleep
    === Day 6 ===

      .--- written on the evening of day 5
      | How lovely, a new neighbor! I read your envelope out to the kettle.
      |
      | My hat! People will know me again. Thank you.
      |
      | Thirty years at sea, and I still can't sleep unless someone rocks the
      | house. If you write to [the fiddler with the yellow door], don't say that
      | I asked after her.
      |
      | With love, Flora Quill
      | [the sailor with the red door]
      '---

    Postman: "News from last night. The brown poodle has left
    [the fiddler past the baker opposite the black collie] and moved in with
    [the baker opposite a purple door]. Both parties say that it's for the best.
    And [the doctor before a yellow door] has painted the door red. It was
    yellow."

    Postman: "One more thing. Nobody here has anything of anyone else's, for the
    first time on record. So the parish has met, and voted you an address. You are
    the one over the post office who gives things back. I've checked, and exactly
    one person fits."

    You've sent every parcel home, in 5 days and with 0 wrong doors, and you know
    9 of your 16 neighbors. Stay and write for as long as you like.

    You spent 29p. The postman rates you: Sorter.
    """

  expect_transcript(Game(3, is_hard: true), transcript)
}
