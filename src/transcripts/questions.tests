// The postman's questions, and what he makes of the lines that follow them.
import ../game { Game }
import ../play { expect_transcript }

test "his last question is a guess, and after that he gives the letter back" {
  transcript = """
    > the house with the spaniel: Tea [at four]?
    Postman: "Hm. I count 2 people who fit. Which are they: widow or sailor?"
    > the widow: Gin?
    Postman: "One letter at a time. An answer has no message, and a new letter
    needs its 'to'. I count 2 people who fit. Which are they: widow or sailor?"
    > advice ladder
    Postman: "That isn't one of the answers. You may also say 'dunno' or 'never
    mind'. I count 2 people who fit. Which are they: widow or sailor?"
    > dunno
    Postman: "No matter. I count 2 people who fit. What sort of person: man or
    woman?"
    > dunno
    Postman: "No matter. I count 2 people who fit. Do you mean the sunburnt widow:
    yes or no?"
    > no
    Postman: "Then I'll make it: the house with the spaniel, not the sunburnt
    widow."
    Postman: "Exactly one person fits. Delivered."
    > to the house with the spaniel
    Postman: "Hm. I count 2 people who fit. Which are they: widow or sailor?"
    > dunno
    Postman: "No matter. I count 2 people who fit. What sort of person: man or
    woman?"
    > dunno
    Postman: "No matter. I count 2 people who fit. Do you mean the sunburnt widow:
    yes or no?"
    > dunno
    Postman: "I've nothing else to ask. Here's your envelope back."
    > widow
    That isn't a command. Try 'to ADDRESS', 'send ITEM to ADDRESS' or 'help'.
    > to the man with a white one
    Postman: "Hm. I count 2 people who fit. Which dog: spaniel or pug?"
    > sleep
    Postman: "No answer? Then it can't go."

    === Day 2 ===

      .--- written on the evening of day 1
      | A letter. I assumed that someone had died. "Tea at four?", you say. I used
      | to think that way.
      |
      | I've knotted the washing line again, and now nobody can get the sheets
      | off. Don't lend string to
      | [the doctor past the house with the quietest pug]. I'll say no more.
      |
      | I enclose the ladder that belongs to
      | [the doctor opposite the widow before the loudest terrier]. I borrowed it
      | for ten minutes, six years ago. Would you send it on?
      |
      | Yours, for the time being, Ned Tolliver
      | [the sailor with the spaniel]
      '---

    Postman: "News from last night. The black terrier has left
    [the woman before the yellow door] and moved in with
    [the man with the white pug]. I'm told that it's about the sofa. And
    [the woman opposite the black pug] has painted the door blue. It was yellow."

    Parcels sent home: 0 of 7.
      The ladder is for
      [the doctor opposite the widow before the loudest terrier], as of day 1.
    > spaniel
    That isn't a command. Try 'to ADDRESS', 'send ITEM to ADDRESS' or 'help'.
    """

  expect_transcript(Game(1), transcript)
}

test "'wait' and 'z' aren't commands, and 'Wait!' leaves his question open" {
  transcript = """
    > wait
    That isn't a command. Try 'to ADDRESS', 'send ITEM to ADDRESS' or 'help'.
    > z
    That isn't a command. Try 'to ADDRESS', 'send ITEM to ADDRESS' or 'help'.
    > to the house opposite the terrier: Hello!
    Postman: "Hm. I count 4 people who fit. Which terrier: black, white or brown?"
    > Wait!
    Postman: "That isn't one of the answers. You may also say 'dunno' or 'never
    mind'. I count 4 people who fit. Which terrier: black, white or brown?"
    > black
    Postman: "Then I'll make it: the house opposite the black terrier."
    Postman: "Exactly one person fits. Delivered."
    > sleep
    === Day 2 ===

      .--- written on the evening of day 1
      | How lovely, a new neighbor! I read your envelope out to the kettle. You
      | wrote "Hello!" and I've been smiling about it all day.
      |
      | I've prescribed the whole lane a brisk walk, in opposite directions. If
      | you write to [the man opposite the spaniel], don't say that I asked after
      | him.
      |
      | I enclose the ladder that belongs to
      | [the gardener opposite the black pug]. I borrowed it for ten minutes, six
      | years ago. Would you send it on?
      |
      | With love, Wilf Jessop
      | [the doctor opposite the black terrier]
      '---

    Postman: "News from last night. The black terrier has left
    [the woman before a yellow door] and moved in with
    [the baker before the house with the white pug]. Both parties say that it's
    for the best. And [the widow before the fiddler opposite the white poodle] has
    painted the door blue. It was green."

    Parcels sent home: 0 of 7.
      The ladder is for [the gardener opposite the black pug], as of day 1.
    """

  expect_transcript(Game(1), transcript)
}
