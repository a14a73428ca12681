// The commands that only show something, and lines that are easily misread.
import ../game { Game }
import ../play { expect_transcript }

test "the map of today and of earlier days, and the lists before anyone has written" {
  transcript = """
    > book
    Your address book is empty, since nobody has written yet.
    > parcels
    Parcels sent home: 0 of 7.
      Write to someone, and you'll be given one.
    > reply Greta
    Reply to whom? Give a name from your 'book'.
    > look yesterday
    You can look back at any day since day 1, as in 'look 1'. Today is day 1.
    > to the oldest person
    Postman: "Exactly one person fits. Delivered."
    > sleep
    === Day 2 ===

      .--- written on the evening of day 1
      | Letter received. So you're the new one.
      |
      | I've been in black for so long that I've lost the cat in the wardrobe. If
      | you write to [the man opposite the spaniel], don't say that I asked after
      | him.
      |
      | I enclose the ladder that belongs to
      | [the gardener opposite the black pug]. I borrowed it for ten minutes, six
      | years ago. Would you send it on?
      |
      | Yours, Greta Mossop
      | [the woman past the spaniel]
      '---

    Postman: "News from last night. The white spaniel has left
    [the sailor past the red door past the brown terrier] and moved in with
    [the doctor before a purple door]. I'm told that it's about the sofa. And
    [the doctor before the house with the loudest poodle] has painted the door
    yellow. It was blue."

    Parcels sent home: 0 of 7.
      The ladder is for [the gardener opposite the black pug], as of day 1.
    > look
    The street today, day 2:

                               west side CHURCH east side
                                         |    |
                             YELLOW DOOR #    # GREEN DOOR
                                         |    | black pug, bark 1
                                         |    |
                              GREEN DOOR #    # YELLOW DOOR
                   black terrier, bark 6 |    | brown terrier, bark 4
                                         |    |
                             YELLOW DOOR #    # RED DOOR
                                         |    | black poodle, bark 8
                                         |    |
                                RED DOOR #    # BLUE DOOR
                   white spaniel, bark 5 |    |
                       white pug, bark 3 |    |
                                         |    |
                             PURPLE DOOR #    # GREEN DOOR
                                         |    | white terrier, bark 7
                                         |    | Greta Mossop, widow, 83
                                         |    |
                             PURPLE DOOR #    # PURPLE DOOR
                    white poodle, bark 2 |    |
                                         |    |
                                         ~POND~

    'Past' is the next house toward the pond, and 'before' toward the church.
    > look day-1
    The street as it was on day 1:

                               west side CHURCH east side
                                         |    |
                             YELLOW DOOR #    # GREEN DOOR
                                         |    | black pug, bark 1
                                         |    |
                              GREEN DOOR #    # BLUE DOOR
                   black terrier, bark 6 |    | brown terrier, bark 4
                                         |    |
                             YELLOW DOOR #    # RED DOOR
                                         |    | black poodle, bark 8
                                         |    |
                                RED DOOR #    # BLUE DOOR
                       white pug, bark 3 |    | white spaniel, bark 5
                                         |    |
                             PURPLE DOOR #    # GREEN DOOR
                                         |    | white terrier, bark 7
                                         |    | Greta Mossop, widow, 83
                                         |    |
                             PURPLE DOOR #    # PURPLE DOOR
                    white poodle, bark 2 |    |
                                         |    |
                                         ~POND~

    'Past' is the next house toward the pond, and 'before' toward the church.
    > map yesterday
    The street as it was on day 1:

                               west side CHURCH east side
                                         |    |
                             YELLOW DOOR #    # GREEN DOOR
                                         |    | black pug, bark 1
                                         |    |
                              GREEN DOOR #    # BLUE DOOR
                   black terrier, bark 6 |    | brown terrier, bark 4
                                         |    |
                             YELLOW DOOR #    # RED DOOR
                                         |    | black poodle, bark 8
                                         |    |
                                RED DOOR #    # BLUE DOOR
                       white pug, bark 3 |    | white spaniel, bark 5
                                         |    |
                             PURPLE DOOR #    # GREEN DOOR
                                         |    | white terrier, bark 7
                                         |    | Greta Mossop, widow, 83
                                         |    |
                             PURPLE DOOR #    # PURPLE DOOR
                    white poodle, bark 2 |    |
                                         |    |
                                         ~POND~

    'Past' is the next house toward the pond, and 'before' toward the church.
    > look 3
    You can look back at any day since day 1, as in 'look 1'. Today is day 2.
    """

  expect_transcript(Game(1), transcript)
}

test "help and words" {
  transcript = """
    > help
    to ADDRESS: MESSAGE    post a letter (the message is optional)
    reply NAME: MESSAGE    post one to the address that they last signed with
    send ITEM to ADDRESS   send a parcel on to its owner
    dunno                  have the postman ask a different question
    never mind             take back the letter that he's asking about
    sleep                  wait for tomorrow, when the replies come
    look                   see the street
    look DAY               see the street as it was, as in 'look 1'
    parcels                list the parcels that you hold
    book                   list who has written, and how they signed
    words                  list the words that the postman knows
    quit                   leave the village

    Send all seven borrowed things home, and the village will give you an address.
    Villagers write in the evening, and their [descriptions] are true that day.
    But a dog moves every night, and a door is painted. If a description has gone
    stale, look at the day that it was written, and describe the place afresh.
    For a harder game, with postage and forbidden words, start with --hard.
    > words
    People  person, man, woman, owner of, neighbor of, housemate of
            widow, baker, beekeeper, doctor, fiddler, gardener, sailor
            barefoot, bespectacled, freckled, sunburnt, tattooed, whistling
            oldest, youngest
    Dogs    dog, terrier, spaniel, collie, pug, poodle
            black, white, brown, spotted, loudest, quietest
    Places  house, door, church, pond
            red, blue, green, yellow, purple
    Where   with, without, opposite, next door to, nearest, not
            past (the next house toward the pond), before (toward the church)
            two doors past, two doors before, two doors from
            on the west side, on the east side

    Directions describe the noun just before them. After 'and' they describe the
    same noun as the last ones did, and after a comma, the recipient:

      the widow opposite the house with the loudest terrier
      the house with a red door and a pug
      the baker past the spaniel's owner, with a blue door

    The church and the pond take no directions of their own. Any that come
    straight after either are read as if 'and' came first, so it's the widow who
    has no dog in 'the widow before the pond without a dog'.

    'One' goes by the describing words just before it. With a door color, it means
    'house'. Otherwise, with a coat, 'loudest' or 'quietest', it means 'dog'.
    Otherwise it means 'person'. It needs 'the', 'a', 'an' or a describing word,
    except in 'one door past' and 'one door before'.
    """

  expect_transcript(Game(1), transcript)
}

test "'send the letter' posts one, and there's no day -1 to look at" {
  transcript = """
    > send the letter to the oldest person: Tea?
    Postman: "Exactly one person fits. Delivered."
    > sleep
    === Day 2 ===

      .--- written on the evening of day 1
      | Letter received. So you're the new one. Re "Tea?": noted.
      |
      | I've been in black for so long that I've lost the cat in the wardrobe. If
      | you write to [the man opposite the spaniel], don't say that I asked after
      | him.
      |
      | I enclose the ladder that belongs to
      | [the gardener opposite the black pug]. I borrowed it for ten minutes, six
      | years ago. Would you send it on?
      |
      | Yours, Greta Mossop
      | [the woman past the spaniel]
      '---

    Postman: "News from last night. The white spaniel has left
    [the sailor past the red door past the brown terrier] and moved in with
    [the doctor before a purple door]. I'm told that it's about the sofa. And
    [the doctor before the house with the loudest poodle] has painted the door
    yellow. It was blue."

    Parcels sent home: 0 of 7.
      The ladder is for [the gardener opposite the black pug], as of day 1.
    > sleep
    === Day 3 ===

    Postman: "News from last night. The white spaniel has left
    [the man opposite the blue door] and moved in with
    [the woman past a yellow door]. There was talk of sausages. And
    [the man past the loudest pug] has painted the door green. It was purple."

    Parcels sent home: 0 of 7.
      The ladder is for [the gardener opposite the black pug], as of day 1.
    > look -1
    You can look back at any day since day 1, as in 'look 1'. Today is day 3.
    > look day -2
    You can look back at any day since day 1, as in 'look 1'. Today is day 3.
    """

  expect_transcript(Game(1), transcript)
}
