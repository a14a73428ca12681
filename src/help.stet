// The pages that explain the game.

pub const welcome = """
  THE HOUSE PAST THE SPANIEL

  You've taken the room over the post office, in a village where nobody uses
  house numbers. Letters are addressed by neighbors, doors and dogs, and the
  postman takes every word seriously. You don't know a soul. Try:

    to the house past the spaniel: Hello from your new neighbor!

  Then 'sleep' to get the reply. 'look' shows the street, and 'help' the rest.
  """

pub const commands = """
  to ADDRESS: MESSAGE    post a letter (the message is optional)
  reply NAME: MESSAGE    post one to the address that they last signed with
  send ITEM to ADDRESS   send a parcel on to its owner
  dunno                  have the postman ask a different question
  never mind             take back the letter that he's asking about
  sleep                  wait for tomorrow, when the replies come
  look                   see the street
  look DAY               see the street as it was, as in 'look 1'
  parcels                list the parcels that you hold
  book                   list who has written, and how they signed
  words                  list the words that the postman knows
  quit                   leave the village

  Send all seven borrowed things home, and the village will give you an address.
  Villagers write in the evening, and their [descriptions] are true that day.
  But a dog moves every night, and a door is painted. If a description has gone
  stale, look at the day that it was written, and describe the place afresh.
  """

pub const about_hard = "For a harder game, with postage and forbidden words, start with --hard."

pub const hard_rules = """
  This is the hard game. Letters and replies are free, but parcels have rules:

  Words    A parcel's address may not have a look (barefoot, bespectacled,
           freckled, sunburnt, tattooed or whistling). Nor may it have a role,
           breed, coat or door color from the description that 'parcels' shows
           for it, even after 'not' or 'without'.
  Postage  1p a word, paid on delivery, to the right door or the wrong one.
           'The', 'a', 'an', 's, punctuation and the message are free. Each
           answer that the postman accepts adds 3p, and may be a forbidden word.
  Purse    It starts at 6p, and gains 6p every night. Postage may take it below
           zero, but at zero or below he takes no new parcel.
  Advice   'advice ITEM' costs 5p, and gives an allowed address that fits the
           owner alone today. Your purse has to hold more than 5p. Until you
           sleep, he then takes that parcel even if your purse is empty.
  Rating   Spend up to 28p in all to end as Postmaster, or up to 45p as Sorter.
           Any more, and you're a Valued Customer.
  """

pub const words = """
  People  person, man, woman, owner of, neighbor of, housemate of
          widow, baker, beekeeper, doctor, fiddler, gardener, sailor
          barefoot, bespectacled, freckled, sunburnt, tattooed, whistling
          oldest, youngest
  Dogs    dog, terrier, spaniel, collie, pug, poodle
          black, white, brown, spotted, loudest, quietest
  Places  house, door, church, pond
          red, blue, green, yellow, purple
  Where   with, without, opposite, next door to, nearest, not
          past (the next house toward the pond), before (toward the church)
          two doors past, two doors before, two doors from
          on the west side, on the east side

  Directions describe the noun just before them. After 'and' they describe the
  same noun as the last ones did, and after a comma, the recipient:

    the widow opposite the house with the loudest terrier
    the house with a red door and a pug
    the baker past the spaniel's owner, with a blue door

  The church and the pond take no directions of their own. Any that come
  straight after either are read as if 'and' came first, so it's the widow who
  has no dog in 'the widow before the pond without a dog'.

  'One' goes by the describing words just before it. With a door color, it means
  'house'. Otherwise, with a coat, 'loudest' or 'quietest', it means 'dog'.
  Otherwise it means 'person'. It needs 'the', 'a', 'an' or a describing word,
  except in 'one door past' and 'one door before'.
  """
