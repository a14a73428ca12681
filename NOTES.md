# Notes

## Rules that must always hold
1. A letter is delivered only when exactly one resident fits its address that day, and it goes to
   that resident. If exactly one fits, it is delivered, unless it's a parcel in the hard game that
   the postman refuses for the purse or for its words.
2. Every description that a villager writes picks out exactly one person, the one they meant, on
   the day that they wrote it.
3. When several people fit, the postman has a question. Every answer that he offers leaves fewer of
   them, never none and never somebody new, and each of them is left by some answer. An answer
   that's true of the person whom the player means always leaves them.
4. Everyone who gets a letter writes back the next morning, and nobody else does.
5. The same options and the same lines give the same game, and nothing that's typed crashes it. With
   the same seed, the same letters delivered with the same addresses bring the same replies,
   signatures and nights in the ordinary game and the hard one, with or without advice.
6. Each parcel is in exactly one place: still lent, held by the player or returned to its owner.
7. In the hard game, no parcel is delivered if the address that was typed has a word that's
   forbidden for it.
8. The player is never stuck. On any day, for any parcel in hand, advice that's paid for gives an
   address that the postman will take, and that reaches its owner without a question. That holds at
   any time that day while the parcel is still in hand, whatever has been spent since.
9. The purse is always 6p for each day so far, less the postage and advice that the player has been
   told of.
10. `book` shows, and `reply` uses, the very signature that was printed on that person's latest
    letter, with that letter's day, however old the signature is.
11. An address with "one", or with directions after the church or the pond, fits just the people
    that it fits when it's written out in full. He quotes and prices the words as they were typed.
12. Nothing but `sleep` ends the day.

## Other rules that a player would notice

### The street
- The street has twelve houses in two facing rows, sixteen residents and eight dogs. People never
  move, and the map names only those who have written.
- On about half the nights, the village looks for a change that would send one of the player's
  latest addresses to somebody new.
- `look` answers a negative day as it does day 0. A hyphen is a minus sign only at the start of a
  number, so `look day-1` and `look - 1` show day 1.

### Addresses
- Only the residents who fit are counted. "The widow opposite the terrier" is delivered if just one
  widow is opposite any terrier, however many terriers there are.
- An address of over 200 words is refused. Commas and parentheses count, and so does the "and" that
  he supplies after the church or the pond. His yes-or-no guesses may go past the limit. The letter
  still goes, but that envelope can't be typed in again.
- "Past" and "before" mean the very next house on the same side. Counting more than two doors is a
  house number, and is refused, as are numbers and people's names.
- A letter to a house or a door is for whoever lives there. One to a dog, the church or the pond is
  refused. A house goes by the color of its door.
- Nothing is "with", "next door to" or "nearest" itself, so "the baker with a baker" needs two
  bakers. A house is with those who live in it, so "the red house, with a baker" fits all of them,
  baker too.
- "Loudest", "oldest" and "nearest" compare only those that fit the rest of their phrase. "Nearest"
  counts crossing the lane as one door, and a tie fits everyone in it. After a comma, it compares
  residents, and they're nearest their own house.
- After "and", "not" and "without" carry over, so "without a pug and a red door" has neither. "No"
  doesn't, so "with no pug and a red door" has a red door.
- "Who is a baker" needs a comma before it, and is refused without one, even after "and".
- Parentheses group part of an address.
- He treats "one" as the word that it stands for. So he may ask "Which dog?" of "a white one", but
  not if the address also says "dog". "No one" and "the baker's one" lose him.
- Where the "and" that he supplies would lose him, as in "the neighbor of the pond without a dog",
  he's lost at the next word that was typed.

### Letters and questions
- `send a letter to` and `send the letter to` both post a letter.
- Square brackets are dropped from a message, since in a letter they mark a villager's description.
- The answers to the postman's questions are part of the address. He writes each one on the
  envelope, and delivers when exactly one resident fits all that's written there.
- While he's asking, a line that isn't a command is taken as an answer, and a new letter needs its
  "to". An answer with a message is refused. Sleep takes the waiting letter back, and so does a new
  letter or parcel, even one that's refused.

### Replies and parcels
- Villagers write in the evening, the street changes overnight, and the reply comes in the morning,
  dated the day before. So a signature can be stale when it's first read.
- Someone who gets several letters in a day writes one reply, and quotes only the last message.
- Whatever they're answering, villagers keep the signature on their last letter if it picks out them
  alone on the evening that they write, even if it didn't on some day in between. Once they've
  replaced it, they stick to the new one, and don't look back past their last letter.
- A letter whose address last reached someone else is still delivered, and the reply says so. That
  goes by the address with its answers, or if that's new, by the address before them. A printed
  signature counts as having reached its writer, and before any answers, so does the address of a
  `reply`.
- A reply brings a new parcel while the player holds fewer than two. A parcel that reaches the wrong
  person comes back in the morning, with a fresh description of its owner. `parcels` lists one
  that was delivered today until that morning.

### The hard game
- The forbidden words come from the description that `parcels` now shows, and are forbidden even
  under a denial. He names the first one in the address. Letters, replies and answers may have any
  word.
- Postage counts the words as they were typed, and only the answers that he accepts. "The", "a",
  "an", "'s", punctuation and the message are free, and so are letters and replies. A hyphen parts
  two words, so "next-door" costs 2p. Sending a parcel again starts a new price.
- Postage is paid on delivery, to the right door or the wrong one, and may take the purse below
  zero. At zero or below, he takes a parcel only if advice on that very parcel was paid for that
  day. It may then have any address, but forbidden words and postage still apply.
- `send` refuses a parcel that isn't held or was delivered today, then an address that he can't
  read, then an empty purse, and then a forbidden word. He only looks for the recipient after those.
- Advice is refused, free, for a parcel that isn't held or was delivered today, and then unless the
  purse holds more than 5p. He advises the cheapest address that he finds by dogs and doors, and
  failing that, one that counts from the church or the pond. Asked again that day, he gives the same
  one and charges again. Advice leaves an open question open, and doesn't replace the parcel's
  description.
- The rating follows the ending, and goes by all that was spent on postage and advice: Postmaster up
  to 28p, Sorter up to 45p, and otherwise Valued Customer.
