# Notes

## Open questions about the spec
- In "the widow opposite the terrier", must there be just one terrier? We say no. Only the
  residents are counted, so the letter goes if just one widow is opposite any terrier.
- Do the answers to the postman's questions count as part of the address? We say yes. He writes each
  one on the envelope, and delivers when exactly one resident fits all that's written there.
- Is "the time of writing" the time that a reply arrives? We say no. Villagers write in the evening,
  the street changes overnight, and the reply comes in the morning, dated the day before. So a
  signature can be stale when it's first read: about one first `reply` in nine goes to someone else.
- May an address be too long? The spec has no limit, but we refuse one of over 200 words, counting
  commas and parentheses, which keeps nesting from overflowing the stack. The postman's yes-or-no
  guesses may go past that. The letter still goes, but that envelope can't be typed in again.

## Rules that must always hold
1. My letter is delivered only when exactly one resident fits its address that day, and it goes to
   that resident. If exactly one fits, it is delivered.
2. Every description that a villager writes picks out exactly one person, the one they meant, on
   the day that they wrote it.
3. When several people fit, the postman has a question. Every answer that he offers leaves fewer of
   them, never none and never somebody new, and each of them is left by some answer. An answer
   that's true of the person I mean always leaves them.
4. Everyone who gets a letter from me writes back the next morning, and nobody else does.
5. The same seed and the same lines give the same game, and nothing that I type crashes it.
6. Each parcel is in exactly one place: still lent, held by me or returned to its owner.

## Other rules that a player would notice
- The street has twelve houses in two facing rows, sixteen residents and eight dogs. People never
  move, and the map names only those who have written.
- "Past" and "before" mean the very next house on the same side. Counting more than two doors is a
  house number, and is refused, as are numbers and people's names.
- A letter to a house or a door is for whoever lives there. One to a dog, the church or the pond is
  refused. A house goes by the color of its door.
- Nothing is "with" or "next door to" itself, so "the baker with a baker" needs two bakers. A
  house is with those who live in it, so "the red house, with a baker" fits all of them, baker too.
- "Loudest", "oldest" and "nearest" compare only those that fit the rest of their phrase. "Nearest"
  counts crossing the lane as one door, and a tie fits everyone in it.
- After "and", "not" and "without" carry over, so "without a pug and a red door" has neither. "No"
  doesn't, so "with no pug and a red door" has a red door.
- "Who is a baker" needs a comma before it, and is refused without one, even after "and".
- Parentheses group part of an address.
- Square brackets are dropped from a message, since in a letter they mark a villager's description.
- While the postman is asking, a line that isn't a command is taken as an answer, and a new letter
  needs its "to". An answer with a message is refused. A new letter, or sleep, takes the old one
  back.
- Someone who gets several letters in a day writes one reply, and quotes only the last message.
- A letter whose address last reached someone else is still delivered, and the reply says so. That
  goes by the address with its answers, or if that's new, by the address before them. A signature
  counts as having reached its writer, and before any answers, so does the address of a `reply`.
- On about half the nights, the village looks for a change that would send one of the player's
  latest addresses to somebody new.
- A reply brings a new parcel while the player holds fewer than two. A parcel that reaches the wrong
  person comes back in the morning, with a fresh description of its owner. `parcels` lists one
  that was delivered today until that morning.
