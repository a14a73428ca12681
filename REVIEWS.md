# Reviews

## 2027-01-07, at 4567347: no bug found

### For the owner to decide
- **Does "the same deliveries" mean the same words on the envelope?** Rule 5 in NOTES.md, and the
  tickets, say that the same deliveries bring the same nights and signatures in both games. That
  holds when the addresses are the same too. It doesn't when the same parcel reaches the same person
  in other words, as the hard game asks, because a misleading night goes by the addresses that were
  typed. In village 2, type `to the oldest person` and `sleep`. Then in the ordinary game
  `send teapot to the man with the spaniel`, and in the hard one
  `send teapot to the man before the pug`. Both reach its owner, but that night the spaniel moves in
  one game and the pug in the other. Of 260 such pairs of five-night games, 166 differed in their
  news and 123 in a signature. It isn't counted as a bug, since the tickets keep the nights as they
  were, but someone who replays a village the hard way will soon have another street.
- **May a house be the one nearest itself?** On day 1 in village 1, `to the house nearest the green
  house` fits 10 people, who live around the green houses. With a comma, `to the house, nearest the
  green house` fits the 3 who live in them. The notes give no rule for this.

### What was tried
- 300 games of 25 days, half of them hard, against a separate model that reads the printed maps.
  They had 86,400 drawn addresses with nesting, denials, ranks and "nearest". Questions were
  answered truthfully, with "Which terrier?" and `dunno` among them, and each amended envelope was
  typed in again. The model agreed on who fits and who writes back, on the descriptions in about
  40,000 letters, and on kept and stale signatures, `book`, `reply`, parcels, the news, advice, the
  purse and the total at the ending.
- About 60 awkward addresses by hand: possessives, commas, parentheses, "no", "not" and households.
- The 5 ticket cases, the 3 changed cases and the other 4 old ones, which all match byte for byte.
- CRLF, no last newline, a byte order mark, control characters, brackets and colons in a message,
  odd days and seeds, a closed input, a folder as input, and the game piped into itself.
- Size: 200,000 letters in one day took 0.4 s. Twenty days of 42 addresses of about 200 words, full
  of "nearest", took 17 s. 3,000 seeds across the whole range each made a village and two nights.
- A full envelope still arrives by the postman's guesses, with its message, as NOTES.md says.

## 2027-01-07, at 364dca9: one bug

Every input is typed on day 1 of `--seed 1`.

### Bug: "the green one" fits nothing, so a letter goes to the very house that it rules out
- **Input:** `to the youngest person in a blue house not opposite a green one`, then `sleep`.
- **Right answer:** Ned Tolliver, who gets it when the last word is "house". Of the two blue houses,
  his faces a red one, and Wilf Jessop's faces a green one. Refusing the wording would do too, since
  `words` doesn't list "one". But a letter may only go to someone who fits its address (rule 1).
- **What it did:** "Exactly one person fits. Delivered.", with no warning, and Wilf writes back.

The postman accepts "the black one" as an answer, so a player has reason to use it in an address.
More of the same:
- `to the house opposite the black terrier, not the blue one` goes to Wilf, in the blue house. With
  "not the blue house", nobody fits, which is right.
- `to the doctor with a terrier, not the brown one` goes to Wilf, whose only dog is the brown terrier.
- `to the red house opposite the blue one` gets "Nobody fits. I've looked, and I can't find 'the blue
  one' today." Tobias Hatch alone fits, and gets it when the last word is "house".
- With `--hard`, type `to the house opposite the black terrier`, `sleep` and
  `send ladder to the house with the brown terrier, not the blue one`. Nobody fits, so it should cost
  nothing. It goes to the blue house, for 7p and a wrong door.

### For the owner to decide
- **Should he sell advice that can't be used that day?** With `--hard`, type `to the house opposite
  the black terrier`, `to the oldest person`, `sleep`, `advice ladder` and `advice umbrella`. Sending
  the ladder as advised leaves -3p, so he refuses the umbrella, and its advice is promised only for
  that day. Each step follows the ticket, but rule 8 says that he'll take an address that I paid for.
- **Should the pond take "without a dog"?** `to the widow before the pond without a dog` goes to
  Hester Vane, who has a poodle, since it's the pond that has no dog. `words` does say that
  directions describe the noun just before them.
- **Should "wait" end the day?** Typing `Wait!` at his question takes back the letter and brings the
  night, which can't be undone. Neither `help` nor the notes say that it means `sleep`.

### What was tried
- Natural wordings by hand, above all words that he knows but doesn't list, and denials of something
  that fits nothing. Parentheses are refused in `(the widow) opposite the pug`, in
  `the widow (opposite the pug)` and before "'s", which misdelivers nothing.
- 400 games of 8 days, half of them hard and none with `reply`, against the build from before the
  ticket on signatures. Signatures aside, 279 matched word for word, and the other 121 first differed
  in a night's news, where the ticket allows it. In 400 ordinary games, the builds from before and
  after the ticket on the hard game matched byte for byte.
- 500,000 lines of jumbled words in 100 games, with no crash, and `dunno` until he ran out.
- Play on a terminal, Ctrl-D, odd and repeated options, and a full output device, which it reports.
- Unicode controls, direction marks, emoji and the postman's own words in a message.
- Size: a 100 MB message took 1 s, and 200,000 days of letters took 15 s.
