# Reviews

## 2027-01-07, at 4567347: no bug found

### For the owner to decide
- **Does "the same deliveries" mean the same words on the envelope?** Rule 5 in NOTES.md, and the
  tickets, say that the same deliveries bring the same nights and signatures in both games. That
  holds when the addresses are the same too. It doesn't when the same parcel reaches the same person
  in other words, as the hard game asks, because a misleading night goes by the addresses that were
  typed. In village 2, type `to the oldest person` and `sleep`. Then in the ordinary game
  `send teapot to the man with the spaniel`, and in the hard one
  `send teapot to the man before the pug`. Both reach its owner, but that night the spaniel moves in
  one game and the pug in the other. Of 260 such pairs of five-night games, 166 differed in their
  news and 123 in a signature. It isn't counted as a bug, since the tickets keep the nights as they
  were, but someone who replays a village the hard way will soon have another street.
- **May a house be the one nearest itself?** On day 1 in village 1, `to the house nearest the green
  house` fits 10 people, who live around the green houses. With a comma, `to the house, nearest the
  green house` fits the 3 who live in them. The notes give no rule for this.

### What was tried
- 300 games of 25 days, half of them hard, against a separate model that reads the printed maps.
  They had 86,400 drawn addresses with nesting, denials, ranks and "nearest". Questions were
  answered truthfully, with "Which terrier?" and `dunno` among them, and each amended envelope was
  typed in again. The model agreed on who fits and who writes back, on the descriptions in about
  40,000 letters, and on kept and stale signatures, `book`, `reply`, parcels, the news, advice, the
  purse and the total at the ending.
- About 60 awkward addresses by hand: possessives, commas, parentheses, "no", "not" and households.
- The 5 ticket cases, the 3 changed cases and the other 4 old ones, which all match byte for byte.
- CRLF, no last newline, a byte order mark, control characters, brackets and colons in a message,
  odd days and seeds, a closed input, a folder as input, and the game piped into itself.
- Size: 200,000 letters in one day took 0.4 s. Twenty days of 42 addresses of about 200 words, full
  of "nearest", took 17 s. 3,000 seeds across the whole range each made a village and two nights.
- A full envelope still arrives by the postman's guesses, with its message, as NOTES.md says.
