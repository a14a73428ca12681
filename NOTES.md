# Notes

## Open questions about the spec
- In "the widow opposite the terrier", must there be just one terrier? We say no. Only the
  residents are counted, so the letter goes if just one widow is opposite any terrier.
- Do the answers to the postman's questions count as part of the address? We say yes. He writes each
  one on the envelope, and delivers when exactly one resident fits all that's written there.
- Is "the time of writing" the time that a reply arrives? We say no. Villagers write in the evening,
  the street changes overnight, and the reply comes in the morning, dated the day before.

## Rules that must always hold
1. My letter is delivered only when exactly one resident fits its address that day, and it goes to
   that resident. If exactly one fits, it is delivered.
2. Every description that a villager writes picks out exactly one person, the one they meant, on
   the day that they wrote it.
3. When several people fit, the postman has a question. Every answer that he offers leaves fewer of
   them, never none and never somebody new, and each of them is left by some answer.
4. Everyone who gets a letter from me writes back the next morning, and nobody else does.
5. The same seed and the same lines give the same game, and nothing that I type crashes it.
