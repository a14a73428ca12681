// Parcels in the hard game: their forbidden words, their postage and the purse.
import ../game { Game }
import ../play { expect_transcript, second_day }

test "a parcel is priced as typed, with no penny for the 'and' that he supplies" {
  transcript = """
    > send ladder to the house with the brown terrier, not the blue one
    Postman: "Nobody fits all of that at once, not today."
    > send ladder to the woman past the church on the west side
    Postman: "Exactly one person fits. Delivered."
    Postage: 6p. Purse: 6p.
    > send umbrella to the man opposite a green one, on the west side, not past the church
    Postman: "One, and only one. Delivered."
    Postage: 10p. Purse: -4p.
    > parcels
    Parcels sent home: 0 of 7. Purse: -4p.
      The ladder is for [the gardener opposite the black pug], as of day 1.
      The umbrella is for [the beekeeper with the purple door], as of day 1.
    """

  expect_transcript(second_day(is_hard: true), transcript)
}
