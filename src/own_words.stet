// The words that a parcel's address may not have in the hard game.
import ./address
import ./street { Breed, Coat, Look, Paint, Role }

// `shown` is the words of the description that came with the parcel.
fn is_forbidden(word: Str, shown: [Text]) -> Bool {
  Look.from_name(word) is not none or (is_giveaway(word) and shown.has(word))
}

fn is_giveaway(word: Str) -> Bool {
  Role.from_name(word) is not none
    or Breed.from_name(word) is not none
    or Coat.from_name(word) is not none
    or Paint.from_name(word) is not none
}

// Returns the first word of the address that's forbidden on a parcel with this description.
pub fn first_forbidden(typed: Str, description: Str) -> Text? {
  shown = address.split_words(description)
  address.split_words(typed).first_where(word => is_forbidden(word, shown))
}
