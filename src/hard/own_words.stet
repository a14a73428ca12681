// The words that a parcel's address may not have in the hard game.
import ../address
import ../street { Breed, Coat, Look, Paint, Role }

// No word of the address is a look, or a role, breed, coat or door color from the parcel's tag.
pub spec fn is_allowed(typed: Str, tag: Str) -> Bool {
  opaque

  every word in address.split_words(typed) {
    (every look: Look { word != look.name })
      and if address.split_words(tag).has(word) {
        (every role: Role { word != role.name })
          and (every breed: Breed { word != breed.name })
          and (every coat: Coat { word != coat.name })
          and (every paint: Paint { word != paint.name })
      }
  }
}

fn is_forbidden(word: Str, tag_words: [Text]) -> Bool {
  Look.from_name(word) is not none or (is_giveaway(word) and tag_words.has(word))
}

fn is_giveaway(word: Str) -> Bool {
  Role.from_name(word) is not none
    or Breed.from_name(word) is not none
    or Coat.from_name(word) is not none
    or Paint.from_name(word) is not none
}

// Returns the first word of the address that's forbidden on a parcel with this tag.
pub fn first_forbidden(typed: Str, tag: Str) -> Text? {
  claim (result is none) == is_allowed(typed, tag)

  tag_words = address.split_words(tag)
  address.split_words(typed).first_where(word => is_forbidden(word, tag_words))
}
