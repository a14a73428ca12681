// The words that a parcel's address may not have in the hard game.
import ../address
import ../street { Breed, Coat, Look, Paint, Role }

// No word of the address is a look, or a role, breed, coat or door color from the description.
pub spec fn is_allowed(typed: Str, description: Str) -> Bool {
  opaque

  every word in address.split_words(typed) {
    (every look: Look { word != look.name })
      and if address.split_words(description).has(word) {
        (every role: Role { word != role.name })
          and (every breed: Breed { word != breed.name })
          and (every coat: Coat { word != coat.name })
          and (every paint: Paint { word != paint.name })
      }
  }
}

// `shown` is the words of the description that came with the parcel.
fn is_forbidden(word: Str, shown: [Text]) -> Bool {
  Look.from_name(word) is not none or (is_giveaway(word) and shown.has(word))
}

fn is_giveaway(word: Str) -> Bool {
  Role.from_name(word) is not none
    or Breed.from_name(word) is not none
    or Coat.from_name(word) is not none
    or Paint.from_name(word) is not none
}

// Returns the first word of the address that's forbidden on a parcel with this description.
pub fn first_forbidden(typed: Str, description: Str) -> Text? {
  claim (result is none) == is_allowed(typed, description)

  shown = address.split_words(description)
  address.split_words(typed).first_where(word => is_forbidden(word, shown))
}
