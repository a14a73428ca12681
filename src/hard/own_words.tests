const tag = "the baker opposite the red door past the black pug"

test "no look is allowed, whatever the tag" {
  look = each(Look.all).name
  expect first_forbidden("the {look} man", tag) == look
}

test "a role, breed, coat or color is forbidden only if the tag has it" {
  for word in ["baker", "red", "black", "pug"] {
    expect first_forbidden("the man with the {word}", tag) == word
  }

  expect first_forbidden("the widow with a blue door and a white poodle", tag) is none
}

test "the tag's other words may be used again" {
  other_tag = "the woman opposite the house with the loudest terrier"
  expect first_forbidden("the woman opposite the house with the loudest dog", other_tag) is none
}

test "a denial, capitals and punctuation hide nothing" {
  for typed in [
    "the man without a pug",
    "the PUG's owner",
    "the pug’s owner",
    "one by(pug),a man",
  ] {
    expect first_forbidden(typed, tag) == "pug"
  }
}

test "the first word is the address's, and not the tag's" {
  expect first_forbidden("the pug's freckled baker", tag) == "pug"
  expect first_forbidden("the freckled baker with the pug", tag) == "freckled"
}
