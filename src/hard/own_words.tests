const description = "the baker opposite the red door past the black pug"

test "no look is allowed, whatever the description" {
  look = each(Look.all).name
  expect first_forbidden("the {look} man", description) == look
}

test "a role, breed, coat or color is forbidden only if the description has it" {
  for word in ["baker", "red", "black", "pug"] {
    expect first_forbidden("the man with the {word}", description) == word
  }

  expect first_forbidden("the widow with a blue door and a white poodle", description) is none
}

test "the description's other words may be used again" {
  shown = "the woman opposite the house with the loudest terrier"
  expect first_forbidden("the woman opposite the house with the loudest dog", shown) is none
}

test "a denial, capitals and punctuation hide nothing" {
  for typed in [
    "the man without a pug",
    "the PUG's owner",
    "the pug’s owner",
    "one by(pug),a man",
  ] {
    expect first_forbidden(typed, description) == "pug"
  }
}

test "the first word is the address's, and not the description's" {
  expect first_forbidden("the pug's freckled baker", description) == "pug"
  expect first_forbidden("the freckled baker with the pug", description) == "freckled"
}
