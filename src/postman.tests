import ./sample

fn excuse(text: Str) -> Text { nobody_fits(sample.lane(), address.read(text)) }

test "when nobody fits, he says which part let him down" {
  expect excuse("the widow opposite the house with the poodle")
    == "Nobody fits. I've looked, and I can't find 'the poodle' today."
  expect excuse("the man past the widow with the pug")
    == "Nobody fits. I can find 'the pug', but not 'the widow with the pug'."
  expect excuse("the man past the pug and opposite the poodle")
    == "Nobody fits. I've looked, and I can't find 'the poodle' today."
  expect excuse("the widow, with the pug") == "Nobody fits all of that at once, not today."
}

test "he quotes the words that were typed" {
  expect excuse("the man with the spotted one")
    == "Nobody fits. I've looked, and I can't find 'the spotted one' today."
}

test "he doesn't blame something that the address denies" {
  for denial in [
    "without a poodle",
    "with no poodle",
    "not past a poodle",
    "not the man with a poodle",
  ] {
    expect not excuse("the widow, {denial}, with the pug").contains("poodle")
  }
}
