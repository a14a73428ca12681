import ./sample

fn letter(text: Str) -> Letter { Letter { address: address.read(text) } }

test "a letter is delivered only if exactly one resident fits" {
  var round = Round(sample.lane())
  expect round.post(letter("the widow")) == :several_fit
  expect round.post(letter("the house before the spaniel")) == :several_fit
  expect round.post(letter("the widow with the pug")) == :nobody_fits
  expect round.deliveries.is_empty()

  expect round.post(letter("the house past the spaniel")) is :delivered(_)
  expect round.deliveries.map(delivery => delivery.recipient.name) == [:edith]
}
