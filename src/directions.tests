import ./sample

test "the check refuses words that fit nobody, several or somebody else" {
  lane = sample.lane()
  edith = lane.people[5]
  expect picks_out(lane, "the fiddler past the spaniel", edith)
  for text in ["the fiddler", "the fiddler with the pug", "the spaniel's owner", "Edith", ""] {
    expect not picks_out(lane, text, edith)
  }
}

// Any dog may be anywhere, and any door any color, as after many nights.
test "everyone can be described in a few words" (
  seed: u32,
  homes: [Plot; 8],
  paints: [street.Paint; 12],
) {
  var today = sample.with_dogs_at(seed, homes), rng = random.new(seed)
  for i, paint in paints { today.houses[i].paint = paint }

  for person in today.people {
    text = describe(today, person, edit rng)
    expect description.residents(today, address.read(text).description) == [person]
    expect text.words().count() <= 11
  }
}

test "people can be described with no dogs about, and every door alike" {
  var today = sample.lane(), rng = random.new(1)
  today.dogs.clear()
  for edit house in today.houses { house.paint = :red }
  expect describe(today, today.people[0], edit rng).starts_with("the freckled widow ")
}

// This is the description of last resort, so it has to be readable for everyone.
test "any look and role can be read back" {
  look = each(street.Look.all)
  role = each(street.Role.all)
  var today = sample.lane()
  today.people = [Person { ..today.people[0], look, role }]
  expect picks_out(today, "the {look.name} {role.name} with the red door", today.people[0])
}
