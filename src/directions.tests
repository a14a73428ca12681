import ./sample { fitting }

test "the check refuses words that fit nobody, several or somebody else" {
  lane = sample.lane()
  edith = lane.people[5]
  expect picks_out(lane, "the fiddler past the spaniel", edith)
  for text in ["the fiddler", "the fiddler with the pug", "the spaniel's owner", "Edith", ""] {
    expect not picks_out(lane, text, edith)
  }
}

// Any dog may be anywhere, and any door any color, as after many nights.
test "everyone can be described in a few words" (
  seed: u32,
  homes: [Plot; 8],
  paints: [street.Paint; 12],
) {
  var today = sample.with_dogs_at(seed, homes), rng = random.new(seed)
  for i, paint in paints { today.houses[i].paint = paint }

  for person in today.people {
    text = describe(today, person, edit rng)
    expect fitting(today, text) == [person]
    expect text.words().count() <= 11
  }
}

test "people can be described with no dogs about, and every door alike" {
  var today = sample.lane(), rng = random.new(1)
  today.dogs.clear()
  for edit house in today.houses { house.paint = :red }
  expect describe(today, today.people[0], edit rng).starts_with("the freckled widow ")
}

// This is the description of last resort, so it has to be readable for everyone.
test "any look and role can be read back" {
  look = each(street.Look.all)
  role = each(street.Role.all)
  var today = sample.lane()
  today.people = [Person { ..today.people[0], look, role }]
  expect picks_out(today, "the {look.name} {role.name} with the red door", today.people[0])
}

// `describe` passes over a way that's false, so a slip here would only make the letters duller.
test "every way to describe a home is true of it" (seed: u32, homes: [Plot; 8]) {
  today = sample.with_dogs_at(seed, homes)
  person = today.people[Int(seed) % today.people.size]
  for way in direct_ways(today, person.home) + roundabout_ways(today, person.home) {
    expect fitting(today, "the person {way}").has(person)
  }
}

test "each name for a dog means that dog alone" (seed: u32) {
  today = sample.generated(seed)
  for dog in today.dogs {
    for name in names_for(today, dog) {
      expect fitting(today, "the owner of {name}")
        == today.people.filter(person => person.home == dog.home)
    }
  }
}

test "the ways to describe Percy's house" {
  expect direct_ways(sample.lane(), sample.west(2)) == [
    "with the blue door",
    "with the spaniel",
    "past a red door",
    "past the black terrier",
    "past the quietest terrier",
    "opposite a green door",
    "opposite the white terrier",
    "opposite the loudest terrier",
    "before a green door",
  ]

  expect roundabout_ways(sample.lane(), sample.west(2)) == [
    "past the house with the black terrier",
    "past the house with the quietest terrier",
    "opposite the house with the white terrier",
    "opposite the house with the loudest terrier",
    "before the green door before the pug",
    "before the fiddler before the pug",
  ]
}

test "descriptions vary, some are nested, and they go by the street when they can" {
  var rng = random.new(1)
  lane = sample.lane()
  percy = lane.people[3]
  texts = List.filled_by(400, _ => describe(lane, percy, edit rng))
  for way in direct_ways(lane, percy.home) + roundabout_ways(lane, percy.home) {
    expect texts.has("the baker {way}") or not picks_out(lane, "the baker {way}", percy)
  }

  expect 60 <= texts.count(text => text.words().count() > 6) <= 140
  expect texts.all(text => not text.contains("freckled"))
}

test "a word can be avoided" (seed: u32) {
  var rng = random.new(seed)
  lane = sample.lane()
  expect not describe(lane, lane.people[3], edit rng, avoiding: "terrier").contains("terrier")
}

test "for anyone, a word is avoided unless every way to their home has it" (
  seed: u32,
  homes: [Plot; 8],
  paints: [street.Paint; 12],
) {
  var today = sample.with_dogs_at(seed, homes), rng = random.new(seed)
  for i, paint in paints { today.houses[i].paint = paint }

  for person in today.people {
    ways = direct_ways(today, person.home) + roundabout_ways(today, person.home)
    paint = today.house_at(person.home).paint.name
    word = street.pick(edit rng, [paint, street.pick(edit rng, today.dogs).breed.name])
    text = describe(today, person, edit rng, avoiding: word)
    expect text.words().has(word) == ways.all(way => way.words().has(word))
  }
}
