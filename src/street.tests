test "every house has one or two residents" (seed: u32) {
  var rng = random.new(seed)
  street = generate(edit rng)
  expect street.houses.size == 12 and street.people.size == 16
  for house in street.houses {
    expect 1 <= street.people.count(person => person.home == house.plot) <= 2
  }
}

test "names and ages differ, roles are shared, and widows are women" (seed: u32) {
  var rng = random.new(seed)
  people = generate(edit rng).people
  for person in people {
    expect people.count(other => other.name == person.name or other.age == person.age) == 1
    expect people.count(other => other.role == person.role) >= 2
    if person.role == :widow { expect person.name.sex == :woman }
  }
}

test "there's a house past the one spaniel, and a loudest terrier" (seed: u32) {
  var rng = random.new(seed)
  dogs = generate(edit rng).dogs
  spaniels = dogs.filter(dog => dog.breed == :spaniel)
  expect spaniels.size == 1 and spaniels[0].home.row < 6
  expect dogs.count(dog => dog.breed == :terrier) >= 2
  for dog in dogs {
    expect dogs.count(other => other.bark == dog.bark or other.text() == dog.text()) == 1
  }
}
