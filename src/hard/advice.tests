import random
import ../sample { fitting }
import ../street { Breed, Coat, Look, Paint, Person, Plot, Role }

fn parcel_for(owner: Person, tag: Str) -> Parcel { Parcel { item: :hat, owner, tag, day: 1 } }

test "he goes by a dog or a door, and around the words of the description" {
  lane = sample.lane()
  edith = lane.people[5]
  expect suggest(lane, parcel_for(edith, "the fiddler with the green door"))
    == "the person past the spaniel"
  expect suggest(lane, parcel_for(edith, "the fiddler past the spaniel"))
    == "the person before the pug"
}

// No real description forbids this much, so it covers any street and any description.
test "the church and the pond lead to anyone, with every other word forbidden" (seed: u32) {
  today = sample.generated(seed)
  giveaways = Role.all.map(role => role.name)
    + Breed.all.map(breed => breed.name)
    + Coat.all.map(coat => coat.name)
    + Paint.all.map(paint => paint.name)
  for owner in today.people {
    text = suggest(today, parcel_for(owner, giveaways.join(" ")))
    expect fitting(today, text) == [owner]
    expect not giveaways.any(word => text.contains(word))
    expect not Look.all.any(look => text.contains(look.name))
  }
}

test "in any house, he can tell apart two people who differ only in age and look" {
  home = each(street.plots())
  var today = sample.lane()
  today.dogs.clear()
  for edit house in today.houses { house.paint = :red }

  // The neighbors are older and younger than both, and everyone is a widow.
  widow = today.people[0]
  pair: List<Person> = [
    Person { ..widow, look: :barefoot, age: 50, home },
    Person { ..widow, look: :freckled, age: 60, home },
  ]
  across = Plot { ..home, side: if home.side is :west { :east } else { :west } }
  today.people = pair + [
    Person { ..widow, look: :sunburnt, age: 40, home: across },
    Person { ..widow, look: :tattooed, age: 70, home: across },
  ]

  for owner in pair {
    expect fitting(today, suggest(today, parcel_for(owner, "the widow with the red door")))
      == [owner]
  }
}

test "in twenty villages, advice goes by dogs and doors, and averages under 4p" {
  var prices = List<Int>()
  for seed in 0..20 {
    today = sample.generated(u32(seed))
    var rng = random.new(seed)
    for owner in today.people {
      text = suggest(today, parcel_for(owner, directions.describe(today, owner, edit rng)))
      expect text.ends_with(" door") or Breed.all.any(breed => text.ends_with(breed.name))
      prices.push(purse.price(text))
    }
  }

  expect prices.sum() < 4 * prices.size and prices.all(pence => pence <= 6)
}
