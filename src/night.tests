import ./address
import ./description
import ./sample

test "each night exactly one dog moves and one door changes color" (seed: u32) {
  var rng = random.new(seed)
  before = sample.generated(seed)
  after = draw(before, edit rng).applied_to(before)
  expect before.dogs.count(dog => not after.dogs.has(dog)) == 1
  expect before.houses.count(house => not after.houses.has(house)) == 1
}

test "the news says who lost the dog, who gained it and who painted" (seed: u32) {
  var rng = random.new(seed)
  lane = sample.lane()
  change = Change { dog: 1, new_home: sample.east(4), house: 10, new_paint: :green }
  news = change.news(lane, edit rng)
  expect news.starts_with("The brown spaniel has left") and news.ends_with("green. It was purple.")
  expect sample.mentions(news).map(text => {
    description.residents(change.applied_to(lane), address.read(text).description)
      .map(one => one.name)
  }) == [[:percy], [:ida], [:hester]]
}
