import ./sample { fitting }

test "each night exactly one dog moves and one door changes color" (seed: u32) {
  var rng = random.new(seed)
  before = sample.generated(seed)
  after = draw(before, edit rng).applied_to(before)
  expect before.dogs.count(dog => not after.dogs.has(dog)) == 1
  expect before.houses.count(house => not after.houses.has(house)) == 1
}

test "the news says who lost the dog, who gained it and who painted" (seed: u32) {
  var rng = random.new(seed)
  lane = sample.lane()
  change = Change { dog: 1, new_home: sample.east(4), house: 10, new_paint: :green }
  news = change.news(lane, edit rng)
  expect news.starts_with("The brown spaniel has left") and news.ends_with("green. It was purple.")
  expect sample.mentions(news).map(text => sample.names(fitting(change.applied_to(lane), text)))
    == ["percy", "ida", "hester"]
}

test "the news doesn't say that a dog has moved in with whoever has that dog" {
  var rng = random.new(each(0..20))

  // Silas and Flora are both bakers, so it may take their looks to tell them apart.
  change = Change { dog: 1, new_home: sample.east(3), house: 10, new_paint: :green }
  expect not sample.mentions(change.news(sample.lane(), edit rng))[1].contains("spaniel")
}

// The spaniel is one of five dogs, so it would move on 200 nights in 1,000 by luck alone. Looking
// for that on half the nights makes it 600, give or take 16.
test "on about half the nights, the village looks for a change that will be noticed" {
  var rng = random.new(1), noticed = 0
  lane = sample.lane()
  for _ in 0..1000 {
    if choose(lane, edit rng, next => next.dogs[1] != lane.dogs[1]).dog == 1 { noticed += 1 }
  }

  expect 550 <= noticed <= 650
}

test "any dog may go to any other house, and any door may get any other color" {
  var rng = random.new(1), moves = Set<(Int, Plot)>(), coats = Set<(Int, Paint)>()
  lane = sample.lane()
  for _ in 0..1000 {
    change = choose(lane, edit rng, _ => false)
    moves.add((change.dog, change.new_home))
    coats.add((change.house, change.new_paint))
  }

  expect moves.size == 5 * 11 and coats.size == 12 * 4
}
