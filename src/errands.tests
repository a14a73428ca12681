import ./sample
import ./street

test "a parcel comes back with new directions until it reaches its owner" {
  var rng = random.new(1)
  var errands = Errands(edit rng)
  lane = sample.lane()
  owner = lane.people[5]
  request = errands.begin(lane, 1, owner, edit rng)
  item = errands.held[0].item
  expect directions.picks_out(lane, sample.mentions(request)[0], owner)

  refusal = errands.receive(lane, 3, item, lane.people[0], edit rng)
  expect directions.picks_out(lane, sample.mentions(refusal)[0], owner)
  expect errands.holds(item) and errands.held[0].day == 3 and errands.wrong_doors == 1

  expect errands.receive(lane, 4, item, owner, edit rng).starts_with("My {item.name}!")
  expect not errands.holds(item) and errands.returned == [item]
}

test "every item is handed out once, two at a time, and the last one home ends it" (seed: u32) {
  var rng = random.new(seed)
  var errands = Errands(edit rng), handed_out = List<Item>()
  lane = sample.lane()
  for sent_home in 0..7 {
    while errands.has_room() {
      request = errands.begin(lane, 1, lane.people[handed_out.size], edit rng)
      item = errands.held[errands.held.size - 1].item
      expect request.starts_with("I enclose the {item.name} ")
      handed_out.push(item)
    }

    expect errands.held.size == min(2, 7 - sent_home) and not errands.are_done()
    errand = street.pick(edit rng, errands.held)
    _ = errands.receive(lane, 1, errand.item, errand.owner, edit rng)
  }

  expect handed_out.sorted_by(item => Int(item)) == Item.all
  expect errands.are_done() and not errands.has_room()
}

test "the list says how to get a parcel only when there's none to send" {
  var rng = random.new(1)
  var errands = Errands(edit rng)
  expect errands.tally() == "Parcels sent home: 0 of 7."
  expect errands.lines() == ["  Write to someone, and you'll be given one."]
  _ = errands.begin(sample.lane(), 3, sample.lane().people[0], edit rng)
  expect errands.lines().join(" ").ends_with("as of day 3.")
}
