import ./sample
import ./street

test "a parcel comes back with a new tag until it reaches its owner" {
  var rng = random.new(1)
  var parcels = Parcels(edit rng)
  lane = sample.lane()
  owner = lane.people[5]
  request = parcels.begin(lane, 1, owner, edit rng)
  item = parcels.held[0].item
  expect directions.picks_out(lane, sample.mentions(request)[0], owner)

  refusal = parcels.receive(lane, 3, item, lane.people[0], edit rng)
  expect directions.picks_out(lane, sample.mentions(refusal)[0], owner)
  expect parcels.holds(item) and parcels.held[0].day == 3 and parcels.wrong_doors == 1

  expect parcels.receive(lane, 4, item, owner, edit rng).starts_with("My {item.name}!")
  expect not parcels.holds(item) and parcels.returned == [item]
}

test "every item is handed out once, two at a time, and the last one home ends it" (seed: u32) {
  var rng = random.new(seed)
  var parcels = Parcels(edit rng), handed_out = List<Item>()
  lane = sample.lane()
  for sent_home in 0..7 {
    while parcels.has_room() {
      request = parcels.begin(lane, 1, lane.people[handed_out.size], edit rng)
      item = parcels.held[parcels.held.size - 1].item
      expect request.starts_with("I enclose the {item.name} ")
      handed_out.push(item)
    }

    expect parcels.held.size == min(2, 7 - sent_home) and not parcels.are_done()
    parcel = street.pick(edit rng, parcels.held)
    _ = parcels.receive(lane, 1, parcel.item, parcel.owner, edit rng)
  }

  expect handed_out.sorted_by(item => Int(item)) == Item.all
  expect parcels.are_done() and not parcels.has_room()
}

test "the list says how to get a parcel only when there's none to send" {
  var rng = random.new(1)
  var parcels = Parcels(edit rng)
  expect parcels.tally() == "Parcels sent home: 0 of 7."
  expect parcels.lines() == ["  Write to someone, and you'll be given one."]
  _ = parcels.begin(sample.lane(), 3, sample.lane().people[0], edit rng)
  expect parcels.lines().join(" ").ends_with("as of day 3.")
}
