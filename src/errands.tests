import ./sample

test "a parcel comes back with new directions until it reaches its owner" {
  var rng = random.new(1)
  var errands = Errands(edit rng)
  lane = sample.lane()
  owner = lane.people[5]
  request = errands.begin(lane, 1, owner, edit rng)
  item = errands.held[0].item
  expect directions.picks_out(lane, sample.mentions(request)[0], owner)

  refusal = errands.receive(lane, 3, item, lane.people[0], edit rng)
  expect directions.picks_out(lane, sample.mentions(refusal)[0], owner)
  expect errands.holds(item) and errands.held[0].day == 3 and errands.wrong_doors == 1

  expect errands.receive(lane, 4, item, owner, edit rng).starts_with("My {item.name}!")
  expect not errands.holds(item) and errands.returned == [item]
}
