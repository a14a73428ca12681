import ./address
import ./description
import ./sample

fn letter(message: Str) -> Letter { Letter { address: address.read("the man"), message } }

test "a reply is dated, takes up the message, and is signed" {
  var rng = random.new(1)
  lane = sample.lane()
  var chores = Errands(edit rng)
  letters = [letter("Tea?"), letter("")]
  lines = compose(lane, 4, lane.people[2], letters, [], edit chores, edit rng).lines()
  text = lines.join(" ")
  expect lines[0].ends_with("day 4") and lines.all(line => line.size <= 78)
  expect text.contains("Dear stranger") and text.contains("2 letters")
  expect text.contains("\"Tea?\"") and text.contains("Cora Lumley")
}

test "the gossip and the parcel point to a stranger, and the signature to the writer" (seed: u32) {
  var rng = random.new(seed)
  lane = sample.lane()
  writer = lane.people[0]
  stranger = lane.people[5]
  known = lane.people.filter(person => person != stranger)
  var chores = Errands(edit rng)
  text = compose(lane, 1, writer, [letter("")], known, edit chores, edit rng).lines().join("\n")
  expect sample.mentions(text)
      .map(words => { description.residents(lane, address.read(words).description) })
    == [[stranger], [stranger], [writer]]
}
