import ./address
import ./description
import ./sample

fn letter(message: Str) -> Letter { Letter { address: address.read("the man"), message } }

test "a reply is dated, takes up the message, and is signed" {
  var rng = random.new(1)
  lane = sample.lane()
  lines = compose(lane, lane.people[2], [letter("Tea?"), letter("")], [], edit rng).lines(4)
  text = lines.join(" ")
  expect lines[0].ends_with("day 4") and lines.all(line => line.size <= 78)
  expect text.contains("Dear stranger") and text.contains("2 letters")
  expect text.contains("\"Tea?\"") and text.contains("Cora Lumley")
}

test "the gossip is about a stranger, and the signature is the writer's" (seed: u32) {
  var rng = random.new(seed)
  lane = sample.lane()
  writer = lane.people[0]
  stranger = lane.people[5]
  known = lane.people.filter(person => person != stranger)
  text = compose(lane, writer, [letter("")], known, edit rng).lines(1).join("\n")
  expect sample.mentions(text)
      .map(words => { description.residents(lane, address.read(words).description) })
    == [[stranger], [writer]]
}
