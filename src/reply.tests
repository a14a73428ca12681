import ./address
import ./description
import ./sample

fn letter(message: Str) -> Letter { Letter { address: address.read("the man"), message } }

test "a reply is dated, takes up the message, and is signed" {
  var rng = random.new(1)
  lane = sample.lane()
  var chores = Errands(edit rng)
  letters = [letter("Tea?"), letter("")]
  lines = compose(lane, 4, lane.people[2], letters, [], edit chores, edit rng).lines()
  text = lines.join(" ")
  expect lines[0].ends_with("day 4") and lines.all(line => line.size <= 78)
  expect text.contains("Dear stranger") and text.contains("2 letters")
  expect text.contains("\"Tea?\"") and text.contains("Cora Lumley")
}

test "the gossip and the parcel point to two strangers, and the signature to the writer" (
  seed: u32,
) {
  var rng = random.new(seed)
  var chores = Errands(edit rng)
  lane = sample.lane()
  known = lane.people.filter(person => person.role != :fiddler)
  text =
    compose(lane, 1, lane.people[0], [letter("")], known, edit chores, edit rng).lines().join("\n")
  named = sample.mentions(text).map(words => {
    description.residents(lane, address.read(words).description).map(one => one.name)
  })

  expect named == [[:edith], [:tobias], [:agnes]] or named == [[:tobias], [:edith], [:agnes]]
}
