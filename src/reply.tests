import ./address
import ./sample { fitting }

fn letter(message: Str) -> Letter { Letter { address: address.read("the man"), message } }

test "a reply is dated, takes up the message, and is signed" {
  var rng = random.new(1)
  lane = sample.lane()
  var parcels = Parcels(edit rng)
  letters = [letter("Tea?"), letter("")]
  lines = compose(lane, 4, lane.people[2], letters, [], edit parcels, edit rng).lines()
  text = lines.join(" ")
  expect lines[0].ends_with("day 4") and lines.all(line => line.size <= 78)
  expect text.contains("Dear stranger") and text.contains("2 letters")
  expect text.contains("\"Tea?\"") and text.contains("Cora Lumley")
}

test "the gossip and the parcel point to two strangers, and the signature to the writer" (
  seed: u32,
) {
  var rng = random.new(seed)
  var parcels = Parcels(edit rng)
  lane = sample.lane()
  known = lane.people.filter(person => person.role != :fiddler)
  text =
    compose(lane, 1, lane.people[0], [letter("")], known, edit parcels, edit rng).lines().join("\n")
  named = sample.mentions(text).map(words => sample.who(words))
  expect named == ["edith", "tobias", "agnes"] or named == ["tobias", "edith", "agnes"]
}

fn opening(writer: Person, letters: [Letter], known: [Person] = []) -> Text {
  var rng = random.new(1)
  var parcels = Parcels(edit rng)
  compose(sample.lane(), 1, writer, letters, known, edit parcels, edit rng).paragraphs[0]
}

// The sample street has somebody of every temper.
fn anyone() -> Person { each(sample.lane().people) }

test "a reply quotes the last message of the day, and no other" {
  writer = anyone()
  text = opening(writer, [letter("Tea?"), letter("Cake?"), letter("Gin?"), letter("")])
  expect text.count("\"Gin?\"") == 1 and text.count("\"") == 2
  expect text.contains("4 letters in one day")

  silent = opening(writer, [letter("")])
  expect not silent.contains("\"") and not silent.contains("in one day")
}

test "a reply says once whom each address used to reach, unless that's the writer" {
  writer = anyone()
  lane = sample.lane()
  [first, second, ..] = lane.people.filter(person => person != writer) else panic("there are 14")
  formers: List<Person?> = [first, none, writer, second, first]
  text = opening(writer, formers.map(used_to_reach => Letter { ..letter(""), used_to_reach }))
  expect sample.mentions(text).map(words => fitting(lane, words)) == [[first], [second]]
}

test "only a first reply greets the player as a stranger" {
  cora = sample.lane().people[2]
  expect opening(cora, [letter("")]).starts_with("Dear stranger")
  expect not opening(cora, [letter("")], known: [cora]).contains("stranger")
}

test "people write of their own dogs, and send parcels only to other houses" (seed: u32) {
  var rng = random.new(seed)
  lane = sample.lane()
  for writer in lane.people {
    var parcels = Parcels(edit rng)
    reply = compose(lane, 1, writer, [letter("")], lane.people, edit parcels, edit rng)
    expect parcels.held[0].owner.home != writer.home

    own_news = reply.paragraphs[1].cut('[').0
    for dog in lane.dogs {
      if own_news.contains(dog.text()) { expect dog.home == writer.home }
    }
  }
}

// Edith's reply, and the next number that's drawn after it.
fn from_edith(seed: u32, last_signature: Text?) -> (Reply, Int) {
  var rng = random.new(seed)
  var parcels = Parcels(edit rng)
  lane = sample.lane()
  edith = lane.people[5]
  reply = compose(lane, 2, edith, [letter("")], [edith], edit parcels, edit rng, last_signature)
  (reply, rng.below(1_000_000))
}

test "a signature that still fits is kept, and changes neither the letter nor later draws" (
  seed: u32,
) {
  signature = "the woman past the spaniel"
  (fresh, next_draw) = from_edith(seed, none)
  expect from_edith(seed, signature) == (Reply { ..fresh, signature }, next_draw)
}

test "a signature that now fits nobody, several or somebody else is given up" (seed: u32) {
  stale =
    each("the fiddler with the pug", "the person opposite a red door", "the baker with the spaniel")
  expect from_edith(seed, stale) == from_edith(seed, none)
}
