// Draws an address in two ways, in short and written out in full, and checks that the postman makes
// the same of both. The full one is drawn first, and none of the game's code shortens it.
import random
import ./address { Address }
import ./description { residents }
import ./question
import ./sample
import ./street { Street, pick }

// A few words of an address.
data Piece { short: Text, full: Text, is_direction: Bool = false }

fn plain(words: Str) -> Piece { Piece { short: words, full: words } }

fn any_of(edit rng: random.Rng, choices: Str) -> Text { pick(edit rng, choices.split('|').list()) }

const of_houses = "red|blue|green|yellow|purple"
const of_dogs = "black|white|brown|spotted|loudest|quietest"
const of_people = "freckled|barefoot|oldest|eldest|youngest"

// A noun, with describing words that let "one" stand for it.
fn draw_one(edit rng: random.Rng) -> Piece {
  (noun, telling, others) = match rng.below(3) {
    0 => ("house", of_houses, "{of_dogs}|{of_people}")
    1 => ("dog", of_dogs, "{of_dogs}|{of_people}")
    else => ("person", of_people, "{of_people}")
  }

  var words: List<Text> = [any_of(edit rng, telling)]
  if rng.chance(0.2) { words.push(any_of(edit rng, others)) }
  rng.shuffle(edit words)
  Piece { short: "{words.join(" ")} one", full: "{words.join(" ")} {noun}" }
}

fn draw_phrase(edit rng: random.Rng, depth: Int) -> List<Piece> {
  var pieces: List<Piece> = match rng.below(12) {
    0..=2 => [plain(any_of(edit rng, "the|a|an||the red door's")), draw_one(edit rng)]
    3 => [plain(any_of(edit rng, "the|a")), Piece { short: "one", full: "person" }]
    4 if depth > 0 => [plain("the neighbor of")] + draw_phrase(edit rng, depth - 1)
    5..=8 if depth < 2 or rng.chance(0.1) => [plain(any_of(edit rng, "the church|the pond"))]
    else => [plain(any_of(edit rng, "the person|the man|the house|a red door|a dog|a pug's owner"))]
  }

  pieces += draw_links(edit rng, depth, rng.below(depth + 1))
  if rng.chance(0.1) { [plain("(")] + pieces + [plain(")")] } else { pieces }
}

const links = "with|without|has no|opposite|not opposite|past|not before|by|nearest|one door past|one door before"

fn draw_links(edit rng: random.Rng, depth: Int, count: Int) -> List<Piece> {
  var pieces = List<Piece>()
  for at in 0..count {
    if at > 0 { pieces.push(plain(any_of(edit rng, "and|,|"))) }
    is_side = rng.chance(0.15)
    link = any_of(edit rng, if is_side { "on the west side|not on the east side" } else { links })
    filler = if rng.chance(0.2) { "who lives " } else { "" }
    pieces.push(Piece { ..plain("{filler}{link}"), is_direction: true })
    if not is_side { pieces += draw_phrase(edit rng, depth - 1) }
  }

  pieces
}

// In full, there's an "and" between a landmark and any directions that follow it.
fn in_full(pieces: [Piece]) -> Text {
  var text = ""
  for piece in pieces {
    if piece.is_direction and text.words().last() is some("church" | "pond") { text.add(" and") }
    text.add(" {piece.full}")
  }

  text
}

// Each of his questions, with the people whom each answer leaves.
fn asked(today: Street, envelope: Address) -> List<(Text, List<List<street.Person>>)> {
  if residents(today, envelope.description).size < 2 { return [] }
  question.questions(today, envelope).map(each => {
    (each.text(), each.choices.map(choice => residents(today, choice.address.description)))
  })
}

fn expect_alike(today: Street, short: Str, full: Str) {
  meant = address.read(full) catch problem {
    _ = address.read(short) catch own {
      if problem is :lost_at("and") {
        // He can't quote an "and" that wasn't typed.
        expect own is :lost_at(word) and short.words().has(word)
      } else {
        expect own == problem
      }

      return
    }

    panic("he takes '{short}', but not '{full}'")
  }

  envelope = address.read(short) catch _ { panic("he takes '{full}', but not '{short}'") }
  if envelope.description != meant.description { panic("'{short}' doesn't mean '{full}'") }
  expect asked(today, envelope) == asked(today, meant)

  // What he may quote is as it was typed.
  expect address.split_words(envelope.text) == address.split_words(short)
  expect envelope.phrases.all(phrase => envelope.text.contains(phrase.text))
}

test "an address means what it does when it's written out in full" (seed: u32) {
  var rng = random.new(seed)
  today = sample.generated(seed)
  for _ in 0..40 {
    pieces = draw_phrase(edit rng, 2)
    short = pieces.map(piece => piece.short).join(" ")
    expect_alike(today, short, in_full(pieces))
  }
}
