import ./play { enter, nth }
import ./player
import ./sample { fitting, names }

fn sample_game() -> Game { Game.on(sample.lane(), random.new(1)) }

fn Game.recipients(self) -> Text { names(@round.deliveries.map(delivery => delivery.recipient)) }

test "the postman delivers a letter, or says why he can't" {
  var game = sample_game()
  expect enter(edit game, "to the house past the spaniel: Hello").contains("Delivered")
  expect enter(edit game, "to the widow with the pug").contains("Nobody fits")
  expect enter(edit game, "to 12 High Street").contains("house number")
  expect enter(edit game, "to the spaniel").contains("a spaniel can't read")
  expect enter(edit game, "to").contains("blank envelope")
  expect game.recipients() == "edith"
}

test "every example in the help can be read" {
  examples = help.words.lines().filter(line => line.starts_with("  the "))
  expect examples.size == 3
  for example in examples { _ = address.read(example) }
}

test "he asks until one resident is left, and the letter keeps its message" {
  var game = sample_game()
  expect enter(edit game, "the house with the terrier: Hush!")
    .ends_with("I count 3 people who fit. Which terrier: black or white?\"")
  expect enter(edit game, "the black one")
    .ends_with("2 people who fit. Which are they: widow or sailor?\"")
  expect game.recipients() == ""

  expect enter(edit game, "the sailor").contains("the house with the black terrier, a sailor.")
  expect game.recipients() == "ned" and game.round.deliveries[0].letter.message == "Hush!"
}

test "a question outlasts a look and a stray answer, but not a new letter" {
  var game = sample_game()
  _ = enter(edit game, "to the house with the terrier")
  _ = enter(edit game, "look")
  expect enter(edit game, "the purple door").contains("isn't one of the answers")
  expect enter(edit game, "white").contains("Delivered")

  _ = enter(edit game, "to the house with the terrier")
  expect enter(edit game, "to the 3rd house").contains("house number")
  expect enter(edit game, "white").contains("isn't a command")
  expect game.recipients() == "ravi"
}

test "a line with a message isn't an answer, since the message would be lost" {
  var game = sample_game()
  expect enter(edit game, "the house before the spaniel: Tea?").contains("widow or sailor?")
  said = enter(edit game, "the widow: Gin?")
  expect game.recipients() == ""
  expect said.contains("needs its 'to'") and said.contains("widow or sailor?")

  _ = enter(edit game, "the widow")
  expect game.recipients() == "agnes" and game.round.deliveries[0].letter.message == "Tea?"
}

test "any new letter takes the old one back, even if it can't be sent" {
  var game = sample_game()
  _ = enter(edit game, "to the house with the terrier")
  _ = enter(
    edit game,
    each("to the pond", "to the widow with the pug", "reply Ida", "send hat to the widow"),
  )
  expect enter(edit game, "white").contains("isn't a command")
  expect game.recipients() == ""
}

test "a full envelope still gets there, by guesses that he squeezes in" {
  var game = sample_game()
  expect enter(edit game, "to the widow" + " opposite the door".repeat(66))
    .contains("freckled widow: yes")
  expect enter(edit game, "no").contains("barefoot widow: yes")
  expect enter(edit game, "no").contains("Delivered")
  expect enter(edit game, "sleep").contains("Ida Crake")
}

test "the player may not know, or may give up" {
  var game = sample_game()
  _ = enter(edit game, "to the house before the spaniel")
  expect enter(edit game, "dunno").contains("man or woman")
  expect enter(edit game, "dunno").contains("yes or no")
  expect enter(edit game, "dunno").contains("envelope back")
  expect enter(edit game, "never mind").contains("didn't ask")

  _ = enter(edit game, "to the house before the spaniel")
  expect enter(edit game, "never mind").contains("envelope back")
  expect enter(edit game, "widow").contains("isn't a command")
  expect game.recipients() == ""
}

test "true answers bring a letter to anyone at all" (seed: u32, index: u8) {
  var game = Game(seed)
  today = game.round.today
  meant = today.people[Int(index) % today.people.size]
  _ = enter(edit game, "to the person")
  while game.round.query is some(open) {
    truth = open.questions[0].choices.first_where(choice => {
      description.residents(today, choice.address.description).has(meant)
    }) else panic("no answer is true")

    _ = enter(edit game, copy truth.label)
  }

  expect game.round.deliveries.map(delivery => delivery.recipient) == [meant]
}

// Reads each question and tells the truth, after saying "dunno" a few times. Returns all that he
// said.
fn write_truthfully(seed: u32, index: u8, hesitations: u8) -> Text {
  var game = Game(seed)
  today = game.round.today
  meant = today.people[Int(index) % today.people.size]
  var envelope = "the person", said = enter(edit game, "to the person"), transcript = ""

  // He has seven questions at first, and any of them may be the one that's answered.
  for _ in 0..hesitations % 7 { said = enter(edit game, "dunno") }
  while said.cut_text("people who fit. ").1 is some(asked) {
    transcript.add(said)
    answer = player.true_answers(today, meant, envelope, asked.cut(':').0)[0]
    said = enter(edit game, answer)
    amended = said.cut_text("Then I'll make it: ").1 else panic("he refused a true answer")
    envelope = amended.cut('.').0
  }

  expect game.round.deliveries.map(delivery => delivery.recipient) == [meant]
  transcript
}

test "a truthful player reaches the person they meant" (seed: u32, index: u8, hesitations: u8) {
  _ = write_truthfully(seed, index, hesitations)
}

expect write_truthfully(6437, 0, 0).contains("Which collie")  // He may query his own words.

test "the street changes overnight, and earlier days can be looked up" {
  var game = sample_game()
  first_map = enter(edit game, "look").cut(':').1.map(map => "{map}")
  expect enter(edit game, "sleep").starts_with("=== Day 2 ===")
  expect enter(edit game, "look").cut(':').1 != first_map
  for line in ["look 1", "look yesterday"] { expect enter(edit game, line).cut(':').1 == first_map }
  for line in ["look 0", "look 3", "look up", "look 99999999999999999999"] {
    expect enter(edit game, line).ends_with("Today is day 2.")
  }
}

test "look shows the very day that was typed, or else answers as it does for day 0" (far: Int) {
  var game = sample_game()
  for _ in 0..2 { _ = enter(edit game, "sleep") }

  no_such_day = enter(edit game, "look 0")
  for day in [far] + List.filled_by(9, i => i - 4) {
    for line in ["look {day}", "Look day {day}.", "map [{day}]", "l \"{day}\"", "look {day}: -1"] {
      said = enter(edit game, line)
      if 1 <= day <= 3 {
        expect said.cut(':').0.ends_with(" day {day}")
      } else {
        expect said == no_such_day
      }
    }
  }
}

test "a question about yesterday's street can't be answered today" {
  var game = sample_game()
  _ = enter(edit game, "to the house with the terrier")
  expect enter(edit game, "sleep").contains("it can't go")
  expect enter(edit game, "white").contains("isn't a command")
}

test "recipients write back once, the next morning, and then appear on the map" {
  var game = sample_game()
  for line in [
    "the house past the spaniel",
    "the youngest person",
    "the purple door",
    "the widow",
  ] {
    _ = enter(edit game, line)
  }

  expect not enter(edit game, "look").contains("Edith")
  morning = enter(edit game, "sleep")
  expect morning.count("written on the evening of day 1") == 2
  expect morning.count("Edith Nettle") == 1 and morning.count("Hester Vane") == 1
  expect enter(edit game, "look").contains("Edith Nettle, fiddler, 29")
  expect not enter(edit game, "sleep").contains("written on")
}

test "each reply answers its own writer's letters, and knows whether they've met" {
  var game = sample_game()
  for line in [
    "to the barefoot widow: Tea?",
    "to the purple door: Gin?",
    "to the barefoot widow: Jam?",
  ] {
    _ = enter(edit game, line)
  }

  [cora, hester, _] = enter(edit game, "sleep")
      .replace("   | ", " ")
      .split_text("'---")
      .map(text => "{text}") else {
    panic("two people wrote")
  }

  expect cora.contains("Cora Lumley") and cora.contains("Dear stranger")
  expect cora.contains("\"Jam?\"") and not cora.contains("Tea?") and not cora.contains("Gin?")
  expect hester.contains("Hester Vane") and hester.contains("\"Gin?\"")

  _ = enter(edit game, "to the barefoot widow")
  expect not enter(edit game, "sleep").contains("Dear stranger")
}

test "the book keeps the address that each person last signed with" {
  var game = sample_game()
  expect enter(edit game, "book").contains("empty")
  for day in 1..=2 {
    _ = enter(edit game, "to the beekeeper")
    signature =
      sample.mentions(enter(edit game, "sleep").cut_text("'---").0).last() else panic("it's signed")
    expect enter(edit game, "book").ends_with("Hester Vane, day {day}: [{signature}]")
  }
}

// Edith has written back from the house past the spaniel, which has since moved to just before Ida.
fn game_after_the_spaniel_moved() -> Game {
  var game = sample_game(), moved = sample.lane()
  _ = enter(edit game, "to the house past the spaniel")
  _ = enter(edit game, "sleep")
  moved.dogs[1].home = sample.east(3)
  game.round = Round(moved)
  game
}

test "an old address reaches a new correspondent, who says whose it was" {
  var game = game_after_the_spaniel_moved()
  today = game.round.today
  expect enter(edit game, "to The House past the spaniel").contains("Delivered")
  expect game.recipients() == "ida"

  morning = enter(edit game, "sleep")
  expect morning.contains("Ida Crake") and not morning.contains("Edith")
  expect names(fitting(today, sample.mentions(morning)[0])) == "edith"
}

test "a reply goes by the address in the book, and not by the name" {
  var game = game_after_the_spaniel_moved()
  game.set_signature("edith", "the woman past the spaniel")
  expect enter(edit game, "book").contains("Edith Nettle, day 1: [the woman past the spaniel]")
  expect enter(edit game, "reply to Agnes").contains("Reply to whom?")
  expect enter(edit game, "reply Edith: Dear Edith").contains("Delivered")
  expect game.recipients() == "ida"
}

// Sleeps, and returns the names of those whom the first reply says its address used to mean.
fn Game.formers_in_reply(edit self) -> Text {
  today = @round.today
  opening = enter(edit self, "sleep").cut_text("  |   | ").0
  names(sample.mentions(opening).flat_map(text => fitting(today, text)))
}

fn Game.set_signature(edit self, name: Str, text: Str) {
  entry = @book.find(name) else panic("they have written")
  @book.record(Entry { ..entry, signed: address.read(text) })
}

test "a reply that reaches someone new is told whose address it was" {
  var game = game_after_the_spaniel_moved()
  game.set_signature("edith", "the woman past the spaniel")
  _ = enter(edit game, "reply Edith: Dear Edith")
  expect game.round.deliveries[0].letter.message == "Dear Edith"
  expect game.recipients() == "ida" and game.formers_in_reply() == "edith"
}

test "so is a letter to a signature that was copied out by hand" {
  var game = game_after_the_spaniel_moved()
  game.set_signature("edith", "the woman past the spaniel")
  _ = enter(edit game, "to [the woman past the spaniel]")
  expect game.recipients() == "ida" and game.formers_in_reply() == "edith"
}

test "a reply that reaches someone new after a question is told too" {
  var game = game_after_the_spaniel_moved()
  game.set_signature("edith", "the person with the spaniel")
  expect enter(edit game, "reply Edith").contains("man or woman?")
  _ = enter(edit game, "woman")
  expect game.recipients() == "flora" and game.formers_in_reply() == "edith"
}

test "a reply that reaches the person it names mentions nobody else" {
  var game = game_after_the_spaniel_moved()
  game.set_signature("edith", "the youngest person")
  _ = enter(edit game, "reply Edith")
  expect game.recipients() == "edith" and game.formers_in_reply() == ""
}

// Writes to Edith on this street, and returns how she signs her reply.
fn Game.ediths_signature_on(edit self, today: Street) -> Text {
  @round = Round(today)
  _ = enter(edit self, "to the youngest person")
  sample.mentions(enter(edit self, "sleep").cut_text("'---").0).last() else panic("it's signed")
}

test "a stale signature is replaced, and the new one is kept even when the old one fits again" {
  var game = game_after_the_spaniel_moved()
  game.set_signature("edith", "the woman past the spaniel")
  replacement = game.ediths_signature_on(game.round.today)
  expect replacement != "the woman past the spaniel"
  expect game.ediths_signature_on(sample.lane()) == replacement
}

test "a signature that was stale only between two letters is kept" {
  var game = game_after_the_spaniel_moved()
  game.set_signature("edith", "the woman past the spaniel")
  _ = enter(edit game, "reply Edith")
  expect enter(edit game, "sleep").contains("Ida Crake")
  expect game.ediths_signature_on(sample.lane()) == "the woman past the spaniel"
}

test "an old address is known again when an answer completes it" {
  var game = sample_game(), moved = sample.lane()
  for line in ["to the house with the terrier", "white", "sleep"] { _ = enter(edit game, line) }
  moved.dogs[2].home = sample.east(4)
  game.round = Round(moved)
  for line in ["to the house with the terrier", "white"] { _ = enter(edit game, line) }
  expect game.recipients() == "ida" and game.formers_in_reply() == "ravi"
}

test "over two months, a reply says so whenever its address last reached someone else" {
  var game = Game(u32(each(0..3))), last_reached = Map<Text, street.Person>(), surprises = 0
  for _ in 0..60 {
    _ = enter(edit game, "to the house opposite the terrier")
    while game.round.query is some(open) {
      _ = enter(edit game, copy open.questions[0].choices[0].label)
    }

    [delivery] = copy game.round.deliveries else {
      _ = enter(edit game, "sleep")
      continue
    }

    written = delivery.letter.address.text
    formers = game.formers_in_reply()
    if last_reached.get(written) is some(former) {
      expect formers == if former == delivery.recipient { "" } else { former.name.name }
      if former != delivery.recipient { surprises += 1 }
    }

    last_reached[written] = delivery.recipient
  }

  expect surprises > 0
}

// By luck alone, it would happen in about 25 of these games.
test "an address often reaches somebody new the very next day" {
  var stale = 0
  for seed in 0..200 {
    var game = Game.on(sample.lane(), random.new(seed))
    for line in ["to the house past the spaniel", "sleep", "to the house past the spaniel"] {
      _ = enter(edit game, line)
    }

    if game.recipients() is not "" | "edith" { stale += 1 }
  }

  expect 70 <= stale <= 120
}

test "within a month, the house past the spaniel is somebody else" {
  var game = Game(u32(each(0..20)))
  for _ in 0..30 {
    _ = enter(edit game, "to the oldest person at the house past the spaniel")
    _ = enter(edit game, "sleep")
  }

  expect game.book.people().size > 1
}

test "a parcel has to be held, and can be sent only once a day" {
  var game = sample_game()
  expect enter(edit game, "send hat to the purple door").contains("no hat")
  _ = enter(edit game, "to the purple door")
  expect enter(edit game, "sleep").contains("I enclose")

  item = game.parcels.held[0].item.name
  expect enter(edit game, "send {item} to the widow").contains("3 people")
  expect enter(edit game, "never mind").contains("envelope back")
  expect enter(edit game, "send the {item} to the beekeeper").contains("Delivered")
  expect enter(edit game, "send {item} to the gardener").contains("delivered that today")
  expect enter(edit game, "sleep").contains("isn't mine")
  expect enter(edit game, "parcels").contains("The {item} is for")
}

test "the game is won by reading each parcel's address on the day it was written" (seed: u32) {
  var game = Game(seed), endings = 0
  _ = enter(edit game, "to the oldest person")
  for _ in 0..10 {
    morning = enter(edit game, "sleep")
    endings += morning.count("voted you an address")
    if morning.contains("voted you an address") {
      expect game.parcels.are_done()
      expect morning.contains("in {game.day() - 1} days and with 0 wrong doors")
      expect morning.contains("you know {game.book.people().size} of your 16 neighbors")
      expect morning.ends_with("as long as you like.")
    }

    for parcel in copy game.parcels.held {
      then = game.past[parcel.day - 1]
      [owner] = fitting(then, parcel.tag) else panic("the tag didn't fit one person")
      _ = enter(edit game, "send {parcel.item.name} to the {owner.look.name} {owner.role.name}")
    }
  }

  expect endings == 1 and game.parcels.are_done() and game.parcels.wrong_doors == 0
}

type Move =
  | write(u8)
  | reply(u8)
  | send(u8)
  | answer(u8)
  | dunno
  | look_back(u8)
  | scribble(Text)
  | sleep

const envelopes: List<Text> = [
  "the person",
  "the house past the spaniel",
  "the oldest neighbor of a dog",
  "the woman opposite a terrier",
  "the loudest dog's owner",
  "the man nearest the red door",
]

// Returns none if the move isn't possible just now.
fn Game.line_for(self, move: Move) -> Text? {
  match move {
    :write(n) => "to {try nth(envelopes, n)}: [hello]"
    :reply(n) => "reply {(try nth(@book.people(), n)).name.text}"
    :send(n) => "send {(try nth(@parcels.held, n)).item.name} to {try nth(envelopes, n / 2)}"
    :answer(n) => (try nth((try @round.query).questions[0].choices, n)).label
    :dunno => "dunno"
    :look_back(day) => "look {day}"
    :scribble(text) => text
    :sleep => "sleep"
  }
}

// The news has to agree with what's different between the two streets.
fn expect_true_news(news: Str, before: Street, after: Street) {
  dog = (before.dogs.find_where(each => not after.dogs.has(each))) else panic("no dog moved")
  door = (before.houses.find_where(each => not after.houses.has(each))) else panic("no new paint")
  expect news.starts_with(". The {before.dogs[dog].text()} has left [")
  expect news.contains(
    "door {after.houses[door].paint.name}. It was {before.houses[door].paint.name}."
  )
  named = sample.mentions(news).first_items(3).map(text => fitting(after, text))
  expect named.map(people => people.map(person => person.home))
    == [[before.dogs[dog].home], [after.dogs[dog].home], [after.houses[door].plot]]
}

fn Game.sleep_and_check(edit self) {
  evening = copy @round
  for delivery in evening.deliveries {
    expect fitting(evening.today, delivery.letter.address.text) == [delivery.recipient]
  }

  morning = enter(edit self, "sleep")
  (letters, some(rest)) = morning.cut_text("News from last night") else panic("there's always news")
  for person in evening.today.people {
    was_written_to = evening.deliveries.any(delivery => delivery.recipient == person)
    expect letters.count(person.name.text) == if was_written_to { 1 } else { 0 }
  }

  for text in sample.mentions(letters) { expect fitting(evening.today, text).size == 1 }
  for text in sample.mentions(rest).first_items(3) { expect fitting(@round.today, text).size == 1 }
  expect_true_news(rest, evening.today, @round.today)

  // The morning lists each parcel, with directions that led to its owner on the day that it gives.
  for parcel in @parcels.held {
    expect rest.contains("The {parcel.item.name} is for")
    expect rest.contains("[{parcel.tag}],")
    expect picks_out(@past[parcel.day - 1], parcel.tag, parcel.owner)
  }

  items = @parcels.held.map(parcel => parcel.item) + @parcels.returned
  expect Set.of(items).size == items.size
}

test "the rules hold whatever is typed" (seed: u32, moves: List<Move>) {
  var game = Game(seed)
  _ = enter(edit game, "to the youngest person")
  game.sleep_and_check()
  for move in moves {
    if move is :sleep {
      game.sleep_and_check()
    } else {
      _ = enter(edit game, game.line_for(move) else continue)
    }
  }

  game.sleep_and_check()
}

// What was printed on someone's latest letter.
data Signed { day: Int, text: Text }

// Sleeps, and checks each letter's signature against its writer's last one.
fn Game.sleep_and_read_signatures(edit self, edit latest: Map<Person, Signed>) {
  evening = @round.today
  day = @day()
  for letter in enter(edit self, "sleep").split_text("'---") {
    writer = evening.people.first_where(person => letter.contains(person.name.text)) else continue
    text = sample.mentions(letter).last() else panic("it's signed")
    expect fitting(evening, text) == [writer]
    if latest.get(writer) is some(last) and last.text != text {
      expect fitting(evening, last.text) != [writer]
    }

    latest[writer] = Signed { day, text }
  }
}

test "a signature lasts while it fits, and book and reply have the latest that was printed" (
  seed: u32,
  is_hard: Bool,
  moves: List<Move>,
) {
  var game = Game(seed, is_hard), latest = Map<Person, Signed>()
  for line in ["to the youngest person", "to the oldest person"] { _ = enter(edit game, line) }
  game.sleep_and_read_signatures(edit latest)
  for move in moves {
    line = game.line_for(move) else continue
    if command.parse(line) is :sleep {
      game.sleep_and_read_signatures(edit latest)
    } else {
      _ = enter(edit game, line)
    }
  }

  _ = enter(edit game, "to the youngest person")
  game.sleep_and_read_signatures(edit latest)
  expect latest.size >= 2
  listed = enter(edit game, "book").replace("   ", " ")  // A long entry takes two lines.
  for person, last in latest {
    expect listed.contains("{person.name.text}, day {last.day}: [{last.text}]")
    expect enter(edit game, "reply {person.name.text}")
      .starts_with("You copy out the address from day {last.day}: [{last.text}].")
  }
}
