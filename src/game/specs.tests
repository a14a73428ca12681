// The game's rules, tried on drawn games. They have to hold in any village, whatever is typed.
import ../play { enter, nth }
import ../player
import ../sample { fitting }

test "true answers bring a letter to anyone at all" (seed: u32, index: u8) {
  var game = Game(seed)
  today = game.round.today
  meant = today.people[Int(index) % today.people.size]
  _ = enter(edit game, "to the person")
  while game.round.query is some(open) {
    truth = open.questions[0].choices.first_where(choice => {
      description.residents(today, choice.address.description).has(meant)
    }) else panic("no answer is true")

    _ = enter(edit game, copy truth.label)
  }

  expect game.round.deliveries.map(delivery => delivery.recipient) == [meant]
}

// Reads each question and tells the truth, after saying "dunno" a few times. Returns all that he
// said.
fn write_truthfully(seed: u32, index: u8, hesitations: u8) -> Text {
  var game = Game(seed)
  today = game.round.today
  meant = today.people[Int(index) % today.people.size]
  var envelope = "the person", said = enter(edit game, "to the person"), transcript = ""

  // He has seven questions at first, and any of them may be the one that's answered.
  for _ in 0..hesitations % 7 { said = enter(edit game, "dunno") }
  while said.cut_text("people who fit. ").1 is some(asked) {
    transcript.add(said)
    answer = player.true_answers(today, meant, envelope, asked.cut(':').0)[0]
    said = enter(edit game, answer)
    amended = said.cut_text("Then I'll make it: ").1 else panic("he refused a true answer")
    envelope = amended.cut('.').0
  }

  expect game.round.deliveries.map(delivery => delivery.recipient) == [meant]
  transcript
}

test "a truthful player reaches the person they meant" (seed: u32, index: u8, hesitations: u8) {
  _ = write_truthfully(seed, index, hesitations)
}

expect write_truthfully(6437, 0, 0).contains("Which collie")  // He may query his own words.

test "the game is won by reading each parcel's address on the day it was written" (seed: u32) {
  var game = Game(seed), endings = 0
  _ = enter(edit game, "to the oldest person")
  for _ in 0..10 {
    morning = enter(edit game, "sleep")
    endings += morning.count("voted you an address")
    if morning.contains("voted you an address") {
      expect game.parcels.are_done()
      expect morning.contains("in {game.day() - 1} days and with 0 wrong doors")
      expect morning.contains("you know {game.book.people().size} of your 16 neighbors")
      expect morning.ends_with("as long as you like.")
    }

    for parcel in copy game.parcels.held {
      then = game.past[parcel.day - 1]
      [owner] = fitting(then, parcel.tag) else panic("the tag didn't fit one person")
      _ = enter(edit game, "send {parcel.item.name} to the {owner.look.name} {owner.role.name}")
    }
  }

  expect endings == 1 and game.parcels.are_done() and game.parcels.wrong_doors == 0
}

type Move =
  | write(u8)
  | reply(u8)
  | send(u8)
  | answer(u8)
  | dunno
  | look_back(u8)
  | scribble(Text)
  | sleep

const envelopes: List<Text> = [
  "the person",
  "the house past the spaniel",
  "the oldest neighbor of a dog",
  "the woman opposite a terrier",
  "the loudest dog's owner",
  "the man nearest the red door",
]

// Returns none if the move isn't possible just now.
fn Game.line_for(self, move: Move) -> Text? {
  match move {
    :write(n) => "to {try nth(envelopes, n)}: [hello]"
    :reply(n) => "reply {(try nth(@book.people(), n)).name.text}"
    :send(n) => "send {(try nth(@parcels.held, n)).item.name} to {try nth(envelopes, n / 2)}"
    :answer(n) => (try nth((try @round.query).questions[0].choices, n)).label
    :dunno => "dunno"
    :look_back(day) => "look {day}"
    :scribble(text) => text
    :sleep => "sleep"
  }
}

// The news has to agree with what's different between the two streets.
fn expect_true_news(news: Str, before: Street, after: Street) {
  dog = (before.dogs.find_where(each => not after.dogs.has(each))) else panic("no dog moved")
  door = (before.houses.find_where(each => not after.houses.has(each))) else panic("no new paint")
  expect news.starts_with(". The {before.dogs[dog].text()} has left [")
  expect news.contains(
    "door {after.houses[door].paint.name}. It was {before.houses[door].paint.name}."
  )
  named = sample.mentions(news).first_items(3).map(text => fitting(after, text))
  expect named.map(people => people.map(person => person.home))
    == [[before.dogs[dog].home], [after.dogs[dog].home], [after.houses[door].plot]]
}

fn Game.sleep_and_check(edit self) {
  evening = copy @round
  for delivery in evening.deliveries {
    expect fitting(evening.today, delivery.letter.address.text) == [delivery.recipient]
  }

  morning = enter(edit self, "sleep")
  (letters, some(rest)) = morning.cut_text("News from last night") else panic("there's always news")
  for person in evening.today.people {
    was_written_to = evening.deliveries.any(delivery => delivery.recipient == person)
    expect letters.count(person.name.text) == if was_written_to { 1 } else { 0 }
  }

  for text in sample.mentions(letters) { expect fitting(evening.today, text).size == 1 }
  for text in sample.mentions(rest).first_items(3) { expect fitting(@round.today, text).size == 1 }
  expect_true_news(rest, evening.today, @round.today)

  // The morning lists each parcel, with directions that led to its owner on the day that it gives.
  for parcel in @parcels.held {
    expect rest.contains("The {parcel.item.name} is for")
    expect rest.contains("[{parcel.tag}],")
    expect picks_out(@past[parcel.day - 1], parcel.tag, parcel.owner)
  }

  items = @parcels.held.map(parcel => parcel.item) + @parcels.returned
  expect Set.of(items).size == items.size
}

test "the rules hold whatever is typed" (seed: u32, moves: List<Move>) {
  var game = Game(seed)
  _ = enter(edit game, "to the youngest person")
  game.sleep_and_check()
  for move in moves {
    if move is :sleep {
      game.sleep_and_check()
    } else {
      _ = enter(edit game, game.line_for(move) else continue)
    }
  }

  game.sleep_and_check()
}

// What was printed on someone's latest letter.
data Signed { day: Int, text: Text }

// Sleeps, and checks each letter's signature against its writer's last one.
fn Game.sleep_and_read_signatures(edit self, edit latest: Map<Person, Signed>) {
  evening = @round.today
  day = @day()
  for letter in enter(edit self, "sleep").split_text("'---") {
    writer = evening.people.first_where(person => letter.contains(person.name.text)) else continue
    text = sample.mentions(letter).last() else panic("it's signed")
    expect fitting(evening, text) == [writer]
    if latest.get(writer) is some(last) and last.text != text {
      expect fitting(evening, last.text) != [writer]
    }

    latest[writer] = Signed { day, text }
  }
}

test "a signature lasts while it fits, and book and reply have the latest that was printed" (
  seed: u32,
  is_hard: Bool,
  moves: List<Move>,
) {
  var game = Game(seed, is_hard), latest = Map<Person, Signed>()
  for line in ["to the youngest person", "to the oldest person"] { _ = enter(edit game, line) }
  game.sleep_and_read_signatures(edit latest)
  for move in moves {
    line = game.line_for(move) else continue
    if command.parse(line) is :sleep {
      game.sleep_and_read_signatures(edit latest)
    } else {
      _ = enter(edit game, line)
    }
  }

  _ = enter(edit game, "to the youngest person")
  game.sleep_and_read_signatures(edit latest)
  expect latest.size >= 2
  listed = enter(edit game, "book").replace("   ", " ")  // A long entry takes two lines.
  for person, last in latest {
    expect listed.contains("{person.name.text}, day {last.day}: [{last.text}]")
    expect enter(edit game, "reply {person.name.text}")
      .starts_with("You copy out the address from day {last.day}: [{last.text}].")
  }
}
