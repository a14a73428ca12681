// Replies, the book and the changing street, mostly worked out by hand on the sample street.
import ../play { enter }
import ../sample { fitting, names }

test "a question about yesterday's street can't be answered today" {
  var game = sample_game()
  _ = enter(edit game, "to the house with the terrier")
  expect enter(edit game, "sleep").contains("it can't go")
  expect enter(edit game, "white").contains("isn't a command")
}

test "recipients write back once, the next morning, and then appear on the map" {
  var game = sample_game()
  for line in [
    "the house past the spaniel",
    "the youngest person",
    "the purple door",
    "the widow",
  ] {
    _ = enter(edit game, line)
  }

  expect not enter(edit game, "look").contains("Edith")
  morning = enter(edit game, "sleep")
  expect morning.count("written on the evening of day 1") == 2
  expect morning.count("Edith Nettle") == 1 and morning.count("Hester Vane") == 1
  expect enter(edit game, "look").contains("Edith Nettle, fiddler, 29")
  expect not enter(edit game, "sleep").contains("written on")
}

test "each reply answers its own writer's letters, and knows whether they've met" {
  var game = sample_game()
  for line in [
    "to the barefoot widow: Tea?",
    "to the purple door: Gin?",
    "to the barefoot widow: Jam?",
  ] {
    _ = enter(edit game, line)
  }

  [cora, hester, _] = enter(edit game, "sleep")
      .replace("   | ", " ")
      .split_text("'---")
      .map(text => "{text}") else {
    panic("two people wrote")
  }

  expect cora.contains("Cora Lumley") and cora.contains("Dear stranger")
  expect cora.contains("\"Jam?\"") and not cora.contains("Tea?") and not cora.contains("Gin?")
  expect hester.contains("Hester Vane") and hester.contains("\"Gin?\"")

  _ = enter(edit game, "to the barefoot widow")
  expect not enter(edit game, "sleep").contains("Dear stranger")
}

test "the book keeps the address that each person last signed with" {
  var game = sample_game()
  expect enter(edit game, "book").contains("empty")
  for day in 1..=2 {
    _ = enter(edit game, "to the beekeeper")
    signature =
      sample.mentions(enter(edit game, "sleep").cut_text("'---").0).last() else panic("it's signed")
    expect enter(edit game, "book").ends_with("Hester Vane, day {day}: [{signature}]")
  }
}

// Edith has written back from the house past the spaniel, which has since moved to just before Ida.
fn game_after_the_spaniel_moved() -> Game {
  var game = sample_game(), moved = sample.lane()
  _ = enter(edit game, "to the house past the spaniel")
  _ = enter(edit game, "sleep")
  moved.dogs[1].home = sample.east(3)
  game.round = Round(moved)
  game
}

test "an old address reaches a new correspondent, who says whose it was" {
  var game = game_after_the_spaniel_moved()
  today = game.round.today
  expect enter(edit game, "to The House past the spaniel").contains("Delivered")
  expect game.recipients() == "ida"

  morning = enter(edit game, "sleep")
  expect morning.contains("Ida Crake") and not morning.contains("Edith")
  expect names(fitting(today, sample.mentions(morning)[0])) == "edith"
}

test "a reply goes by the address in the book, and not by the name" {
  var game = game_after_the_spaniel_moved()
  game.set_signature("edith", "the woman past the spaniel")
  expect enter(edit game, "book").contains("Edith Nettle, day 1: [the woman past the spaniel]")
  expect enter(edit game, "reply to Agnes").contains("Reply to whom?")
  expect enter(edit game, "reply Edith: Dear Edith").contains("Delivered")
  expect game.recipients() == "ida"
}

// Sleeps, and returns the names of those whom the first reply says its address used to mean.
fn Game.formers_in_reply(edit self) -> Text {
  today = @round.today
  opening = enter(edit self, "sleep").cut_text("  |   | ").0
  names(sample.mentions(opening).flat_map(text => fitting(today, text)))
}

fn Game.set_signature(edit self, name: Str, text: Str) {
  entry = @book.find(name) else panic("they have written")
  @book.record(Entry { ..entry, signed: address.read(text) })
}

test "a reply that reaches someone new is told whose address it was" {
  var game = game_after_the_spaniel_moved()
  game.set_signature("edith", "the woman past the spaniel")
  _ = enter(edit game, "reply Edith: Dear Edith")
  expect game.round.deliveries[0].letter.message == "Dear Edith"
  expect game.recipients() == "ida" and game.formers_in_reply() == "edith"
}

test "so is a letter to a signature that was copied out by hand" {
  var game = game_after_the_spaniel_moved()
  game.set_signature("edith", "the woman past the spaniel")
  _ = enter(edit game, "to [the woman past the spaniel]")
  expect game.recipients() == "ida" and game.formers_in_reply() == "edith"
}

test "a reply that reaches someone new after a question is told too" {
  var game = game_after_the_spaniel_moved()
  game.set_signature("edith", "the person with the spaniel")
  expect enter(edit game, "reply Edith").contains("man or woman?")
  _ = enter(edit game, "woman")
  expect game.recipients() == "flora" and game.formers_in_reply() == "edith"
}

test "a reply that reaches the person it names mentions nobody else" {
  var game = game_after_the_spaniel_moved()
  game.set_signature("edith", "the youngest person")
  _ = enter(edit game, "reply Edith")
  expect game.recipients() == "edith" and game.formers_in_reply() == ""
}

// Writes to Edith on this street, and returns how she signs her reply.
fn Game.ediths_signature_on(edit self, today: Street) -> Text {
  @round = Round(today)
  _ = enter(edit self, "to the youngest person")
  sample.mentions(enter(edit self, "sleep").cut_text("'---").0).last() else panic("it's signed")
}

test "a stale signature is replaced, and the new one is kept even when the old one fits again" {
  var game = game_after_the_spaniel_moved()
  game.set_signature("edith", "the woman past the spaniel")
  replacement = game.ediths_signature_on(game.round.today)
  expect replacement != "the woman past the spaniel"
  expect game.ediths_signature_on(sample.lane()) == replacement
}

test "a signature that was stale only between two letters is kept" {
  var game = game_after_the_spaniel_moved()
  game.set_signature("edith", "the woman past the spaniel")
  _ = enter(edit game, "reply Edith")
  expect enter(edit game, "sleep").contains("Ida Crake")
  expect game.ediths_signature_on(sample.lane()) == "the woman past the spaniel"
}

test "an old address is known again when an answer completes it" {
  var game = sample_game(), moved = sample.lane()
  for line in ["to the house with the terrier", "white", "sleep"] { _ = enter(edit game, line) }
  moved.dogs[2].home = sample.east(4)
  game.round = Round(moved)
  for line in ["to the house with the terrier", "white"] { _ = enter(edit game, line) }
  expect game.recipients() == "ida" and game.formers_in_reply() == "ravi"
}

test "over two months, a reply says so whenever its address last reached someone else" {
  var game = Game(u32(each(0..3))), last_reached = Map<Text, street.Person>(), surprises = 0
  for _ in 0..60 {
    _ = enter(edit game, "to the house opposite the terrier")
    while game.round.query is some(open) {
      _ = enter(edit game, copy open.questions[0].choices[0].label)
    }

    [delivery] = copy game.round.deliveries else {
      _ = enter(edit game, "sleep")
      continue
    }

    written = delivery.letter.address.text
    formers = game.formers_in_reply()
    if last_reached.get(written) is some(former) {
      expect formers == if former == delivery.recipient { "" } else { former.name.name }
      if former != delivery.recipient { surprises += 1 }
    }

    last_reached[written] = delivery.recipient
  }

  expect surprises > 0
}

// By luck alone, it would happen in about 25 of these games.
test "an address often reaches somebody new the very next day" {
  var stale = 0
  for seed in 0..200 {
    var game = Game.on(sample.lane(), random.new(seed))
    for line in ["to the house past the spaniel", "sleep", "to the house past the spaniel"] {
      _ = enter(edit game, line)
    }

    if game.recipients() is not "" | "edith" { stale += 1 }
  }

  expect 70 <= stale <= 120
}

test "within a month, the house past the spaniel is somebody else" {
  var game = Game(u32(each(0..20)))
  for _ in 0..30 {
    _ = enter(edit game, "to the oldest person at the house past the spaniel")
    _ = enter(edit game, "sleep")
  }

  expect game.book.people().size > 1
}
