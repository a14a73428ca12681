// The hard game, as a player sees it.
import ../command
import ../parcels { Item }
import ../game { Game }
import ../play { enter, second_day }
import ../sample

fn refusal_of(word: Str) -> Text {
  "Postman: \"Not '{word}', not on this parcel. Use your own words.\""
}

test "each parcel has its own forbidden words, and a letter has none" {
  var game = second_day(is_hard: true)
  pasted = "the beekeeper with the purple door"
  expect enter(edit game, "send umbrella to {pasted}") == refusal_of("beekeeper")
  expect enter(edit game, "send ladder to {pasted}: A freckled gardener").contains("Delivered")
  expect enter(edit game, "to the freckled gardener with the purple door").contains("Delivered")
}

test "he reads the address before he minds its words, and looks for the recipient afterward" {
  var game = second_day(is_hard: true)
  expect enter(edit game, "send ladder to the gardener with a llama").contains("lost me")
  expect enter(edit game, "send ladder to the gardener with a collie") == refusal_of("gardener")
}

test "an answer may be a forbidden word" {
  var game = second_day(is_hard: true)
  _ = enter(edit game, "send umbrella to the house past the white pug")
  expect enter(edit game, "beekeeper").contains("Delivered")
}

test "a forbidden word takes back the waiting letter" {
  var game = second_day(is_hard: true)
  _ = enter(edit game, "to the house past the white pug")
  expect enter(edit game, "send ladder to the gardener") == refusal_of("gardener")
  expect enter(edit game, "beekeeper").contains("isn't a command")
}

test "the ordinary game takes any words" {
  var game = second_day(is_hard: false)
  expect enter(edit game, "send ladder to the barefoot woman")
    == "Postman: \"Exactly one person fits. Delivered.\""
}

test "a wrong door is paid for, and a letter and a reply are free" {
  var game = second_day(is_hard: true)
  expect enter(edit game, "send ladder to the oldest person: Yours?")
    .ends_with("Delivered.\" Postage: 2p. Purse: 10p.")
  for line in ["to the youngest person", "reply Greta"] {
    expect enter(edit game, line).ends_with("Delivered.\"")
  }

  morning = enter(edit game, "sleep")
  expect morning.contains("This ladder isn't mine")
  expect morning.contains("Parcels sent home: 0 of 7. Purse: 16p.")
}

test "each accepted answer adds 3p, whatever he writes, and sending again starts a new price" {
  var game = second_day(is_hard: true)
  for line in [
    "send ladder to the oldest person with a collie",
    "send ladder to the house with a dog",
    "terrier",
    "send ladder to the house with a dog",
    "llama",
    "terrier: Hello",
    "terrier",
  ] {
    expect not enter(edit game, line).contains("Postage")
  }

  expect enter(edit game, "brown").ends_with("Postage: 9p. Purse: 3p.")

  for line in ["send umbrella to the house past the white pug", "dunno"] {
    _ = enter(edit game, line)
  }

  expect enter(edit game, "man").ends_with("Postage: 7p. Purse: -4p.")
}

test "a parcel that's left waiting overnight costs nothing" {
  var game = second_day(is_hard: true)
  _ = enter(edit game, "send ladder to the person")
  expect enter(edit game, "sleep").contains("Purse: 18p.")
}

test "a penny is enough to send a parcel" {
  var game = second_day(is_hard: true)
  expect enter(edit game, "send ladder to the oldest person" + ", a person".repeat(9))
    .ends_with("Postage: 11p. Purse: 1p.")
  expect enter(edit game, "send umbrella to the oldest person")
    .ends_with("Postage: 2p. Purse: -1p.")
}

test "an empty purse takes back the waiting letter, but letters still go" {
  var game = second_day(is_hard: true)
  expect enter(edit game, "send ladder to the oldest person" + ", a person".repeat(10))
    .ends_with("Purse: 0p.")
  _ = enter(edit game, "to the house past the white pug")
  expect enter(edit game, "send umbrella to the oldest person").contains("purse is empty")
  expect enter(edit game, "beekeeper").contains("isn't a command")
  expect enter(edit game, "send ladder to the oldest person").contains("delivered that today")
  expect enter(edit game, "to the oldest person").ends_with("Delivered.\"")
}

test "he minds an empty purse before he looks for the recipient" {
  var game = second_day(is_hard: true)
  line = "send umbrella to the woman with a collie"
  expect enter(edit game, line).contains("Nobody fits")
  _ = enter(edit game, "send ladder to the oldest person" + ", a person".repeat(10))
  expect enter(edit game, line).contains("purse is empty")
}

test "the ordinary game has no purse" {
  var game = second_day(is_hard: false)
  for line in ["send ladder to the oldest person" + ", a person".repeat(20), "parcels"] {
    expect not enter(edit game, line).contains("Purse")
  }

  expect enter(edit game, "send umbrella to the oldest person").ends_with("Delivered.\"")
}

// The address in the postman's advice.
fn advised(said: Str) -> Text { sample.mentions(said)[0] }

test "advice costs 5p each time, and leaves the description as it was" {
  var game = second_day(is_hard: true)
  expect game.respond(command.parse("advice ladder"))
    == ["Postman: \"Try [the youngest person with the yellow door].\"", "Advice: 5p. Purse: 7p."]
  said = enter(edit game, "advice the ladder")
  expect said.ends_with("Advice: 5p. Purse: 2p.")
  expect enter(edit game, "parcels").contains("[the gardener opposite the black pug]")
  expect enter(edit game, "send ladder to {advised(said)}").contains("Delivered")
  expect enter(edit game, "sleep").contains("My ladder!")
}

test "6p is enough for advice, and the penny that's left sends the parcel" {
  var game = second_day(is_hard: true)
  _ = enter(edit game, "send ladder to the oldest person" + ", a person".repeat(4))
  said = enter(edit game, "advice umbrella")
  expect said.ends_with("Advice: 5p. Purse: 1p.")
  expect enter(edit game, "send umbrella to {advised(said)}").contains("Delivered")
  expect enter(edit game, "sleep").contains("My umbrella!")
}

// The umbrella's advice is paid for, and the ladder has left the purse at -15p.
fn advised_and_in_debt() -> Game {
  var game = second_day(is_hard: true)
  _ = enter(edit game, "advice umbrella")
  expect enter(edit game, "send ladder to the oldest person" + ", a person".repeat(20))
    .ends_with("Purse: -15p.")
  game
}

test "after advice, a parcel goes to any address, after any number of tries" {
  var game = advised_and_in_debt()
  expect enter(edit game, "advice umbrella").contains("nothing left for postage")
  expect enter(edit game, "send umbrella to the woman with a collie").contains("Nobody fits")
  expect enter(edit game, "send umbrella to the person").contains("16 people")
  expect enter(edit game, "send umbrella to the oldest person")
    .ends_with("Postage: 2p. Purse: -17p.")
}

test "yesterday's advice, and advice that he refused, don't make up for an empty purse" {
  var game = advised_and_in_debt()
  _ = enter(edit game, "sleep")
  expect enter(edit game, "advice umbrella").contains("nothing left for postage")
  expect enter(edit game, "send umbrella to the oldest person").contains("purse is empty")
}

test "given or refused, advice leaves a question open, and its price as it was" {
  var game = second_day(is_hard: true)
  _ = enter(edit game, "send umbrella to the house past the white pug")
  for _ in 0..2 { expect enter(edit game, "advice umbrella").contains("Try [") }

  expect enter(edit game, "advice ladder").contains("nothing left for postage")
  expect enter(edit game, "advice llama").starts_with("You have no llama to send.")
  expect enter(edit game, "beekeeper").ends_with("Postage: 7p. Purse: -5p.")
}

test "in the ordinary game, advice is like any other line that's no command" {
  var game = second_day(is_hard: false)
  if each(false, true) { _ = enter(edit game, "to the house past the white pug") }
  rest = each("ladder", "the ladder", "ladder: Please")
  expect enter(edit game, "advice {rest}") == enter(edit game, "dance {rest}")
}

// The items in the list of parcels.
fn held(list: Str) -> List<Text> {
  Item.all.map(item => "{item.name}").filter(name => list.contains("The {name} is for"))
}

// Adds up the amounts on the lines of postage and advice.
fn charges(said: Str) -> Int {
  ["Postage: ", "Advice: "].sum(label => {
    amount = said.cut_text(label).1 else return 0
    amount.cut('p').0.to_int() else panic("a charge is a number")
  })
}

test "advice alone wins the game, and the rating counts all that it cost" (seed: u32) {
  var game = Game(seed, is_hard: true), spent = 0, morning = ""
  _ = enter(edit game, "to the oldest person")
  for _ in 0..20 {
    morning = enter(edit game, "sleep")
    if morning.contains("voted you an address") { break }
    for item in held(morning) {
      advice = enter(edit game, "advice {item}")
      if advice.contains("nothing left") { continue }
      receipt = enter(edit game, "send {item} to {advised(advice)}")
      expect receipt.contains("Delivered")
      spent += charges(advice) + charges(receipt)
    }
  }

  expect morning.contains("with 0 wrong doors")
  expect morning.ends_with("like.  You spent {spent}p. The postman rates you: Valued Customer.")
  expect not enter(edit game, "sleep").contains("rates you")
}

test "help explains the hard game, or else has one line about it" {
  var hard = Game(1, is_hard: true), ordinary = Game(1)
  rules = enter(edit hard, "help")
  for topic in ["send ITEM", "freckled", "1p a word", "3p", "6p", "advice ITEM", "28p", "45p"] {
    expect rules.contains(topic)
  }

  added = enter(edit ordinary, "help").strip_prefix(help.commands) else panic("it begins as it did")
  expect added.contains("--hard") and not added.has('\n')
}
