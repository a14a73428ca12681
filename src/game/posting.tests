// Letters, parcels and questions, worked out by hand on the sample street.
import ../play { enter }

test "the postman delivers a letter, or says why he can't" {
  var game = sample_game()
  expect enter(edit game, "to the house past the spaniel: Hello").contains("Delivered")
  expect enter(edit game, "to the widow with the pug").contains("Nobody fits")
  expect enter(edit game, "to 12 High Street").contains("house number")
  expect enter(edit game, "to the spaniel").contains("a spaniel can't read")
  expect enter(edit game, "to").contains("blank envelope")
  expect game.recipients() == "edith"
}

test "he asks until one resident is left, and the letter keeps its message" {
  var game = sample_game()
  expect enter(edit game, "the house with the terrier: Hush!")
    .ends_with("I count 3 people who fit. Which terrier: black or white?\"")
  expect enter(edit game, "the black one")
    .ends_with("2 people who fit. Which are they: widow or sailor?\"")
  expect game.recipients() == ""

  expect enter(edit game, "the sailor").contains("the house with the black terrier, a sailor.")
  expect game.recipients() == "ned" and game.round.deliveries[0].letter.message == "Hush!"
}

test "a question outlasts a look and a stray answer, but not a new letter" {
  var game = sample_game()
  _ = enter(edit game, "to the house with the terrier")
  _ = enter(edit game, "look")
  expect enter(edit game, "the purple door").contains("isn't one of the answers")
  expect enter(edit game, "white").contains("Delivered")

  _ = enter(edit game, "to the house with the terrier")
  expect enter(edit game, "to the 3rd house").contains("house number")
  expect enter(edit game, "white").contains("isn't a command")
  expect game.recipients() == "ravi"
}

test "a line with a message isn't an answer, since the message would be lost" {
  var game = sample_game()
  expect enter(edit game, "the house before the spaniel: Tea?").contains("widow or sailor?")
  said = enter(edit game, "the widow: Gin?")
  expect game.recipients() == ""
  expect said.contains("needs its 'to'") and said.contains("widow or sailor?")

  _ = enter(edit game, "the widow")
  expect game.recipients() == "agnes" and game.round.deliveries[0].letter.message == "Tea?"
}

test "any new letter takes the old one back, even if it can't be sent" {
  var game = sample_game()
  _ = enter(edit game, "to the house with the terrier")
  _ = enter(
    edit game,
    each("to the pond", "to the widow with the pug", "reply Ida", "send hat to the widow"),
  )
  expect enter(edit game, "white").contains("isn't a command")
  expect game.recipients() == ""
}

test "a full envelope still gets there, by guesses that he squeezes in" {
  var game = sample_game()
  expect enter(edit game, "to the widow" + " opposite the door".repeat(66))
    .contains("freckled widow: yes")
  expect enter(edit game, "no").contains("barefoot widow: yes")
  expect enter(edit game, "no").contains("Delivered")
  expect enter(edit game, "sleep").contains("Ida Crake")
}

test "the player may not know, or may give up" {
  var game = sample_game()
  _ = enter(edit game, "to the house before the spaniel")
  expect enter(edit game, "dunno").contains("man or woman")
  expect enter(edit game, "dunno").contains("yes or no")
  expect enter(edit game, "dunno").contains("envelope back")
  expect enter(edit game, "never mind").contains("didn't ask")

  _ = enter(edit game, "to the house before the spaniel")
  expect enter(edit game, "never mind").contains("envelope back")
  expect enter(edit game, "widow").contains("isn't a command")
  expect game.recipients() == ""
}

test "a parcel has to be held, and can be sent only once a day" {
  var game = sample_game()
  expect enter(edit game, "send hat to the purple door").contains("no hat")
  _ = enter(edit game, "to the purple door")
  expect enter(edit game, "sleep").contains("I enclose")

  item = game.parcels.held[0].item.name
  expect enter(edit game, "send {item} to the widow").contains("3 people")
  expect enter(edit game, "never mind").contains("envelope back")
  expect enter(edit game, "send the {item} to the beekeeper").contains("Delivered")
  expect enter(edit game, "send {item} to the gardener").contains("delivered that today")
  expect enter(edit game, "sleep").contains("isn't mine")
  expect enter(edit game, "parcels").contains("The {item} is for")
}
