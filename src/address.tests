import ./sample { who }

test "the spec's envelope, and its title" {
  expect who("the widow opposite the house with the loudest terrier") == ""
  expect who("the widow opposite the house with the quietest terrier") == "cora"
  expect who("the baker opposite the house with the loudest terrier") == "percy"
  expect who("The House Past the Spaniel.") == "edith"
}

test "only the residents have to be counted, and not the terriers" {
  expect who("the widow opposite the terrier") == "cora"
  expect who("the person opposite the terrier") == "cora percy"
}

test "a letter to a house or a door is for whoever lives there" {
  expect who("the house before the spaniel") == "agnes ned"
  expect who("the purple door") == "hester"
  expect who("the yellow house on the east side") == "ida"
}

test "a link describes the last noun, unless there's an and, a comma or parentheses" {
  expect who("the widow opposite the dog with a red door") == "cora ida"
  expect who("the widow opposite the dog and with a red door") == ""
  expect who("the widow opposite the dog and with a blue door") == "cora"
  expect who("the widow opposite the house with a dog, with a yellow door") == "ida"
  expect who("the widow opposite (the house with a dog) with a yellow door") == "ida"
  expect who("the widow opposite the house with a red door and a pug") == "ida"
}

test "directions after the church or the pond are read as if and came first" {
  expect who("the widow past the church without a dog") == "cora"
  expect who("the widow past the church who has a dog") == "agnes"
  expect who("the man opposite the woman before the pond on the west side") == "tobias"
  expect who("the man opposite the neighbor of the pond on the east side") == "tobias"
  expect who("the widow nearest the pond with a dog") == "agnes"
  expect who("the house, past the church with a sailor") == "agnes ned"
  expect who("the pond's neighbor on the west side") == "hester"
}

test "if that and would lose him, he's lost at the word that was typed" {
  expect read("the neighbor of the pond without a dog") fails :lost_at("without")
  expect read("the widow past (the church who has a dog)") fails :lost_at("who")
  expect read("the pond without a dog") fails :cannot_read("pond")
}

test "that and counts toward the longest address" {
  long = "widow" + " past the church".repeat(50)
  expect who(long) == "agnes cora"
  expect read("the {long}") fails :too_long
}

test "a rank is taken after its links, and before a comma" {
  expect who("the oldest widow with a dog") == "agnes"
  expect who("the oldest widow, with a dog") == ""
  expect who("the owner of the loudest dog on the west side") == "percy"
  expect who("the oldest person nearest the church") == "agnes"
}

test "after a comma, nearest compares the residents, and not their doors and dogs" {
  expect who("the house, with a baker, nearest the church") == "percy"
  expect who("the house, not a widow, not a sailor, nearest the church") == "percy ravi"
}

test "nothing is nearest itself, but after a comma, residents are nearest their own house" {
  expect who("the house nearest the purple house") == "magnus tobias"
  expect who("the house, nearest the purple house") == "hester"
}

test "after a comma, a house is still with the people who live in it" {
  expect who("the house with the spaniel, with a baker") == "percy"
  expect who("the house with the spaniel, without a baker") == ""
  expect who("the door before the spaniel, with a widow") == "agnes ned"
  expect who("the house, nearest the beekeeper") == "hester"
}

test "owners and neighbors" {
  expect who("the spaniel's owner") == "percy"
  expect who("the loudest terrier’s owner's oldest neighbour") == "cora"
  expect who("the neighbor of the pug") == "edith magnus"
  expect who("the house opposite the gardener's dog") == "ida"
  expect who("the widow's housemate") == "ned"
}

test "denials, fillers and clauses" {
  expect who("the widow without a dog") == "cora ida"
  expect who("the doctor who has no terrier") == "june"
  expect who("the sailor who is not next door to the church") == "magnus"
  expect who("the house before the spaniel, who is a man") == "ned"
  expect who("the baker, not the freckled baker, and not a woman") == "silas"
  expect who("whoever lives two doors past the spaniel") == "wilf"
}

test "no denies one noun, and not the one after and" {
  expect who("the widow with no dog and a blue door") == "cora"
  expect who("the doctor who has no terrier and a blue door") == "june"
  expect who("the widow with a yellow door and no dog") == "ida"
  expect who("the widow opposite no pug and a terrier") == "cora"
  expect read("the widow without a pug and no terrier") fails :lost_at("no")
  expect read("the widow not with no dog") fails :lost_at("no")
}

test "a noun after 'and is' doesn't take over the last link" {
  expect read("the person who lives opposite a terrier and is a doctor") fails :lost_at("a")
  expect read("the person with a red door and who is a baker") fails :lost_at("a")
  expect who("the person who lives opposite a terrier, and is a baker") == "percy"
  expect who("the person who lives opposite a terrier and is with a spaniel") == "percy"
}

test "an address is tidied" {
  expect read(" [The  baker's NEIGHBOR] ,next-door to ( the pug ).").text
    == "the baker's neighbor, next door to (the pug)"
}

test "what can't be read is refused, with the reason" {
  expect read(" . ") fails :blank
  expect read("number 4") fails :house_number
  expect read("the third house") fails :house_number
  expect read("Agnes Thrupp") fails :personal_name
  expect read("the neighbor") fails :whose("neighbor")
  expect read("the loudest terrier") fails :cannot_read("terrier")
  expect read("the widow who lives near the pug") fails :lost_at("near")
  expect read("the widow on the west side and the pug") fails :lost_at("the")
  expect read("the widow not nearest the pug") fails :lost_at("nearest")
  expect read("the widow opposite") fails :unfinished("opposite")
  expect read("the widow opposite (the pug") fails :unfinished("pug")
}

test "he takes every word seriously, so none may be left over" {
  expect read("the beekeeper near the pug") fails :lost_at("near")
  expect read("the widow opposite the pug probably") fails :lost_at("probably")
  expect read("the widow, with a dog the baker") fails :lost_at("the")
  expect read("the widow opposite the pug)") fails :lost_at(")")
  expect read("the beekeeper 12") fails :house_number
}

test "the longest address is read, and a longer one isn't" {
  expect who("the beekeeper" + " opposite the door".repeat(66)) == "hester"
  expect read("the old beekeeper" + " opposite the door".repeat(66)) fails :too_long
  expect read("(".repeat(200)) fails :unfinished("(")
}

const pieces: List<Text> = [
  "the", "widow", "house", "terrier", "neighbor", "of", "'s", "loudest", "red", "opposite", "with",
  "not", "and", ",", "(", ")", "nearest", "on the west side", "who", "without", "é",
  "one", "pond",
]

test "any jumble is refused, or reads the same once it's tidied" (jumble: List<u8>) {
  text = "the man " + jumble.map(n => pieces[Int(n) % pieces.size]).join(" ")
  first = read(text) catch _ { return }
  expect read(first.text) == first
}
