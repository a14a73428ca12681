// Every word that the postman knows, with answers worked out by hand on the sample street.
import ./address
import ./help
import ./sample { who }

// The pug is in the fourth house on the west side, so each link finds somebody different.
const seen_from_the_pug: List<(Text, Text)> = [
  ("with | at | in | behind | has | owns | keeps", "wilf"),
  ("opposite | opposite to | facing | across from", "ida"),
  ("across the lane from | across the street from | across the road from", "ida"),
  ("past | just past | one door past | after | beyond", "magnus"),
  ("before | just before | one door before", "edith"),
  ("next door to | next to | beside | by", "edith magnus"),
  ("two doors past | two doors after", "hester"),
  ("two doors before", "percy"),
  ("two doors from", "percy hester"),
]

test "each way to say where someone is" {
  (choices, expected) = each(seen_from_the_pug)
  for spelling in choices.split_text(" | ") {
    expect who("the person {spelling} the pug") == expected
  }
}

test "each way to say without, nearest and a side" {
  expect who("the sailor {each("without a", "with no", "has no")} dog") == "magnus"
  expect who("the baker {each("nearest", "nearest to", "closest to")} the collie") == "silas flora"
  expect who("the sailor nearest the collie") == "magnus"
  expect who("the fiddler on the west side") == "edith"
  expect who("the fiddler on the east side") == "tobias"
}

test "no link is left out of the two tests above" {
  expect links.size == seen_from_the_pug.sum(((choices, _)) => choices.split('|').count()) + 6
}

test "each noun, adjective and rank" {
  for word in ["person", "resident", "villager", "whoever", "someone", "somebody"] {
    expect who("{word} before the spaniel") == "agnes ned"
  }

  for word in ["man", "gentleman"] { expect who("a {word} before the spaniel") == "ned" }
  for word in ["woman", "lady"] { expect who("a {word} before the spaniel") == "agnes" }
  for word in ["house", "cottage", "door"] { expect who("the green {word}") == "ravi edith" }
  for word in ["owner", "housemate"] { expect who("the {word} of the pug") == "wilf" }
  for word in ["neighbor", "neighbour"] { expect who("the {word} of the pug") == "edith magnus" }
  for word in ["oldest", "eldest"] { expect who("the {word} baker") == "silas" }
  expect who("the youngest baker") == "percy"
  expect who("the freckled person") == "agnes percy june"
  expect who("the owner of a white dog") == "ravi june"
  expect who("the person by the church") == "agnes ned cora"
  expect who("the person by the pond") == "hester tobias"
}

test "one goes by the describing words just before it" {
  expect who("{each("the", "a")} one before the spaniel") == "agnes ned"
  expect who("oldest one") == "ida"
  expect who("the green one") == "ravi edith"
  expect who("the one with the red door and a black one") == "agnes ned wilf"
  expect who("the quietest one's owner") == "wilf"
  expect who("the gardener's red one") == "wilf"
  expect who("the {each("brown green", "green loudest")} one") == ""
  expect address.read("the {each("brown", "loudest freckled")} one") fails :cannot_read("dog")
}

test "with neither an article nor a describing word, he's lost at one" {
  text =
    each("one before the spaniel", "the man opposite one", "the baker's one", "a man with no one")
  expect address.read(text) fails :lost_at("one")
}

test "a filler changes nothing" {
  word = each("who", "that", "which", "is", "lives", "living")
  expect who("the widow {word} opposite the pug") == "ida"
}

test "every word for a person, a dog or a place in the help is known" {
  listed = help.words.cut_text("Where").0.replace(",", "").replace(" of", "")
  for word in listed.words() {
    if word is "People" | "Dogs" | "Places" { continue }
    expect noun(word) is not none or adjective(word) is not none or rank(word) is not none
  }
}

test "every kind of house number is refused, and so is anyone's name" {
  for word in "7 4b number three four five six first second third fourth fifth sixth".words() {
    expect address.read("the {word} door") fails :house_number
  }

  for name in Name.all {
    for word in name.text.words() { expect address.read(word) fails :personal_name }
  }
}
