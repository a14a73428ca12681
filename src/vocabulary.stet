// The words that the postman knows.
import ./description { Kind, Quality, Rank, Relation }
import ./street { Breed, Coat, Look, Name, Paint, Role, Side }

pub fn is_article(word: Str) -> Bool { word is "the" | "a" | "an" }

// These may come before a link, as in "who lives opposite", and add nothing to it.
pub fn is_filler(word: Str) -> Bool { word is "who" | "that" | "which" | "is" | "lives" | "living" }

pub fn noun(word: Str) -> Quality? {
  if Role.from_name(word) is some(role) { return :role(role) }
  if Breed.from_name(word) is some(breed) { return :breed(breed) }
  if relative(word) is not none { return :kind(:person) }
  match word {
    "person" | "resident" | "villager" | "whoever" | "someone" | "somebody" => :kind(:person)
    "man" | "gentleman" => :sex(:man)
    "woman" | "lady" => :sex(:woman)
    "dog" => :kind(:dog)
    "house" | "cottage" => :kind(:house)
    "door" => :kind(:door)
    else => :kind(try landmark(word))
  }
}

// These nouns have a function of their own for speed. Every word of every description that a
// villager tries is tested for being one, and asking `noun` made a night over a tenth slower.
pub fn landmark(word: Str) -> Kind? {
  match word {
    "church" => :church
    "pond" => :pond
    else => none
  }
}

// A noun such as "neighbor" has to say whose, and this is where that puts it.
pub fn relative(word: Str) -> Relation? {
  match word {
    "owner" | "housemate" => :at
    "neighbor" | "neighbour" => :beside(1)
    else => none
  }
}

pub fn adjective(word: Str) -> Quality? {
  if Look.from_name(word) is some(look) { return :look(look) }
  if Coat.from_name(word) is some(coat) { return :coat(coat) }
  if Paint.from_name(word) is some(paint) { return :paint(paint) }
  none
}

pub fn rank(word: Str) -> Rank? {
  if word == "eldest" { :oldest } else { Rank.from_name(word) }
}

// Returns the word at this position, or the noun that it stands for if it's "one". With neither an
// article nor a describing word just before it, "one" stays as it is, and isn't a noun.
pub fn word_meant(words: [Text], at: Size) -> Str {
  if words[at] != "one" { return words[at] }

  var from = at
  while from > 0 and is_describing(words[from - 1]) { from -= 1 }
  describing = words[from..at]
  if describing.any(word => adjective(word) is some(:paint(_))) { return "house" }
  if describing.any(word => describes_a_dog(word)) { return "dog" }
  if from < at or (at > 0 and is_article(words[at - 1])) { "person" } else { "one" }
}

fn is_describing(word: Str) -> Bool { adjective(word) is not none or rank(word) is not none }

fn describes_a_dog(word: Str) -> Bool {
  adjective(word) is some(:coat(_)) or rank(word) is some(:loudest | :quietest)
}

// What follows a noun, to say where it is. All but a side lead on to another noun.
pub type Link = placed(Relation) | without | nearest | side(Side)

// Where one spelling begins with another, the longer has to come first.
const spellings: List<(Text, Link)> = [
  ("without", :without),
  ("with | at | in | behind | has | owns | keeps", :placed(:at)),
  ("opposite to | opposite | facing | across from", :placed(:opposite)),
  ("across the lane from | across the street from | across the road from", :placed(:opposite)),
  ("past | just past | one door past | after | beyond", :placed(:past(1))),
  ("before | just before | one door before", :placed(:before(1))),
  ("next door to | next to | beside | by", :placed(:beside(1))),
  ("two doors past | two doors after", :placed(:past(2))),
  ("two doors before", :placed(:before(2))),
  ("two doors from", :placed(:beside(2))),
  ("nearest to | nearest | closest to", :nearest),
  ("on the west side", :side(:west)),
  ("on the east side", :side(:east)),
]

const links: List<(List<Text>, Link)> = spellings.flat_map(((choices, link)) => {
  choices.split('|').map(spelling => (spelling.words().map(word => "{word}"), link))
})

// Returns the link that these words begin with, and how many of them it takes.
pub fn leading_link(words: [Text]) -> (Link, Size)? {
  for (spelling, link) in links {
    if words.first_items(spelling.size) == spelling { return (link, spelling.size) }
  }

  none
}

pub fn is_house_number(word: Str) -> Bool {
  word.bytes.any(byte => byte.is_digit())
    or word is "number" | "three" | "four" | "five" | "six"
    or word is "first" | "second" | "third" | "fourth" | "fifth" | "sixth"
}

pub fn is_name(word: Str) -> Bool {
  Name.all.any(name => name.text.lower_ascii().words().has(word))
}
