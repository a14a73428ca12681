import ./sample

fn book_with_edith() -> Book {
  var book = Book()
  book.record(Entry {
    person: sample.lane().people[5],
    day: 1,
    signed: address.read("the woman past the spaniel"),
    used: address.read("the youngest person"),
  })

  book
}

test "a correspondent is found by either name" {
  book = book_with_edith()
  for name in ["edith", "nettle", "edith nettle"] { expect book.find(name)?.person.name == :edith }
  for name in ["", "ed", "agnes"] { expect book.find(name) is none }
}

test "the book is misled only when an address finds exactly one other person" {
  var tomorrow = sample.lane()
  expect not book_with_edith().is_misled_by(sample.lane(), tomorrow)
  tomorrow.dogs[1].home = sample.west(3)  // Only Wilf lives past there.
  expect not book_with_edith().is_misled_by(sample.lane(), tomorrow)
  tomorrow.dogs[1].home = sample.east(3)  // Ida lives past there.
  expect book_with_edith().is_misled_by(sample.lane(), tomorrow)
  expect not book_with_edith().is_misled_by(tomorrow, tomorrow)
}

test "one misleading address is enough, whether it was signed or used" {
  var book = book_with_edith(), tomorrow = sample.lane()
  tomorrow.dogs[1].home = sample.east(3)
  hester = address.read("the beekeeper")
  book.record(Entry { person: sample.lane().people[12], day: 1, signed: hester, used: hester })
  expect book.is_misled_by(sample.lane(), tomorrow)

  edith = book.find("edith") else panic("Edith has written")
  book.record(Entry { ..edith, signed: edith.used, used: edith.signed })
  expect book.is_misled_by(sample.lane(), tomorrow)
}

test "no two villagers share a first name or a surname, so a name finds one entry" {
  words = street.Name.all.flat_map(name => name.text.words().map(word => "{word}"))
  expect Set.of(words).size == words.size
}
