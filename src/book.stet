// The player's address book. It's never corrected, so its addresses go stale as the street changes.
import ./address { Address }
import ./description { residents }
import ./street { Person, Street }
import ./view

// `signed` is how they described themselves on `day`, and `used` is what the player wrote that day.
pub data Entry { person: Person, day: Int, signed: Address, used: Address }

pub type Book {
  entries: Map<Person, Entry> = Map(),
  meanings: Map<Text, Person> = Map(),  // Whom each address was last known to reach.
}

pub fn Book.new() -> Book { Book {} }

pub fn Book.people(self) -> List<Person> { @entries.keys() }

pub fn Book.signature_of(self, person: Person) -> Text? { @entries.get(person)?.signed.text }

pub spec fn Book.entry_for(self, person: Person) -> Entry? { @entries.get(person) }

pub fn Book.record(edit self, entry: Entry) {
  @entries[entry.person] = entry
  @remember(entry.signed, entry.person)
}

pub fn Book.remember(edit self, envelope: Address, reached: Person) {
  @meanings[envelope.text] = reached
}

pub fn Book.last_reached(self, envelope: Address) -> Person? { @meanings.get(envelope.text) }

// Finds a correspondent by their first name, their surname or both, in lower case.
pub fn Book.find(self, name: Str) -> Entry? {
  @entries.values().first_where(entry => {
    full_name = entry.person.name.text.lower_ascii()
    full_name == name or full_name.words().has(name)
  })
}

// Says whether one of the latest addresses, which finds its person today, would find somebody else
// on the other street.
pub fn Book.is_misled_by(self, today: Street, tomorrow: Street) -> Bool {
  @entries.any((person, entry) => [entry.signed, entry.used].any(envelope => {
    residents(tomorrow, envelope.description) is [other]
      and other != person
      and residents(today, envelope.description) == [person]
  }))
}

pub fn Book.lines(self) -> List<Text> {
  if @entries.is_empty() {
    return ["Your address book is empty, since nobody has written yet."]
  }

  var lines: List<Text> = ["Your address book ('reply NAME' uses the address as it stands):", ""]
  for person, entry in @entries {
    lines += view.wrap("{person.name.text}, day {entry.day}: [{entry.signed.text}]", margin: "  ")
  }

  lines
}
