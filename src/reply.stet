// The letters that villagers write back.
import random
import ./directions
import ./parcels as parcels { Parcels, Item }
import ./post { Letter }
import ./street { Person, Street }
import ./view
import ./voice

// `signature` is the writer's description of themselves.
pub data Reply { writer: Person, day: Int, paragraphs: List<Text>, signature: Text }

// One reply to all the letters that someone got today. `known` is who has written before.
pub fn compose(
  today: Street,
  day: Int,
  writer: Person,
  letters: [Letter],
  known: [Person],
  edit parcels: Parcels,
  edit rng: random.Rng,
  last_signature: Text? = none,
) -> Reply {
  claim result.writer == writer and result.day == day
  claim directions.picks_out(today, result.signature, writer)
  claim if last_signature is some(last) and directions.picks_out(today, last, writer) {
    result.signature == last
  }

  // The writer keeps each parcel of theirs that came in these letters. The player goes on holding
  // every other one, for the same owner.
  claim every item: Item {
    every owner: Person {
      if (old parcels).holds_for(item, owner) {
        if owner == writer and any letter in letters { letter.item == item } {
          parcels.returned.has(item)
        } else {
          parcels.holds_for(item, owner)
        }
      }
    }
  }

  claim every item in old parcels.returned { parcels.returned.has(item) }

  temper = voice.temper(writer)
  var opening: List<Text> = [
    if known.has(writer) {
      temper.later_greeting(edit rng)
    } else {
      temper.first_greeting(edit rng)
    },
  ]

  if letters.size > 1 { opening.push("{letters.size} letters in one day!") }
  if last_message(letters) is some(message) { opening.push(temper.about_message(message)) }
  for former in former_addressees(letters, writer) {
    opening.push(temper.about_old_address(mention(today, former, edit rng)))
  }

  var paragraphs: List<Text> = [opening.join(" ")]
  items = letters.filter_map(letter => letter.item)
  for at, item in items {
    invariant every sent: Item {
      every owner: Person {
        if (old parcels).holds_for(sent, owner) {
          if owner == writer and items[..at].has(sent) {
            parcels.returned.has(sent)
          } else {
            parcels.holds_for(sent, owner)
          }
        }
      }
    }

    // allow(slow-guard): the player holds two parcels at most.
    paragraphs.push(parcels.receive(today, day, item, writer, edit rng))
  }

  news = voice.own_news(writer, today.dogs.filter(dog => dog.home == writer.home), edit rng)
  subject = someone_else(today, writer, known, edit rng)
  paragraphs.push("{news} {voice.gossip(subject, mention(today, subject, edit rng), edit rng)}")
  if parcels.has_room() {
    owner = someone_else(today, writer, known + [subject], edit rng)
    paragraphs.push(parcels.begin(today, day, owner, edit rng))
  }

  Reply { writer, day, paragraphs, signature: sign(today, writer, last_signature, edit rng) }
}

// A writer sticks to their last signature, unless it no longer picks them out.
fn sign(today: Street, writer: Person, last_signature: Text?, edit rng: random.Rng) -> Text {
  // This is drawn even if it isn't used, so that keeping a signature doesn't shift later draws.
  fresh = directions.describe(today, writer, edit rng)
  if last_signature is some(last) and directions.picks_out(today, last, writer) { return last }
  fresh
}

fn last_message(letters: [Letter]) -> Text? {
  claim (result is none) == every letter in letters { letter.message.is_empty() }
  claim if result is some(message) {
    not message.is_empty() and any at in 0..letters.size {
      letters[at].message == message
        and every later in at + 1..letters.size { letters[later].message.is_empty() }
    }
  }

  letters.last_where(letter => not letter.message.is_empty())?.message
}

// Returns the other people whom these letters' addresses used to reach.
fn former_addressees(letters: [Letter], writer: Person) -> Set<Person> {
  claim every person: Person {
    result.has(person)
      == (person != writer and any letter in letters { letter.used_to_reach == person })
  }

  Set.of(letters.filter_map(letter => letter.used_to_reach).filter(former => former != writer))
}

fn mention(today: Street, person: Person, edit rng: random.Rng) -> Text {
  "[{directions.describe(today, person, edit rng)}]"
}

// Picks someone from another house, and a stranger to the player while there are any.
fn someone_else(today: Street, writer: Person, known: [Person], edit rng: random.Rng) -> Person {
  others = today.people.filter(person => person.home != writer.home)
  rng.choice(others.filter(person => not known.has(person))) else street.pick(edit rng, others)
}

pub fn Reply.lines(self) -> List<Text> {
  margin = "  | "
  var lines: List<Text> = ["  .--- written on the evening of day {@day}"]
  for paragraph in @paragraphs { lines += view.wrap(paragraph, margin) + ["  |"] }
  lines + [
    "{margin}{voice.temper(@writer).farewell()} {@writer.name.text}",
    "{margin}[{@signature}]",
    "  '---",
  ]
}
