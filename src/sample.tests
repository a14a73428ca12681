// A street that's written out by hand, for tests whose answers were worked out by hand.
//
//                                   the church
//   red     black terrier 3   Agnes, Ned  | 1 |  blue    -                Cora
//   blue    brown spaniel 5   Percy       | 2 |  green   white terrier 7  Ravi
//   green   -                 Edith       | 3 |  red     -                Silas, Flora
//   red     black pug 1       Wilf        | 4 |  yellow  -                Ida
//   yellow  -                 Magnus      | 5 |  blue    white collie 8   June
//   purple  -                 Hester      | 6 |  red     -                Tobias
//                                    the pond
import random
import ./address
import ./description
import ./street { Dog, House, Paint, Person, Plot, Row, Street }

pub fn west(row: Row) -> Plot { Plot { side: :west, row } }
pub fn east(row: Row) -> Plot { Plot { side: :east, row } }

pub fn lane() -> Street {
  paints: List<Paint> = [
    :red,
    :blue,
    :blue,
    :green,
    :green,
    :red,
    :red,
    :yellow,
    :yellow,
    :blue,
    :purple,
    :red,
  ]
  Street {
    houses: List.filled_by(12, i => House { plot: street.plots()[i], paint: paints[i] }),
    people: [
      Person { name: :agnes, role: :widow, look: :freckled, age: 81, home: west(1) },
      Person { name: :ned, role: :sailor, look: :tattooed, age: 40, home: west(1) },
      Person { name: :cora, role: :widow, look: :barefoot, age: 66, home: east(1) },
      Person { name: :percy, role: :baker, look: :freckled, age: 52, home: west(2) },
      Person { name: :ravi, role: :doctor, look: :whistling, age: 35, home: east(2) },
      Person { name: :edith, role: :fiddler, look: :sunburnt, age: 29, home: west(3) },
      Person { name: :silas, role: :baker, look: :tattooed, age: 61, home: east(3) },
      Person { name: :flora, role: :baker, look: :barefoot, age: 58, home: east(3) },
      Person { name: :wilf, role: :gardener, look: :sunburnt, age: 73, home: west(4) },
      Person { name: :ida, role: :widow, look: :whistling, age: 88, home: east(4) },
      Person { name: :magnus, role: :sailor, look: :barefoot, age: 47, home: west(5) },
      Person { name: :june, role: :doctor, look: :freckled, age: 44, home: east(5) },
      Person { name: :hester, role: :beekeeper, look: :bespectacled, age: 70, home: west(6) },
      Person { name: :tobias, role: :fiddler, look: :whistling, age: 31, home: east(6) },
    ],
    dogs: [
      Dog { breed: :terrier, coat: :black, bark: 3, home: west(1) },
      Dog { breed: :spaniel, coat: :brown, bark: 5, home: west(2) },
      Dog { breed: :terrier, coat: :white, bark: 7, home: east(2) },
      Dog { breed: :pug, coat: :black, bark: 1, home: west(4) },
      Dog { breed: :collie, coat: :white, bark: 8, home: east(5) },
    ],
  }
}

// Returns those who fit these words on this street.
pub fn fitting(today: Street, text: Str) -> List<Person> {
  description.residents(today, address.read(text).description)
}

pub fn names(people: [Person]) -> Text { people.map(person => person.name.name).join(" ") }

// Returns the first names of those who fit on the sample street.
pub fn who(text: Str) -> Text { names(fitting(lane(), text)) }

pub fn generated(seed: u32) -> Street {
  var rng = random.new(seed)
  street.generate(edit rng)
}

// Any dog may be anywhere, as after many nights.
pub fn with_dogs_at(seed: u32, homes: [Plot; 8]) -> Street {
  var today = generated(seed)
  for i, home in homes { today.dogs[i].home = home }
  today
}

// Returns the descriptions in a text, which are what it has in square brackets.
pub fn mentions(text: Str) -> List<Text> {
  text.split('[').list()[1..].map(rest => "{rest.cut(']').0}")
}
