// The street as it stands on one day: its houses, and the people and dogs who live in them.
import random

// The lane runs from the church, at row 0, past six pairs of facing houses, to the pond.
pub const house_rows = 6
pub const pond_row = house_rows + 1

pub type Row = Int where 1 <= it <= house_rows
pub type Side = west | east
pub data Plot { side: Side, row: Row }

pub type Paint = red | blue | green | yellow | purple
pub data House { plot: Plot, paint: Paint }

pub type Breed = terrier | spaniel | collie | pug | poodle
pub type Coat = black | white | brown | spotted
pub data Dog { breed: Breed, coat: Coat, bark: u8, home: Plot }

pub type Role = widow | baker | beekeeper | doctor | fiddler | gardener | sailor
pub type Look = barefoot | bespectacled | freckled | sunburnt | tattooed | whistling

pub table Sex | they: Str | them: Str | their: Str {
  man         | "he"      | "him"     | "his"
  woman       | "she"     | "her"     | "her"
}

pub table Name | sex: Sex | text: Str {
  agnes        | :woman   | "Agnes Thrupp"
  beatrix      | :woman   | "Beatrix Oddie"
  cora         | :woman   | "Cora Lumley"
  dilys        | :woman   | "Dilys Pargeter"
  edith        | :woman   | "Edith Nettle"
  flora        | :woman   | "Flora Quill"
  greta        | :woman   | "Greta Mossop"
  hester       | :woman   | "Hester Vane"
  ida          | :woman   | "Ida Crake"
  june         | :woman   | "June Okafor"
  kitty        | :woman   | "Kitty Sallow"
  lavinia      | :woman   | "Lavinia Dunnock"
  magnus       | :man     | "Magnus Fell"
  ned          | :man     | "Ned Tolliver"
  osbert       | :man     | "Osbert Wick"
  percy        | :man     | "Percy Gudgeon"
  ravi         | :man     | "Ravi Anand"
  silas        | :man     | "Silas Bream"
  tobias       | :man     | "Tobias Hatch"
  victor       | :man     | "Victor Ebbs"
  wilf         | :man     | "Wilf Jessop"
}

// People never change, so a Person is also that person's identity.
pub data Person { name: Name, role: Role, look: Look, age: u8, home: Plot }

// No two people have both the same role and the same look. So however the dogs and the doors
// change, there's always a way to describe someone, and a question that tells two people apart.
pub type People = List<Person>
  where every i in 0..it.size {
    every j in 0..i { it[i].role != it[j].role or it[i].look != it[j].look }
  }

pub data Street { houses: List<House>, people: People, dogs: List<Dog> }

const dog_count = 8

// Every role is shared, so a role alone is never an address.
const roles: List<Role> = [Role.widow, :baker] + Role.all.flat_map(role => [role, role])

pub fn plots() -> List<Plot> {
  var all = List<Plot>()
  for row in 1..=house_rows {
    for side in Side.all { all.push(Plot { side, row }) }
  }

  all
}

pub fn pick<T: Copy>(edit rng: random.Rng, items: [T]) -> T {
  rng.choice(items) else panic("there's always something to pick from")
}

pub fn generate(edit rng: random.Rng) -> Street {
  houses = plots().map(plot => House { plot, paint: pick(edit rng, Paint.all) })

  // allow(slow-guard): the sixteen people are checked once, when the game starts.
  Street { houses, people: generate_people(edit rng), dogs: generate_dogs(edit rng) }
}

// Every house has one resident or two, and no two people are the same age.
fn generate_people(edit rng: random.Rng) -> List<Person> {
  var homes = plots() + rng.sample(plots(), roles.size - plots().size)
  rng.shuffle(edit homes)
  ages = rng.sample(List.filled_by(64, i => u8(27 + i)), roles.size)

  var people = List<Person>()
  for i, role in roles {
    names = Name.all.filter(name => {
      people.all(other => other.name != name) and (role != :widow or name.sex == :woman)
    })

    looks = Look.all.filter(look => people.all(other => other.role != role or other.look != look))
    name = pick(edit rng, names)
    people.push(Person { name, role, look: pick(edit rng, looks), age: ages[i], home: homes[i] })
  }

  people
}

// There's one spaniel, which starts with a house past it, and there are at least two terriers. No
// two dogs look alike or are equally loud.
fn generate_dogs(edit rng: random.Rng) -> List<Dog> {
  barks = rng.sample(List.filled_by(dog_count, i => u8(1 + i)), dog_count)

  var dogs = List<Dog>()
  for i, bark in barks {
    breeds: List<Breed> = match i {
      0 => [:spaniel]
      1 | 2 => [:terrier]
      else => Breed.all.filter(breed => breed != :spaniel)
    }

    kinds = breeds
      .flat_map(breed => Coat.all.map(coat => (breed, coat)))
      .filter(kind => dogs.all(dog => (dog.breed, dog.coat) != kind))
    (breed, coat) = pick(edit rng, kinds)
    homes = plots().filter(plot => {
      dogs.all(dog => dog.home != plot) and (breed != :spaniel or plot.row < house_rows)
    })

    dogs.push(Dog { breed, coat, bark, home: pick(edit rng, homes) })
  }

  dogs
}

pub fn Street.house_at(self, plot: Plot) -> House {
  @houses.first_where(house => house.plot == plot) else panic("every plot has a house")
}

pub fn Dog.text(self) -> Text { "{@coat.name} {@breed.name}" }
