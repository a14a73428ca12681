// How villagers describe one another.
import random
import ./address
import ./description
import ./street { Dog, Person, Plot, Street }

// Says whether the postman, given these words today, would find this person and nobody else.
pub fn picks_out(today: Street, text: Str, person: Person) -> Bool {
  envelope = address.read(text) catch _ { return false }
  description.residents(today, envelope.description) == [person]
}

const chance_of_going_the_long_way = 0.25

// Returns a short description of a resident. It goes by dogs, doors and neighbors if it can, and
// those may not be true tomorrow. It leaves out the word `avoiding`, unless nothing else will do.
pub fn describe(today: Street, person: Person, edit rng: random.Rng, avoiding: Str = "") -> Text {
  require today.people.has(person)
  claim picks_out(today, result, person)

  var direct = direct_ways(today, person.home), roundabout = roundabout_ways(today, person.home)
  rng.shuffle(edit direct)
  rng.shuffle(edit roundabout)
  ways = if rng.chance(chance_of_going_the_long_way) {
    roundabout + direct
  } else {
    direct + roundabout
  }

  noun = street.pick(edit rng, [person.role.name, person.role.name, person.name.sex.name])
  preferred = ways.filter(way => not way.words().has(avoiding))
  for way in preferred {
    text = "the {noun} {way}"
    if picks_out(today, text, person) { return text }
  }

  for way in preferred + ways {
    text = "the {person.look.name} {person.role.name} {way}"
    if picks_out(today, text, person) { return text }
  }

  panic("no two people have the same role and look, and everyone has a door")
}

// "opposite the pug"
pub fn direct_ways(today: Street, home: Plot) -> List<Text> {
  var ways: List<Text> = ["with the {today.house_at(home).paint.name} door"]
  for dog in dog_names(today, home) { ways.push("with {dog}") }
  for (link, plot) in surroundings(home) {
    paint = today.house_at(plot).paint
    article = if today.houses.count(house => house.paint == paint) == 1 { "the" } else { "a" }
    ways.push("{link} {article} {paint.name} door")
    for dog in dog_names(today, plot) { ways.push("{link} {dog}") }
  }

  ways
}

// "opposite the baker past the pug"
pub fn roundabout_ways(today: Street, home: Plot) -> List<Text> {
  var ways = List<Text>()
  for (link, plot) in surroundings(home) {
    for dog in dog_names(today, plot) { ways.push("{link} the house with {dog}") }

    var stops: List<Text> = ["the {today.house_at(plot).paint.name} door"]
    for neighbor in today.people {
      if neighbor.home == plot { stops.push("the {neighbor.role.name}") }
    }

    for (next_link, next_plot) in surroundings(plot) {
      if next_plot == home { continue }
      for dog in dog_names(today, next_plot) {
        for stop in stops { ways.push("{link} {stop} {next_link} {dog}") }
      }
    }
  }

  ways
}

// The houses around a home, each with the word that leads from it to the home.
fn surroundings(home: Plot) -> List<(Text, Plot)> {
  street.plots().filter_map(plot => {
    link = match (plot.side == home.side, home.row - plot.row) {
      (false, 0) => "opposite"
      (true, 1) => "past"
      (true, -1) => "before"
      else => return none
    }

    ("{link}", plot)
  })
}

fn dog_names(today: Street, plot: Plot) -> List<Text> {
  today.dogs.filter(dog => dog.home == plot).flat_map(dog => names_for(today, dog))
}

fn names_for(today: Street, dog: Dog) -> List<Text> {
  others = today.dogs.filter(other => other.breed == dog.breed and other != dog)
  if others.is_empty() { return ["the {dog.breed.name}"] }

  var names: List<Text> = ["the {dog.text()}"]
  if others.all(other => other.bark < dog.bark) { names.push("the loudest {dog.breed.name}") }
  if others.all(other => other.bark > dog.bark) { names.push("the quietest {dog.breed.name}") }
  names
}
