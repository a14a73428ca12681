// What changes on the street overnight: one dog moves, and one door is painted.
import random
import ./directions
import ./street { Dog, House, Paint, Plot, Street, pick }

// `dog` and `house` are positions in the street's lists.
pub data Change { dog: Size, new_home: Plot, house: Size, new_paint: Paint }

const chance_of_mischief = 0.5
const tries_at_mischief = 24

// On some nights the village looks for a change that the player will notice.
pub fn choose(today: Street, edit rng: random.Rng, is_noticed: fn(Street) -> Bool) -> Change {
  // Every night, a dog goes to another house and a door gets another color.
  claim result.dog < today.dogs.size and result.new_home != today.dogs[result.dog].home
  claim result.house < today.houses.size and result.new_paint != today.houses[result.house].paint

  if rng.chance(chance_of_mischief) {
    for _ in 0..tries_at_mischief {
      change = draw(today, edit rng)
      if is_noticed(change.applied_to(today)) { return change }
    }
  }

  draw(today, edit rng)
}

fn draw(today: Street, edit rng: random.Rng) -> Change {
  dog = rng.below(today.dogs.size)
  house = rng.below(today.houses.size)
  Change {
    dog,
    new_home: pick(edit rng, street.plots().filter(plot => plot != today.dogs[dog].home)),
    house,
    new_paint: pick(edit rng, Paint.all.filter(paint => paint != today.houses[house].paint)),
  }
}

pub fn Change.applied_to(self, today: Street) -> Street {
  // People stay as they are, and where they are.
  claim result.people == today.people

  // That dog and that door change, and nothing else does.
  claim result.dogs.size == today.dogs.size and every at, dog in today.dogs {
    result.dogs[at] == if at == @dog { Dog { ..dog, home: @new_home } } else { dog }
  }

  claim result.houses.size == today.houses.size and every at, house in today.houses {
    result.houses[at] == if at == @house { House { ..house, paint: @new_paint } } else { house }
  }

  var tomorrow = copy today
  tomorrow.dogs[@dog].home = @new_home
  tomorrow.houses[@house].paint = @new_paint
  tomorrow
}

const reasons_to_move: List<Text> = [
  "There was talk of sausages.",
  "No reason was given.",
  "It took its blanket.",
  "I'm told that it's about the sofa.",
  "Both parties say that it's for the best.",
  "It went through the hedge, and didn't look back.",
  "Nobody was consulted.",
]

// The postman's report in the morning. Its descriptions are of the street as it is now.
pub fn Change.news(self, yesterday: Street, edit rng: random.Rng) -> Text {
  today = @applied_to(yesterday)
  dog = yesterday.dogs[@dog]
  house = yesterday.houses[@house]
  left = someone_at(today, dog.home, dog.breed.name, edit rng)
  joined = someone_at(today, @new_home, dog.breed.name, edit rng)
  painter = someone_at(today, house.plot, @new_paint.name, edit rng)
  moved = "The {dog.text()} has left [{left}] and moved in with [{joined}]."
  painted = "And [{painter}] has painted the door {@new_paint.name}. It was {house.paint.name}."
  "{moved} {pick(edit rng, reasons_to_move)} {painted}"
}

// It's no news that the pug has moved in with "the man with the pug", so that word is avoided.
fn someone_at(today: Street, plot: Plot, subject: Str, edit rng: random.Rng) -> Text {
  resident = pick(edit rng, today.people.filter(person => person.home == plot))
  directions.describe(today, resident, edit rng, avoiding: subject)
}
