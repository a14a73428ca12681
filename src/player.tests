// A truthful player, who answers the postman by looking at the street. The answers come from the
// words of the question and the envelope, and use none of the code that reads an address.
import ./street { Person, Plot, Street }

// `wording` is a question without its list of answers. Someone who keeps two dogs has two answers.
pub fn true_answers(today: Street, meant: Person, envelope: Str, wording: Str) -> List<Text> {
  if wording.strip_prefix("Do you mean the ") is some(guess) {
    return [if guess == "{meant.look.name} {meant.role.name}" { "yes" } else { "no" }]
  }

  match wording {
    "What color is their door" => [today.house_at(meant.home).paint.name]
    "What dog do they keep" => breeds_at(today, meant.home)
    "What dog lives opposite them" => breeds_at(today, across_from(meant.home))
    "Which are they" => [meant.role.name]
    "Which side of the lane" => [meant.home.side.name]
    "What sort of person" => [meant.name.sex.name]
    else => about_a_word(today, meant, envelope, wording.trim_prefix("Which "))
  }
}

// "Which dog" or "Which collie", where the envelope has "with a collie" or "opposite the dog".
fn about_a_word(today: Street, meant: Person, envelope: Str, word: Str) -> List<Text> {
  words = envelope.replace(",", "").words().map(each => "{each}")
  at = words.find(word) else panic("'{word}' isn't on the envelope")
  plot = match words[at - 2] {
    "with" => meant.home
    "opposite" => across_from(meant.home)
    else => panic("the player doesn't understand '{envelope}'")
  }

  if word == "dog" { return breeds_at(today, plot) }
  today.dogs
    .filter(dog => dog.home == plot and dog.breed.name == word)
    .map(dog => "{dog.coat.name}")
}

fn across_from(plot: Plot) -> Plot {
  Plot { ..plot, side: if plot.side == :west { :east } else { :west } }
}

fn breeds_at(today: Street, plot: Plot) -> List<Text> {
  dogs = today.dogs.filter(dog => dog.home == plot)
  if dogs.is_empty() { ["none"] } else { dogs.map(dog => "{dog.breed.name}") }
}
