// What the postman can ask about a recipient, and what each answer means.
import ./description { Description, Quality, Relation, fits, things_on }
import ./street { Breed, Look, Paint, Person, Role, Sex, Side, Street }

pub type Topic = door | own_dog | dog_opposite | role | side | sex | guess(Look, Role)

pub fn Topic.wording(self) -> Text {
  match self {
    :door => "What color is their door"
    :own_dog => "What dog do they keep"
    :dog_opposite => "What dog lives opposite them"
    :role => "Which are they"
    :side => "Which side of the lane"
    :sex => "What sort of person"
    :guess(look, role) => "Do you mean the {look.name} {role.name}"
  }
}

pub table Topic.noun(self) -> Str {
  :door                         => "door"
  :own_dog or :dog_opposite     => "dog"
  :side                         => "side"
  :role or :sex or :guess(_, _) => ""
}

// Says whether a player who means this person would be telling the truth by typing `label`. It
// goes by the street alone, and not by what any description means.
pub spec fn is_true_answer(today: Street, meant: Person, topic: Topic, label: Str) -> Bool {
  match topic {
    :door => any house in today.houses { house.plot == meant.home and label == house.paint.name }
    :own_dog => if label == "none" {
      every dog in today.dogs { dog.home != meant.home }
    } else {
      any dog in today.dogs { dog.home == meant.home and label == dog.breed.name }
    }
    :dog_opposite => if label == "none" {
      every dog in today.dogs { not are_facing(dog.home, meant.home) }
    } else {
      any dog in today.dogs { are_facing(dog.home, meant.home) and label == dog.breed.name }
    }
    :role => label == meant.role.name
    :side => label == meant.home.side.name
    :sex => label == meant.name.sex.name
    :guess(look, role) => label
      == if meant.look == look and meant.role == role { "yes" } else { "no" }
  }
}

spec fn are_facing(a: street.Plot, b: street.Plot) -> Bool { a.row == b.row and a.side != b.side }

// The player types `label`, and he adds `clause` to the envelope.
pub data Answer { label: Text, clause: Text, meaning: Description }

pub fn Topic.answers(self) -> List<Answer> {
  // Each answer fits just the people of whom it's true.
  claim every today: Street {
    every meant in today.people {
      every answer in result {
        fits(things_on(today), :person(meant), answer.meaning)
          == is_true_answer(today, meant, self, answer.label)
      }
    }
  }

  match self {
    :door => Paint.all.map(paint => Answer {
      label: paint.name,
      clause: "with a {paint.name} door",
      meaning: :placed(:at, :both(:quality(:kind(:door)), :quality(:paint(paint)))),
    })
    :own_dog => dogs(:at, "with")
    :dog_opposite => dogs(:opposite, "opposite")
    :role => Role.all.map(role => plain(role.name, "a {role.name}", :role(role)))
    :side => Side.all.map(side => plain(side.name, "on the {side.name} side", :side(side)))
    :sex => Sex.all.map(sex => plain(sex.name, "a {sex.name}", :sex(sex)))
    :guess(look, role) => {
      guess = "the {look.name} {role.name}"
      meaning = Description.both(:quality(:role(role)), :quality(:look(look)))
      [
        Answer { label: "yes", clause: guess, meaning },
        Answer { label: "no", clause: "not {guess}", meaning: :denied(meaning) },
      ]
    }
  }
}

fn plain(label: Str, clause: Str, quality: Quality) -> Answer {
  Answer { label, clause, meaning: :quality(quality) }
}

fn dogs(relation: Relation, link: Str) -> List<Answer> {
  no_dog = Answer {
    label: "none",
    clause: if relation is :at { "without a dog" } else { "not {link} a dog" },
    meaning: :denied(:placed(relation, :quality(:kind(:dog)))),
  }

  Breed.all.map(breed => Answer {
    label: breed.name,
    clause: "{link} a {breed.name}",
    meaning: :placed(relation, :quality(:breed(breed))),
  }) + [no_dog]
}
