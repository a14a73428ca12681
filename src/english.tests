// Says a few things about a recipient, in the ways that English has to join them, and checks that
// the address fits just the people of whom they're all true. What's true is worked out from the
// street, with none of the code that reads an address.
import random
import ./address
import ./description
import ./sample
import ./street { Paint, Person, Plot, Sex, Street, pick }

type Place = own | opposite | past
type Mark = dog | terrier | door(Paint) | baker

// There's such a thing at that place, or the recipient is a man or a woman.
type Detail = near(Place, Mark) | sex(Sex)
data Fact { detail: Detail, is_denied: Bool }

fn Place.link(self) -> Str {
  if self is :own { "with" } else { @name }
}

fn Place.has(self, home: Plot, plot: Plot) -> Bool {
  match self {
    :own => plot == home
    :opposite => plot.row == home.row and plot.side != home.side
    :past => plot.row == home.row - 1 and plot.side == home.side
  }
}

fn Mark.noun(self) -> Text {
  match self {
    :dog => "dog"
    :terrier => "terrier"
    :door(paint) => "{paint.name} door"
    :baker => "baker"
  }
}

fn Mark.plots(self, today: Street, people: [Person]) -> List<Plot> {
  match self {
    :dog => today.dogs.map(dog => dog.home)
    :terrier => today.dogs.filter(dog => dog.breed == :terrier).map(dog => dog.home)
    :door(paint) => today.houses.filter(house => house.paint == paint).map(house => house.plot)
    :baker => people.filter(person => person.role == :baker).map(person => person.home)
  }
}

// A baker isn't with a baker, unless there are two. The baker's house is.
fn Fact.is_true_of(self, today: Street, person: Person, noun: Str) -> Bool {
  company = today.people.filter(other => noun == "house" or other != person)
  holds = match @detail {
    :near(place, mark) => mark.plots(today, company).any(plot => place.has(person.home, plot))
    :sex(sex) => person.name.sex == sex
  }

  holds != @is_denied
}

fn draw_fact(edit rng: random.Rng) -> Fact {
  paint = pick(edit rng, Paint.all)
  mark = pick(edit rng, [Mark.dog, :terrier, :door(paint), :baker])
  detail: Detail = if rng.chance(0.8) {
    :near(pick(edit rng, Place.all), mark)
  } else {
    :sex(pick(edit rng, Sex.all))
  }

  Fact { detail, is_denied: rng.chance(0.5) }
}

// A way to say a fact, such as "not opposite" and "a dog", or "is" and "a man".
data Wording { link: Text, object: Text }

// The plainest comes first.
fn Fact.wordings(self) -> List<Wording> {
  match @detail {
    :sex(sex) => [
      Wording { link: if @is_denied { "is not" } else { "is" }, object: "a {sex.name}" },
    ]
    :near(place, mark) => {
      link = place.link()
      object = "a {mark.noun()}"
      if not @is_denied { return [Wording { link, object }] }
      [
        Wording { link: "not {link}", object },
        Wording { link, object: "no {mark.noun()}" },
        Wording { link: if place is :own { "without" } else { "not {link}" }, object },
      ]
    }
  }
}

fn plainly(facts: [Fact]) -> Text {
  facts.map(fact => "{fact.wordings()[0].link} {fact.wordings()[0].object}").join(", ")
}

fn freely(facts: [Fact], edit rng: random.Rng) -> Text {
  var text = "", last_link = ""
  for at, fact in facts {
    Wording { link, object } = pick(edit rng, fact.wordings())
    join = if at == 0 { "" } else { pick(edit rng, [" and", " and", ",", ", and"]) }
    lead = if fact.detail is :sex(_) {
      pick(edit rng, ["", " who", " that"])
    } else {
      pick(edit rng, ["", " is", " lives", " living", " who is", " that lives"])
    }

    // As in "with a pug and a red door", a link needn't be said twice.
    is_shared = link == last_link and join == " and" and rng.chance(0.7)
    text.add(if is_shared { " and {object}" } else { "{join}{lead} {link} {object}" })
    last_link = link
  }

  text
}

// He may refuse a turn of phrase, but he may not take it to mean something else.
test "an address that he accepts fits just the people of whom it's true" (seed: u32) {
  var rng = random.new(seed)
  today = sample.generated(seed)
  for _ in 0..100 {
    facts = List.filled_by(1 + rng.below(3), _ => draw_fact(edit rng))
    noun = pick(edit rng, ["person", "house"])
    meant = today.people.filter(person => facts.all(fact => fact.is_true_of(today, person, noun)))
    expect_to_fit(today, address.read("the {noun}, {plainly(facts)}"), meant)

    envelope = address.read("the {noun}{freely(facts, edit rng)}") catch _ { continue }
    expect_to_fit(today, envelope, meant)
  }
}

fn expect_to_fit(today: Street, envelope: address.Address, meant: [Person]) {
  fitting = description.residents(today, envelope.description)
  if fitting != meant {
    panic("'{envelope.text}' fits {names(fitting)}, but is true of {names(meant)}")
  }
}

fn names(people: [Person]) -> List<street.Name> { people.map(person => person.name) }
