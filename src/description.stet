// What a description means: which things on the street it fits.
import ./street { Breed, Coat, Dog, House, Look, Paint, Person, Plot, Role, Sex, Side, Street }

// Anything that a description can name.
pub type Thing = person(Person) | dog(Dog) | house(House) | door(House) | church | pond

pub type Kind = person | dog | house | door | church | pond

// What one word says of a thing.
pub type Quality =
  | kind(Kind)
  | role(Role)
  | sex(Sex)
  | look(Look)
  | breed(Breed)
  | coat(Coat)
  | paint(Paint)
  | side(Side)

// Where one thing is, seen from another. Past is toward the pond, and before is toward the church.
pub type Relation = at | opposite | past(Doors) | before(Doors) | beside(Doors)
pub type Doors = Int where 1 <= it <= 2

pub type Rank = loudest | quietest | oldest | youngest

pub type Description =
  | quality(Quality)
  | both(Description, Description)
  | denied(Description)
  | placed(Relation, anchor: Description)
  | most(Rank, among: Description)
  | nearest(anchor: Description, among: Description)

pub fn things_on(today: Street) -> List<Thing> {
  today.people.map(person => Thing.person(person))
    + today.dogs.map(dog => Thing.dog(dog))
    + today.houses.map(house => Thing.house(house))
    + today.houses.map(house => Thing.door(house))
    + [Thing.church, :pond]
}

// The church and the pond are at the ends of the lane, and on neither side of it.
fn Thing.plot(self) -> Plot? {
  match self {
    :person(person) => person.home
    :dog(dog) => dog.home
    :house(house) | :door(house) => house.plot
    :church | :pond => none
  }
}

fn Thing.row(self) -> Int {
  if @plot() is some(plot) { plot.row } else if self is :church { 0 } else { street.pond_row }
}

pub fn Thing.has(self, quality: Quality) -> Bool {
  match quality {
    :kind(:person) => self is :person(_)
    :kind(:dog) => self is :dog(_)
    :kind(:house) => self is :house(_)
    :kind(:door) => self is :door(_)
    :kind(:church) => self is :church
    :kind(:pond) => self is :pond
    :role(role) => self is :person(person) and person.role == role
    :sex(sex) => self is :person(person) and person.name.sex == sex
    :look(look) => self is :person(person) and person.look == look
    :breed(breed) => self is :dog(dog) and dog.breed == breed
    :coat(coat) => self is :dog(dog) and dog.coat == coat
    :paint(paint) => self is :house(house) | :door(house) and house.paint == paint
    :side(side) => @plot() is some(plot) and plot.side == side
  }
}

fn are_across_the_lane(a: Thing, b: Thing) -> Bool {
  a.plot() is some(here) and b.plot() is some(there) and here.side != there.side
}

pub fn Relation.holds(self, thing: Thing, anchor: Thing) -> Bool {
  // Nothing is its own company or its own neighbor.
  claim if thing == anchor { not result }

  // What each one means between houses. Only "opposite" crosses the lane.
  claim if thing.plot() is some(here) and anchor.plot() is some(there) {
    result == match self {
      :at => here == there and thing != anchor
      :opposite => here.side != there.side and here.row == there.row
      :past(doors) => here.side == there.side and here.row == there.row + doors
      :before(doors) => here.side == there.side and here.row == there.row - doors
      :beside(doors) =>
        here.side == there.side and (here.row == there.row + doors or here.row == there.row - doors)
    }
  }

  along = thing.row() - anchor.row()
  if are_across_the_lane(thing, anchor) { return self is :opposite and along == 0 }
  match self {
    :at => along == 0 and thing != anchor
    :opposite => false
    :past(doors) => along == doors
    :before(doors) => along == -doors
    :beside(doors) => along.abs() == doors
  }
}

// The postman's walk, where crossing the lane counts as one door.
fn distance(a: Thing, b: Thing) -> Int {
  (a.row() - b.row()).abs() + if are_across_the_lane(a, b) { 1 } else { 0 }
}

// A higher score wins. It's none for a thing that can't be ranked this way, such as a loud door.
fn Rank.score(self, thing: Thing) -> Int? {
  match (self, thing) {
    (:loudest, :dog(dog)) => Int(dog.bark)
    (:quietest, :dog(dog)) => -Int(dog.bark)
    (:oldest, :person(person)) => Int(person.age)
    (:youngest, :person(person)) => -Int(person.age)
    else => none
  }
}

fn Rank.is_beaten(self, thing: Thing, rival: Thing) -> Bool {
  @score(thing) is some(own) and @score(rival) is some(theirs) and theirs > own
}

// Says whether a description fits a thing, among all the things on the street. A tie fits everyone
// who's in it.
pub spec fn fits(things: [Thing], thing: Thing, description: Description) -> Bool {
  match description {
    :quality(quality) => thing.has(quality)
    :both(first, second) => fits(things, thing, first) and fits(things, thing, second)
    :denied(inner) => not fits(things, thing, inner)
    :placed(relation, anchor) => any other in things {
      fits(things, other, anchor) and relation.holds(thing, other)
    }
    :most(rank, among) => fits(things, thing, among)
      and rank.score(thing) is not none
      and every rival in things {
        not (fits(things, rival, among) and rank.is_beaten(thing, rival))
      }
    :nearest(anchor, among) => fits(things, thing, among) and any goal in things {
      fits(things, goal, anchor)
        and goal != thing
        and none_nearer(things, anchor, among, distance(thing, goal))
    }
  }
}

spec fn none_nearer(things: [Thing], anchor: Description, among: Description, walk: Int) -> Bool {
  every rival in things {
    every goal in things {
      if fits(things, rival, among) and fits(things, goal, anchor) and goal != rival {
        walk <= distance(rival, goal)
      }
    }
  }
}

// Returns the things that a description fits. It works from the inside out, and visits each part
// once, so deep nesting stays cheap.
pub fn select(things: [Thing], description: Description) -> List<Thing> {
  claim every thing: Thing {
    result.has(thing) == (things.has(thing) and fits(things, thing, description))
  }

  match description {
    :quality(quality) => things.filter(thing => thing.has(quality))
    :both(first, second) => {
      also = select(things, second)
      select(things, first).filter(thing => also.has(thing))
    }
    :denied(inner) => {
      excluded = select(things, inner)
      things.filter(thing => not excluded.has(thing))
    }
    :placed(relation, anchor) => {
      anchors = select(things, anchor)
      prove every other in anchors { things.has(other) and fits(things, other, anchor) }

      things.filter(thing => anchors.any(other => relation.holds(thing, other)))
    }
    :most(rank, among) => {
      rivals = select(things, among)
      prove every rival in rivals { things.has(rival) and fits(things, rival, among) }

      rivals.filter(thing => {
        rank.score(thing) is not none and not rivals.any(rival => rank.is_beaten(thing, rival))
      })
    }
    :nearest(anchor, among) => {
      goals = select(things, anchor)
      rivals = select(things, among)
      prove every goal in goals { things.has(goal) and fits(things, goal, anchor) }
      prove every goal in things {
        if fits(things, goal, anchor) { goals.has(goal) }
      }

      prove every walk: Int {
        none_nearer(things, anchor, among, walk) == is_shortest(walk, rivals, goals)
      }

      rivals.filter(thing => {
        goals.any(goal => goal != thing and is_shortest(distance(thing, goal), rivals, goals))
      })
    }
  }
}

fn is_shortest(walk: Int, rivals: [Thing], goals: [Thing]) -> Bool {
  rivals.all(rival => goals.all(goal => goal == rival or walk <= distance(rival, goal)))
}

// Returns the residents whom a description fits.
pub fn residents(today: Street, description: Description) -> List<Person> {
  claim result
    == today.people.filter(person => fits(things_on(today), :person(person), description))
  claim every person: Person {
    result.has(person)
      == (today.people.has(person) and fits(things_on(today), :person(person), description))
  }

  fitting = select(things_on(today), description)
  prove every person in today.people { things_on(today).has(:person(person)) }

  today.people.filter(person => fitting.has(:person(person)))
}
