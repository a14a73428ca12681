import ./sample

fn names(description: Description) -> Text { sample.names(residents(sample.lane(), description)) }

fn breed(which: Breed) -> Description { :quality(:breed(which)) }
fn role(which: Role) -> Description { :quality(:role(which)) }
fn kind(which: Kind) -> Description { :quality(:kind(which)) }

test "each relation, seen from the spaniel" {
  expect names(:placed(:at, breed(:spaniel))) == "percy"
  expect names(:placed(:opposite, breed(:spaniel))) == "ravi"
  expect names(:placed(:past(1), breed(:spaniel))) == "edith"
  expect names(:placed(:past(2), breed(:spaniel))) == "wilf"
  expect names(:placed(:before(1), breed(:spaniel))) == "agnes ned"
  expect names(:placed(:before(2), breed(:spaniel))) == ""
  expect names(:placed(:beside(1), breed(:spaniel))) == "agnes ned edith"
}

test "the church and the pond are next to both sides, and opposite nothing" {
  expect names(:placed(:past(1), kind(:church))) == "agnes ned cora"
  expect names(:placed(:beside(1), kind(:pond))) == "hester tobias"
  expect names(:placed(:past(1), kind(:pond))) == ""
  expect names(:placed(:opposite, kind(:church))) == ""
}

test "nobody lives with themselves" {
  expect names(:placed(:at, role(:baker))) == "silas flora"
  expect names(:placed(:at, role(:widow))) == "ned"
}

test "a rank compares only the things that it's among" {
  expect names(:placed(:at, :most(:loudest, breed(:terrier)))) == "ravi"
  expect names(:placed(:at, :most(:quietest, breed(:terrier)))) == "agnes ned"
  expect names(:placed(:at, :most(:loudest, kind(:dog)))) == "june"
  expect names(:most(:oldest, role(:baker))) == "silas"
  expect names(:most(:youngest, kind(:person))) == "edith"
  expect names(:most(:loudest, role(:baker))) == ""
}

test "nearest counts crossing the lane, and a tie fits everyone in it" {
  expect names(:nearest(kind(:pond), role(:widow))) == "ida"
  expect names(:nearest(kind(:church), role(:widow))) == "agnes cora"
  expect names(:nearest(breed(:spaniel), role(:widow))) == "agnes"
}

test "both and denied" {
  expect names(:both(role(:widow), :denied(:placed(:at, kind(:dog))))) == "cora ida"
  expect names(:both(role(:baker), :quality(:side(:west)))) == "percy"
}

test "relations agree when they're seen from the other end" (doors: Doors) {
  things = things_on(sample.lane())
  for a in things {
    for b in things {
      expect Relation.past(doors).holds(a, b) == Relation.before(doors).holds(b, a)
      for relation in [Relation.at, :opposite, :beside(doors)] {
        expect relation.holds(a, b) == relation.holds(b, a)
      }
    }
  }
}
