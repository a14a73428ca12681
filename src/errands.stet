// The borrowed things that villagers ask the player to send home.
import random
import ./directions
import ./street { Person, Street }
import ./view

pub table Item | excuse: Str                                     | thanks: Str {
  ladder       | "I borrowed it for ten minutes, six years ago." | "Now I can get down off the roof."
  teapot       | "It was like that when I got it."               | "It's still warm. How is it still warm?"
  umbrella     | "I only took it because it was raining."        | "I've been damp since Easter."
  tuba         | "I'd rather not say what I wanted it for."      | "There's a nest in it, but no matter."
  clock        | "It has been looking at me."                    | "So that's the time. I'm terribly late."
  hat          | "It blew in, and I let it stay too long."       | "People will know me again."
  goose        | "Mind the front end."                           | "She hasn't changed. I write this from the wardrobe."
}

// `address` described the owner on `day`, and may not do so now.
pub data Errand { item: Item, owner: Person, address: Text, day: Int }

// Each item is in exactly one of these lists.
pub type Errands {
  still_lent: List<Item>,
  pub readonly held: List<Errand> = [],
  pub readonly returned: List<Item> = [],
  pub readonly wrong_doors: Int = 0,
}

const most_held = 2

pub fn Errands.new(edit rng: random.Rng) -> Errands {
  Errands { still_lent: rng.sample(Item.all, Item.all.size) }
}

pub fn Errands.are_done(self) -> Bool { @returned.size == Item.all.size }

pub fn Errands.holds(self, item: Item) -> Bool { @held.any(errand => errand.item == item) }

pub fn Errands.has_room(self) -> Bool { @held.size < most_held and not @still_lent.is_empty() }

// Hands the player a new parcel, and returns what its sender writes about it.
pub fn Errands.begin(
  edit self,
  today: Street,
  day: Int,
  owner: Person,
  edit rng: random.Rng,
) -> Text {
  require @has_room()

  item = @still_lent.pop() else panic("there's room only while something is still lent")
  address = directions.describe(today, owner, edit rng)
  @held.push(Errand { item, owner, address, day })
  "I enclose the {item.name} that belongs to [{address}]. {item.excuse} Would you send it on?"
}

// A parcel has been delivered. Its owner keeps it, and anyone else sends it back with fresh
// directions. Returns what the recipient writes about it.
pub fn Errands.receive(
  edit self,
  today: Street,
  day: Int,
  item: Item,
  recipient: Person,
  edit rng: random.Rng,
) -> Text {
  require @holds(item)

  // Nobody keeps a parcel that isn't theirs.
  claim @returned == old @returned
    or (@returned == old @returned + [item]
      and (old @held).any(errand => errand.item == item and errand.owner == recipient))

  at = @held.find_where(errand => errand.item == item) else panic("the player holds it")
  owner = @held[at].owner
  if owner == recipient {
    _ = @held.remove(at)
    @returned.push(item)
    return "My {item.name}! {item.thanks} Thank you."
  }

  address = directions.describe(today, owner, edit rng)
  @held[at] = Errand { item, owner, address, day }
  @wrong_doors += 1
  "This {item.name} isn't mine, so I'm sending it back. It belongs to [{address}]."
}

pub fn Errands.lines(self) -> List<Text> {
  var lines: List<Text> = ["Parcels sent home: {@returned.size} of {Item.all.size}."]
  for errand in @held {
    lines += view.wrap(
      "The {errand.item.name} is for [{errand.address}], as of day {errand.day}.",
      margin: "  ",
    )
  }

  if @held.is_empty() and not @are_done() {
    lines.push("  Write to someone, and you'll be given one.")
  }

  lines
}
