// The borrowed things that villagers ask the player to send home.
import random
import ./directions
import ./street { Person, Street }
import ./view

pub table Item | excuse: Str                                     | thanks: Str {
  ladder       | "I borrowed it for ten minutes, six years ago." | "Now I can get down off the roof."
  teapot       | "It was like that when I got it."               | "It's still warm. How is it still warm?"
  umbrella     | "I only took it because it was raining."        | "I've been damp since Easter."
  tuba         | "I'd rather not say what I wanted it for."      | "There's a nest in it, but no matter."
  clock        | "It has been looking at me."                    | "So that's the time. I'm terribly late."
  hat          | "It blew in, and I let it stay too long."       | "People will know me again."
  goose        | "Mind the front end."                           | "She hasn't changed. I write this from the wardrobe."
}

// `tag` is a villager's words for the owner. They were true on `day`, and may not be now.
pub data Parcel { item: Item, owner: Person, tag: Text, day: Int }

// The parcel is this person's, and its tag, dated today, leads to them alone.
pub spec fn Parcel.is_fresh(self, today: Street, day: Int, owner: Person) -> Bool {
  @owner == owner and @day == day and directions.picks_out(today, @tag, owner)
}

pub type Parcels {
  still_lent: List<Item>,
  pub readonly held: List<Parcel> = [],
  pub readonly returned: List<Item> = [],
  pub readonly wrong_doors: Int = 0,
}
  // Each item is in exactly one place, so none is lost and none is handed out twice.
  claim every item: Item {
    @still_lent.count(lent => lent == item)
        + @held.count(parcel => parcel.item == item)
        + @returned.count(home => home == item)
      == 1
  }
  claim @held.size <= 2

const most_held = 2

pub fn Parcels.new(edit rng: random.Rng) -> Parcels {
  claim result.held.is_empty() and result.returned.is_empty() and result.wrong_doors == 0

  still_lent = rng.sample(Item.all, Item.all.size)

  // There are seven different items in the sample, and only seven to choose from.
  prove still_lent.all_distinct(item => item)
  proof pigeonhole(still_lent, item => item, Item.all)
  prove every item: Item { still_lent.has(item) }
  prove every item: Item { still_lent.count(lent => lent == item) == 1 }

  Parcels { still_lent }
}

pub fn Parcels.are_done(self) -> Bool {
  claim result == every item: Item { @returned.has(item) }

  Item.all.all(item => @returned.has(item))
}

pub fn Parcels.holds(self, item: Item) -> Bool { @held.any(parcel => parcel.item == item) }

pub fn Parcels.containing(self, item: Item) -> Parcel {
  claim @held.has(result) and result.item == item
  claim every parcel in @held {
    if parcel.item == item { parcel == result }
  }

  @held.first_where(parcel => parcel.item == item) else panic("the player holds it")
}

pub spec fn Parcels.holds_for(self, item: Item, owner: Person) -> Bool {
  any parcel in @held { parcel.item == item and parcel.owner == owner }
}

pub fn Parcels.has_room(self) -> Bool {
  // The player is never stuck with nothing to send and nothing to be given.
  claim result or @held.size > 0 or @are_done()

  @held.size < most_held and not @still_lent.is_empty()
}

// Hands the player a new parcel, and returns what its sender writes about it.
pub fn Parcels.begin(
  edit self,
  today: Street,
  day: Int,
  owner: Person,
  edit rng: random.Rng,
) -> Text {
  require @has_room()
  claim @returned == old @returned and @wrong_doors == old @wrong_doors
  claim @held.last() is some(added)
    and @held == old @held + [added]
    and added.is_fresh(today, day, owner)

  item = @still_lent.pop() else panic("there's room only while something is still lent")
  tag = directions.describe(today, owner, edit rng)
  @held.push(Parcel { item, owner, tag, day })
  "I enclose the {item.name} that belongs to [{tag}]. {item.excuse} Would you send it on?"
}

// A parcel has been delivered. Its owner keeps it, and anyone else sends it back with a fresh
// tag. Returns what the recipient writes about it.
pub fn Parcels.receive(
  edit self,
  today: Street,
  day: Int,
  item: Item,
  recipient: Person,
  edit rng: random.Rng,
) -> Text {
  require @holds(item)

  // Nobody keeps a parcel that isn't theirs.
  claim @returned == old @returned
    or (@returned == old @returned + [item]
      and (old @held).any(parcel => parcel.item == item and parcel.owner == recipient))

  // Its owner does keep it, and from anyone else it comes back, still for the same owner.
  claim every sent in old @held {
    if sent.item != item {
      @held.has(sent)
    } else if sent.owner == recipient {
      @returned == old @returned + [item] and @wrong_doors == old @wrong_doors
    } else {
      @wrong_doors == old @wrong_doors + 1
        and any back in @held { back.item == item and back.is_fresh(today, day, sent.owner) }
    }
  }

  claim @still_lent == old @still_lent

  at = @held.find_where(parcel => parcel.item == item) else panic("the player holds it")
  owner = @held[at].owner
  if owner == recipient {
    _ = @held.remove(at)
    @returned.push(item)
    return "My {item.name}! {item.thanks} Thank you."
  }

  tag = directions.describe(today, owner, edit rng)
  @held[at] = Parcel { item, owner, tag, day }
  @wrong_doors += 1
  "This {item.name} isn't mine, so I'm sending it back. It belongs to [{tag}]."
}

pub fn Parcels.tally(self) -> Text { "Parcels sent home: {@returned.size} of {Item.all.size}." }

// The list that goes under the tally.
pub fn Parcels.lines(self) -> List<Text> {
  var lines = List<Text>()
  for parcel in @held {
    lines += view.wrap(
      "The {parcel.item.name} is for [{parcel.tag}], as of day {parcel.day}.",
      margin: "  ",
    )
  }

  if @held.is_empty() and not @are_done() {
    lines.push("  Write to someone, and you'll be given one.")
  }

  lines
}
