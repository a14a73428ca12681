// The address that the postman suggests for a parcel in the hard game. He draws no random numbers,
// so asking him doesn't change the replies or the nights.
import ../directions { picks_out }
import ../parcels { Parcel }
import ./own_words
import ./purse
import ../street { Row, Street }

pub fn suggest(today: Street, parcel: Parcel) -> Text {
  claim picks_out(today, result, parcel.owner)
  claim own_words.is_allowed(result, parcel.tag)

  home = parcel.owner.home
  by_dogs_and_doors = directions.direct_ways(today, home) + directions.roundabout_ways(today, home)
  if cheapest(today, parcel, by_dogs_and_doors) is some(text) { return text }

  // The last way fits just one house, and has no word that can be forbidden.
  along = along_the_lane(home.row)
  cheapest(today, parcel, ["{along}", "on the {home.side.name} side {along}"])
    else panic("a house has two residents at most, and one of them is the older")
}

// Returns the cheapest address that goes one of these ways, is allowed and fits the owner alone.
fn cheapest(today: Street, parcel: Parcel, ways: [Text]) -> Text? {
  owner = parcel.owner
  nouns = ["person", owner.name.sex.name, owner.role.name, "oldest person", "youngest person"]
  ways
    .flat_map(way => nouns.map(noun => "the {noun} {way}"))
    .sorted_by(text => purse.price(text))
    .first_where(text => {
      own_words.first_forbidden(text, parcel.tag) is none and picks_out(today, text, owner)
    })
}

table along_the_lane(row: Row) -> Str {
  1 => "past the church"
  2 => "two doors past the church"
  3 => "past a house two doors past the church"
  4 => "before a house two doors before the pond"
  5 => "two doors before the pond"
  6 => "before the pond"
}
