// Lays out text for the terminal.
import ./street { Person, Plot, Street }

const column_width = 36

// Draws the street from the church down to the pond. Only the people in `known` are named.
pub fn draw(street_today: Street, known: [Person]) -> List<Text> {
  var lines: List<Text> = [across("west side", "CHURCH", "east side"), across("", "|    |", "")]
  for row in 1..=street.house_rows {
    west = house_lines(street_today, Plot { side: :west, row }, known)
    east = house_lines(street_today, Plot { side: :east, row }, known)
    for i in 0..max(west.size, east.size) {
      lane = if i == 0 { "#    #" } else { "|    |" }
      lines.push(across(west.get(i) else "", lane, east.get(i) else ""))
    }

    lines.push(across("", "|    |", ""))
  }

  lines + [across("", "~POND~", "")]
}

fn across(west: Str, lane: Str, east: Str) -> Text {
  "{west.pad_start(column_width)} {lane} {east}".trim_end()
}

fn house_lines(street_today: Street, plot: Plot, known: [Person]) -> List<Text> {
  var lines: List<Text> = ["{street_today.house_at(plot).paint.name.upper_ascii()} DOOR"]
  for dog in street_today.dogs {
    if dog.home == plot { lines.push("{dog.text()}, bark {dog.bark}") }
  }

  for person in known {
    if person.home == plot {
      lines.push("{person.name.text}, {person.role.name}, {person.age}")
    }
  }

  lines
}
