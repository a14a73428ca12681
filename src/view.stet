// Lays out text for the terminal.
import ./street { Person, Plot, Street }

const line_width = 78
const column_width = 36

// Breaks a paragraph into lines, each of which begins with the margin. A description in square
// brackets is kept on one line, so that it can be copied.
pub fn wrap(paragraph: Str, margin: Str = "") -> List<Text> {
  var lines = List<Text>()
  for piece in unbreakable_pieces(paragraph) {
    if edit lines.last() is some(line) and line.char_count() + piece.char_count() < line_width {
      line.add(" {piece}")
    } else {
      lines.push("{margin}{piece}")
    }
  }

  lines
}

fn unbreakable_pieces(paragraph: Str) -> List<Text> {
  var pieces = List<Text>(), is_bracketed = false
  for word in paragraph.words() {
    if is_bracketed { pieces[pieces.size - 1].add(" {word}") } else { pieces.push(word) }
    is_bracketed = (is_bracketed or word.has('[')) and not word.has(']')
  }

  pieces
}

// Draws the street from the church down to the pond. Only the people in `known` are named.
pub fn draw(street_today: Street, known: [Person]) -> List<Text> {
  var lines: List<Text> = [across("west side", "CHURCH", "east side"), across("", "|    |", "")]
  for row in 1..=street.house_rows {
    west = house_lines(street_today, Plot { side: :west, row }, known)
    east = house_lines(street_today, Plot { side: :east, row }, known)
    for i in 0..max(west.size, east.size) {
      lane = if i == 0 { "#    #" } else { "|    |" }
      lines.push(across(west.get(i) else "", lane, east.get(i) else ""))
    }

    lines.push(across("", "|    |", ""))
  }

  legend = "'Past' is the next house toward the pond, and 'before' toward the church."
  lines + [across("", "~POND~", ""), "", legend]
}

fn across(west: Str, lane: Str, east: Str) -> Text {
  "{west.pad_start(column_width)} {lane} {east}".trim_end()
}

fn house_lines(street_today: Street, plot: Plot, known: [Person]) -> List<Text> {
  var lines: List<Text> = ["{street_today.house_at(plot).paint.name.upper_ascii()} DOOR"]
  for dog in street_today.dogs {
    if dog.home == plot { lines.push("{dog.text()}, bark {dog.bark}") }
  }

  for person in known {
    if person.home == plot {
      lines.push("{person.name.text}, {person.role.name}, {person.age}")
    }
  }

  lines
}
