// The tests of `look`, and the helpers that those in game/ share.
import ./play { enter }
import ./sample { names }

fn sample_game() -> Game { Game.on(sample.lane(), random.new(1)) }

fn Game.recipients(self) -> Text { names(@round.deliveries.map(delivery => delivery.recipient)) }

test "the street changes overnight, and earlier days can be looked up" {
  var game = sample_game()
  first_map = enter(edit game, "look").cut(':').1.map(map => "{map}")
  expect enter(edit game, "sleep").starts_with("=== Day 2 ===")
  expect enter(edit game, "look").cut(':').1 != first_map
  for line in ["look 1", "look yesterday"] { expect enter(edit game, line).cut(':').1 == first_map }
  for line in ["look 0", "look 3", "look up", "look 99999999999999999999"] {
    expect enter(edit game, line).ends_with("Today is day 2.")
  }
}

test "look shows the very day that was typed, or else answers as it does for day 0" (far: Int) {
  var game = sample_game()
  for _ in 0..2 { _ = enter(edit game, "sleep") }

  no_such_day = enter(edit game, "look 0")
  for day in [far] + List.filled_by(9, i => i - 4) {
    for line in ["look {day}", "Look day {day}.", "map [{day}]", "l \"{day}\"", "look {day}: -1"] {
      said = enter(edit game, line)
      if 1 <= day <= 3 {
        expect said.cut(':').0.ends_with(" day {day}")
      } else {
        expect said == no_such_day
      }
    }
  }
}
