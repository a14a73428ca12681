// Plays drawn moves in the hard game, beside an ordinary game in the same village. What the hard
// one should add is worked out here from the rules and the printed lines, with none of its code.
import ../game { Game }
import ../play { enter, nth }
import ../sample

type Move =
  | write(envelope: u8)
  | send(parcel: u8, envelope: u8)
  | paste(parcel: u8)
  | answer(u8)
  | dunno
  | never_mind
  | advice(parcel: u8, is_followed: Bool)
  | follow(parcel: u8)
  | sleep

// Each has its price, counted by hand.
const envelopes: List<(Text, Int)> = [
  ("the person", 1),
  ("the oldest person", 2),
  ("the house with a dog", 3),
  ("the youngest baker", 2),
  ("the freckled woman", 2),
  ("the loudest dog's owner", 3),
  ("the widow opposite a terrier", 3),
  ("the man, without a red door, not opposite (a black pug)", 8),
  ("the oldest person who lives next door to a spaniel's owner, on the west side", 12),
]

const looks = "barefoot bespectacled freckled sunburnt tattooed whistling"
const giveaways = """
  widow baker beekeeper doctor fiddler gardener sailor terrier spaniel collie pug poodle
  black white brown spotted red blue green yellow purple
  """

fn forbidden_word(typed: Str, shown: Str) -> Text? {
  marks = ascii_set(" ,()'")
  typed.split_in(marks).map(word => "{word}").first_where(word => {
    looks.words().has(word) or (giveaways.words().has(word) and shown.words().has(word))
  })
}

// The villagers' addresses and the postman's have no punctuation.
fn plain_price(text: Str) -> Int { text.words().filter(word => word is not "the" | "a").size }

data Parcel { item: Text, shown: Text }
data Posted { parcel: Parcel, postage: Int }

type Player {
  hard: Game,
  ordinary: Game,
  purse: Int = 6,
  in_hand: List<Parcel> = [],
  posted: Posted? = none,  // The parcel that he's asking about.
  choices: List<Text> = [],
  advice: Map<Text, Text> = Map(),  // The address that was bought today for each item.
  going_home: Int = 0,              // How many parcels have gone to the address that he advised.
}

// Types a line in both games. They differ only in the postage after a parcel's receipt.
fn Player.type_line(edit self, line: Str) {
  var expected = enter(edit @ordinary, line)
  if expected.ends_with("Delivered.\"") and @posted is some(posted) {
    @purse -= posted.postage
    @in_hand.retain(parcel => parcel != posted.parcel)
    expected.add(" Postage: {posted.postage}p. Purse: {@purse}p.")
  }

  expect enter(edit @hard, line) == expected

  @choices = []
  if expected.ends_with("?\"") and expected.cut_last(':').1 is some(offered) {
    @choices =
      offered.trim_suffix("?\"").replace(",", "").replace(" or ", " ").words().map(word => "{word}")
  } else {
    @posted = none
  }
}

fn Player.send(edit self, parcel: Parcel, typed: Str, price: Int) {
  line = "send {parcel.item} to {typed}"
  refusal: Text = if @purse <= 0 and not @advice.has(parcel.item) {
    "Your purse is empty, and I don't give credit."
  } else if forbidden_word(typed, parcel.shown) is some(word) {
    "Not '{word}', not on this parcel. Use your own words."
  } else {
    @posted = Posted { parcel, postage: price }
    return @type_line(line)
  }

  expect enter(edit @hard, line) == "Postman: \"{refusal}\""
  _ = enter(edit @ordinary, "never mind")
  @posted = none
  @choices = []
}

fn Player.ask_advice(edit self, parcel: Parcel, is_followed: Bool) {
  said = enter(edit @hard, "advice {parcel.item}")
  if @purse <= 5 {
    expect said == "Postman: \"Advice is 5p, and you'd have nothing left for postage.\""
    return
  }

  @purse -= 5
  advised = sample.mentions(said)[0]
  expect said == "Postman: \"Try [{advised}].\" Advice: 5p. Purse: {@purse}p."
  @advice[parcel.item] = advised
  if is_followed { @follow_advice(parcel) }
}

fn Player.follow_advice(edit self, parcel: Parcel) {
  advised = @advice.get(parcel.item) else return
  @send(parcel, advised, plain_price(advised))
  expect not @in_hand.has(parcel)
  @going_home += 1
}

fn Player.sleep(edit self) {
  @purse += 6
  @advice.clear()
  morning = enter(edit @hard, "sleep")
  expected = enter(edit @ordinary, "sleep").replace(" of 7.", " of 7. Purse: {@purse}p.")
  expect morning.cut_text("  You spent").0 == expected

  list = enter(edit @hard, "parcels")
  home = list.trim_prefix("Parcels sent home: ").cut(' ').0.to_int() else panic("it's a number")
  expect home >= @going_home
  @in_hand = list.split_text("  The ").list()[1..].map(entry => {
    Parcel { item: entry.cut(' ').0, shown: sample.mentions(entry)[0] }
  })

  @posted = none
  @choices = []
}

// A move that isn't possible just now does nothing.
fn Player.play(edit self, move: Move) {
  match move {
    :write(n) => {
      @posted = none
      @type_line("to {envelopes[Int(n) % envelopes.size].0}")
    }
    :send(which, n) => {
      (typed, price) = envelopes[Int(n) % envelopes.size]
      @send(nth(@in_hand, which) else return, typed, price)
    }
    :paste(which) => {
      parcel = nth(@in_hand, which) else return
      @send(parcel, parcel.shown, plain_price(parcel.shown))
    }
    :answer(n) => {
      choice = nth(@choices, n) else return
      if edit @posted is some(posted) { posted.postage += 3 }
      @type_line(choice)
    }
    :dunno => @type_line("dunno")
    :never_mind => @type_line("never mind")
    :advice(which, is_followed) => @ask_advice(nth(@in_hand, which) else return, is_followed)
    :follow(which) => @follow_advice(nth(@in_hand, which) else return)
    :sleep => @sleep()
  }
}

// It's day 2, and the player holds two parcels.
fn Player.new(seed: u32) -> Player {
  var player = Player { hard: Game(seed, is_hard: true), ordinary: Game(seed) }
  for line in ["to the oldest person", "to the youngest person"] { player.type_line(line) }
  player.sleep()
  player
}

test "the hard game is the ordinary one with its rules added" (seed: u32, moves: List<Move>) {
  var player = Player(seed)
  for move in moves { player.play(move) }
  player.sleep()
}

test "advice gets its parcel home, whatever else is done first that day" (
  seed: u32,
  which: u8,
  moves: List<Move>,
) {
  var player = Player(seed)
  parcel = nth(player.in_hand, which) else panic("there are two")
  player.ask_advice(parcel, is_followed: false)
  for move in moves {
    if move is not :sleep { player.play(move) }
  }

  if player.in_hand.has(parcel) { player.follow_advice(parcel) }
  player.sleep()
}
