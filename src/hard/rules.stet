// All that the hard game adds to the ordinary one. The game calls on these methods whichever is
// being played, and in the ordinary game they refuse nothing and charge nothing.
import ../parcels { Parcel }
import ../help
import ../post { Letter }
import ../postman
import ../street { Street }
import ./advice
import ./own_words
import ./purse { Purse, advice_price, rating }

pub type Rules = ordinary | hard(Purse)

pub fn Rules.new(is_hard: Bool) -> Rules {
  if is_hard { :hard(Purse()) } else { :ordinary }
}

// Why he won't take this parcel, though he can read its address.
pub fn Rules.objection(self, parcel: Parcel, typed: Str) -> Text? {
  claim if self is :hard(purse) {
    (result is none)
      == ((purse.balance > 0 or purse.advised.has(parcel.item))
        and own_words.is_allowed(typed, parcel.tag))
  } else {
    result is none
  }

  :hard(purse) = self else return none
  if not purse.can_send(parcel.item) { return "Your purse is empty, and I don't give credit." }
  word = try own_words.first_forbidden(typed, parcel.tag)
  "Not '{word}', not on this parcel. Use your own words."
}

// Takes payment for a letter that has just been delivered. Only a parcel costs anything.
pub fn Rules.charge_postage(edit self, letter: Letter) -> List<Text> {
  if letter.item is not none and edit self is :hard(purse) {
    [purse.pay_postage(letter)]
  } else {
    []
  }
}

pub fn Rules.has_advice(self) -> Bool { self is :hard(_) }

pub fn Rules.sell_advice(edit self, today: Street, parcel: Parcel) -> List<Text> {
  proved require @has_advice()

  :hard(purse) = edit self else panic("only the hard game has advice")
  if not purse.can_buy_advice() {
    return postman.says("Advice is {advice_price}p, and you'd have nothing left for postage.")
  }

  postman.says("Try [{advice.suggest(today, parcel)}].") + [purse.pay_for_advice(parcel.item)]
}

pub fn Rules.start_day(edit self) {
  if edit self is :hard(purse) { purse.start_day() }
}

// Adds what's in the purse to the end of a line.
pub fn Rules.with_balance(self, line: Str) -> Text {
  if self is :hard(purse) { "{line} Purse: {purse.balance}p." } else { line }
}

// The lines that follow the ending.
pub fn Rules.verdict(self) -> List<Text> {
  :hard(purse) = self else return []
  ["", "You spent {purse.spent}p. The postman rates you: {rating(purse.spent)}."]
}

// The lines that follow the list of commands.
pub fn Rules.help(self) -> List<Text> {
  if self is :hard(_) { ["", help.hard_rules] } else { [help.about_hard] }
}
