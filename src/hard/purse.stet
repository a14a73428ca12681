// The hard game's money, in pence: what things cost, and what the player can afford.
import ../address
import ../parcels { Item }
import ../post { Letter }
import ../vocabulary

const daily_allowance = 6
const answer_price = 3
pub const advice_price = 5

pub type Purse {
  pub readonly balance: Int = daily_allowance,
  pub readonly spent: Int = 0,
  pub readonly advised: Set<Item> = Set(),  // The parcels on which advice has been paid for today.
}

pub fn Purse.new() -> Purse { Purse {} }

pub fn Purse.start_day(edit self) {
  @balance += daily_allowance
  @advised.clear()
}

// Advice would be wasted if he then refused its parcel, so that goes even from an empty purse.
pub fn Purse.can_send(self, item: Item) -> Bool { @balance > 0 or @advised.has(item) }

pub fn Purse.can_buy_advice(self) -> Bool { @balance > advice_price }

// This and `pay_postage` return the line that tells the player of the charge.
pub fn Purse.pay_for_advice(edit self, item: Item) -> Text {
  @advised.add(item)
  @charge("Advice", advice_price)
}

pub fn Purse.pay_postage(edit self, letter: Letter) -> Text {
  @charge("Postage", price(letter.typed) + answer_price * letter.answers)
}

fn Purse.charge(edit self, reason: Str, pence: Int) -> Text {
  @balance -= pence
  @spent += pence
  "{reason}: {pence}p. Purse: {@balance}p."
}

// The price of an address, at a penny for each word that isn't free.
pub fn price(typed: Str) -> Int {
  address.split_words(typed).count(word => {
    not vocabulary.is_article(word) and word is not "'s" | "," | "(" | ")"
  })
}

pub fn rating(spent: Int) -> Str {
  if spent <= 28 { "Postmaster" } else if spent <= 45 { "Sorter" } else { "Valued Customer" }
}
