// The hard game's money, in pence.
import ../address
import ../post { Letter }
import ../vocabulary

pub const daily_allowance = 6
pub const answer_price = 3
pub const advice_price = 5

// The price of an address, at a penny for each word that isn't free.
pub fn price(typed: Str) -> Int {
  address.split_words(typed).count(word => {
    not vocabulary.is_article(word) and word is not "'s" | "," | "(" | ")"
  })
}

pub fn postage(parcel: Letter) -> Int { price(parcel.typed) + answer_price * parcel.answers }

pub fn rating(spent: Int) -> Str {
  if spent <= 28 { "Postmaster" } else if spent <= 45 { "Sorter" } else { "Valued Customer" }
}
