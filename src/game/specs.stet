// The terms that the game's claims use. None of this is built into the program.
part of game

spec fn adds_one_at_most(before: [Delivery], after: [Delivery]) -> Bool {
  after == before or (after.last() is some(added) and after == before + [added])
}

spec fn Game.has_taken(self, letter: Letter) -> Bool {
  (@round.query is some(open) and open.letter == letter)
    or any delivery in @round.deliveries { delivery.letter == letter }
}

spec fn Game.has_sent_home(self, errand: Errand) -> Bool {
  @round.deliveries.last() is some(added)
    and added.letter.parcel == errand.item
    and added.recipient == errand.owner
}

spec fn are_settled(before: Errands, deliveries: [Delivery], after: Errands) -> Bool {
  (every item in before.returned { after.returned.has(item) }) and every item: Item {
    every owner: Person {
      if before.holds_for(item, owner) {
        if any each in deliveries { each.recipient == owner and each.letter.parcel == item } {
          after.returned.has(item)
        } else {
          after.holds_for(item, owner)
        }
      }
    }
  }
}

// A signature in the book is used again if it still picks out its writer.
spec fn sticks_to_signature(answer: Reply, addresses: Book, today: Street) -> Bool {
  if addresses.entry_for(answer.writer) is some(last)
      and picks_out(today, last.signed.text, answer.writer) {
    answer.signature == last.signed.text
  }
}

// The book has this reply's day, and its signature as the postman reads it.
spec fn is_recorded(answer: Reply, addresses: Book) -> Bool {
  signed = address.read(answer.signature) catch _ { return false }
  addresses.entry_for(answer.writer) is some(entry)
    and entry.person == answer.writer
    and entry.day == answer.day
    and entry.signed == signed
}

spec fn Game.is_in_own_words(self, letter: Letter) -> Bool {
  every errand in @chores.held {
    if letter.parcel == errand.item { own_words.is_allowed(letter.typed, errand.address) }
  }
}

// No parcel that he has delivered today, or is asking about, was typed with a forbidden word.
spec fn Game.keeps_to_own_words(self) -> Bool {
  if @is_hard {
    (every delivery in @round.deliveries { @is_in_own_words(delivery.letter) })
      and if @round.query is some(open) { @is_in_own_words(open.letter) }
  }
}

spec fn Game.is_sure_to_reach(self, errand: Errand, directions: Str) -> Bool {
  (@balance() > 0 or @advised.has(errand.item))
    and own_words.is_allowed(directions, errand.address)
    and picks_out(@round.today, directions, errand.owner)
}

spec fn Game.tells_of(self, reason: Str, pence: Int, before: Game, lines: [Text]) -> Bool {
  @balance() == before.balance() - pence
    and lines.last() == "{reason}: {pence}p. Purse: {@balance()}p."
}

// A parcel that has just been delivered in the hard game is paid for, and nothing else is.
spec fn Game.has_billed_postage(self, before: Game, lines: [Text]) -> Bool {
  if @is_hard
      and @round.deliveries.size > before.round.deliveries.size
      and @round.deliveries.last() is some(added)
      and added.letter.parcel is not none {
    @tells_of("Postage", purse.price(added.letter.typed) + 3 * added.letter.answers, before, lines)
  } else {
    @balance() == before.balance()
  }
}
