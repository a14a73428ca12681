// The terms that the game's claims use. None of this is built into the program.
part of game

spec fn adds_one_at_most(before: [Delivery], after: [Delivery]) -> Bool {
  after == before or (after.last() is some(added) and after == before + [added])
}

spec fn Game.has_taken(self, letter: Letter) -> Bool {
  (@round.query is some(open) and open.letter == letter)
    or any delivery in @round.deliveries { delivery.letter == letter }
}

// A parcel is held until the morning, but leaves the player's hands once it's delivered.
spec fn Game.is_in_hand(self, parcel: Parcel) -> Bool {
  every delivery in @round.deliveries { delivery.letter.item != parcel.item }
}

spec fn Game.has_sent_home(self, parcel: Parcel) -> Bool {
  @round.deliveries.last() is some(added)
    and added.letter.item == parcel.item
    and added.recipient == parcel.owner
}

spec fn are_settled(before: Parcels, deliveries: [Delivery], after: Parcels) -> Bool {
  (every item in before.returned { after.returned.has(item) }) and every item: Item {
    every owner: Person {
      if before.holds_for(item, owner) {
        if any each in deliveries { each.recipient == owner and each.letter.item == item } {
          after.returned.has(item)
        } else {
          after.holds_for(item, owner)
        }
      }
    }
  }
}

// A signature in the book is used again if it still picks out its writer.
spec fn sticks_to_signature(reply: Reply, book: Book, today: Street) -> Bool {
  if book.entry_for(reply.writer) is some(last)
      and picks_out(today, last.signed.text, reply.writer) {
    reply.signature == last.signed.text
  }
}

// The book has this reply's day, and its signature as the postman reads it.
spec fn is_recorded(reply: Reply, book: Book) -> Bool {
  signed = address.read(reply.signature) catch _ { return false }
  book.entry_for(reply.writer) is some(entry)
    and entry.person == reply.writer
    and entry.day == reply.day
    and entry.signed == signed
}
