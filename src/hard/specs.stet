// The terms in which the game claims the hard game's rules. They're written apart from the code in
// this folder, with their own figures, so that one slip can't change both.
part of game

spec fn Game.is_in_own_words(self, letter: Letter) -> Bool {
  every parcel in @parcels.held {
    if letter.item == parcel.item { own_words.is_allowed(letter.typed, parcel.tag) }
  }
}

// No parcel that he has delivered today, or is asking about, was typed with a forbidden word.
spec fn Game.keeps_to_own_words(self) -> Bool {
  if @rules is :hard(_) {
    (every delivery in @round.deliveries { @is_in_own_words(delivery.letter) })
      and if @round.query is some(open) { @is_in_own_words(open.letter) }
  }
}

// The parcel is in hand, and the address is like those that he advises: it's allowed, and fits the
// owner alone. There's also a penny in the purse, or else advice on this parcel has been paid for.
spec fn Game.is_sure_to_reach(self, parcel: Parcel, typed: Str) -> Bool {
  @is_in_hand(parcel)
    and picks_out(@round.today, typed, parcel.owner)
    and if @rules is :hard(purse) {
      own_words.is_allowed(typed, parcel.tag)
        and (purse.balance > 0 or purse.advised.has(parcel.item))
    }
}

// The purse gains 6p a night. It pays for each parcel that's delivered, and may pay for advice. It
// loses only what the last line of the response tells of.
spec fn Game.has_kept_accounts(self, before: Game, request: Command, lines: [Text]) -> Bool {
  if before.rules is :hard(was) and @rules is :hard(now) {
    if request is :sleep {
      now.balance == was.balance + 6 and now.spent == was.spent
    } else if @round.deliveries.size > before.round.deliveries.size
        and @round.deliveries.last() is some(added)
        and added.letter.item is not none {
      tells_of("Postage", price(added.letter.typed) + 3 * added.letter.answers, was, now, lines)
    } else {
      (now.balance == was.balance and now.spent == was.spent)
        or (request is :advice(_, _, _) and has_paid_for_advice(was, now, lines))
    }
  }
}

// He never takes the last penny.
spec fn has_paid_for_advice(was: Purse, now: Purse, lines: [Text]) -> Bool {
  tells_of("Advice", 5, was, now, lines) and now.balance > 0
}

spec fn tells_of(reason: Str, pence: Int, was: Purse, now: Purse, lines: [Text]) -> Bool {
  now.balance == was.balance - pence
    and now.spent == was.spent + pence
    and lines.last() == "{reason}: {pence}p. Purse: {now.balance}p."
}

// A parcel counts as advised from when advice on it is paid for until the player sleeps.
spec fn Game.has_noted_advice(self, before: Game, request: Command) -> Bool {
  if before.rules is :hard(was) and @rules is :hard(now) {
    every item: Item {
      now.advised.has(item) == match request {
        :sleep => false
        :advice(name, _, _) if name == item.name and now.spent != was.spent => true
        else => was.advised.has(item)
      }
    }
  }
}
