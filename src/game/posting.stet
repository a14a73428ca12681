// A letter's way from the player's line to the postman's hands, and through his questions.
part of game

fn Game.write(edit self, directions: Str, message: Str, parcel: Item? = none) -> List<Text> {
  claim adds_one_at_most(old @round.deliveries, @round.deliveries)
  claim every letter: Letter {
    if @has_taken(letter) and not (old self).has_taken(letter) {
      letter.parcel == parcel and letter.typed == directions and letter.answers == 0
    }
  }

  claim if @round.deliveries.size > old @round.deliveries.size {
    @round.deliveries.last() is some(added) and added.letter.message == message
  }

  claim @has_billed_postage(old self, result)
  claim if (old self).keeps_to_own_words() { @keeps_to_own_words() }
  claim every errand in old @chores.held {
    if parcel == errand.item and (old self).is_sure_to_reach(errand, directions) {
      @has_sent_home(errand)
    }
  }

  @round.withdraw()
  envelope = address.read(directions) catch problem {
    return postman.says(postman.complaint(problem))
  }

  if @is_hard and parcel is some(item) and @objection(item, directions) is some(speech) {
    return postman.says(speech)
  }

  // He reads the address just as `picks_out` does.
  prove every person: Person {
    if picks_out(@round.today, directions, person) {
      description.residents(@round.today, envelope.description) == [person]
    }
  }

  used_to_reach = @book.last_reached(envelope)
  @hand_over(Letter { address: envelope, message, parcel, used_to_reach, typed: directions })
}

// The name only finds the address in the book. The letter goes to whoever fits that today.
fn Game.reply_to(edit self, name: Str, message: Str) -> List<Text> {
  @round.withdraw()
  entry = @book.find(name) else return ["Reply to whom? Give a name from your 'book'."]
  view.wrap("You copy out the address from day {entry.day}: [{entry.signed.text}].")
    + @hand_over(Letter { address: entry.signed, message, used_to_reach: entry.person })
}

fn Game.send(edit self, item_name: Str, directions: Str, message: Str) -> List<Text> {
  // With a penny in the purse, or advice on this parcel, an address like those that he advises goes
  // straight to the owner.
  claim every errand in old @chores.held {
    if errand.item.name == item_name
        and (every delivery in old @round.deliveries { delivery.letter.parcel != errand.item })
        and (old self).is_sure_to_reach(errand, directions) {
      @has_sent_home(errand)
    }
  }

  @round.withdraw()
  item = @parcel_in_hand(item_name) catch refusal { return refusal.lines }
  @write(directions, message, parcel: item)
}

type Refusal { lines: List<Text> }

// Finds a parcel that the player holds, and that hasn't been delivered today.
fn Game.parcel_in_hand(self, item_name: Str) -> Item {
  claim if succeeds {
    every item: Item { (item.name == item_name) == (item == result) }
  }

  claim every errand in @chores.held {
    if errand.item.name == item_name
        and every delivery in @round.deliveries { delivery.letter.parcel != errand.item } {
      succeeds and result == errand.item
    }
  }

  item = Item.all.first_where(each => each.name == item_name and @chores.holds(each))
    else fail Refusal { lines: ["You have no {item_name} to send."] + @parcels() }

  if @round.deliveries.any(delivery => delivery.letter.parcel == item) {
    fail Refusal {
      lines: postman.says("I delivered that today. You'll hear about it in the morning."),
    }
  }

  item
}

// While a question is open, a stray answer mustn't go out as a new letter.
fn Game.answer_or_write(edit self, words: Str, message: Str) -> List<Text> {
  claim adds_one_at_most(old @round.deliveries, @round.deliveries)
  claim if @round.deliveries.size > old @round.deliveries.size {
    @round.deliveries.last() is some(added)
      and (message.is_empty() or added.letter.message == message)
  }

  claim @has_billed_postage(old self, result)

  if @round.query is some(open) {
    if not message.is_empty() {
      return @ask(
        "One letter at a time. An answer has no message, and a new letter needs its 'to'."
      )
    }

    amended = open.answered(words)
      else return @ask("That isn't one of the answers. You may also say 'dunno' or 'never mind'.")

    // The answer is part of the address, so the book may know it only now.
    used_to_reach = @book.last_reached(amended.address) else amended.used_to_reach
    return postman.says("Then I'll make it: {amended.address.text}.")
      + @hand_over(Letter { ..amended, used_to_reach })
  }

  if not vocabulary.is_article(words.cut(' ').0) {
    return ["That isn't a command. Try 'to ADDRESS', 'send ITEM to ADDRESS' or 'help'."]
  }

  @write(words, message)
}

fn Game.hand_over(edit self, letter: Letter) -> List<Text> {
  claim adds_one_at_most(old @round.deliveries, @round.deliveries)
  claim if description.residents(@round.today, letter.address.description) is [recipient] {
    @round.deliveries.last() == Delivery { letter, recipient }
  }

  claim every other: Letter {
    if @has_taken(other) and not (old self).has_taken(other) { other == letter }
  }

  claim if @round.deliveries.size > old @round.deliveries.size {
    @round.deliveries.last() is some(added) and added.letter == letter
  }

  claim @has_billed_postage(old self, result)
  claim if (old self).keeps_to_own_words()
      and (not @is_hard or (old self).is_in_own_words(letter)) {
    @keeps_to_own_words()
  }

  match @round.post(letter) {
    :delivered(_) => {
      receipt = postman.says(postman.receipt(@round.deliveries.size - 1))
      if not @is_hard or letter.parcel is none { return receipt }
      receipt + [@charge("Postage", purse.postage(letter))]
    }
    :nobody_fits => postman.says(postman.nobody_fits(@round.today, letter.address))
    :several_fit => @ask("Hm.")
  }
}

fn Game.ask(self, preamble: Str) -> List<Text> {
  open =
    @round.query else return postman.says("I've nothing else to ask. Here's your envelope back.")
  count = description.residents(@round.today, open.letter.address.description).size
  postman.says("{preamble} I count {count} people who fit. {open.questions[0].text()}")
}
