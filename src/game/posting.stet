// A letter's way from the player's line to the postman's hands, and through his questions.
part of game

// Why nothing was handed over, as the lines to print.
type Refusal { lines: List<Text> }

fn Game.write(edit self, typed: Str, message: Str) -> List<Text> {
  claim adds_one_at_most(old @round.deliveries, @round.deliveries)
  claim every letter: Letter {
    if @has_taken(letter) and not (old self).has_taken(letter) {
      letter.item is none and letter.typed == typed and letter.answers == 0
    }
  }

  claim if @round.deliveries.size > old @round.deliveries.size {
    @round.deliveries.last() is some(added) and added.letter.message == message
  }

  @round.withdraw()
  letter = @letter_to(typed, message) catch refusal { return refusal.lines }
  @hand_over(letter)
}

// The name only finds the address in the book. The letter goes to whoever fits that today.
fn Game.reply_to(edit self, name: Str, message: Str) -> List<Text> {
  @round.withdraw()
  entry = @book.find(name) else return ["Reply to whom? Give a name from your 'book'."]
  view.wrap("You copy out the address from day {entry.day}: [{entry.signed.text}].")
    + @hand_over(Letter { address: entry.signed, message, used_to_reach: entry.person })
}

fn Game.send(edit self, item_name: Str, typed: Str, message: Str) -> List<Text> {
  claim adds_one_at_most(old @round.deliveries, @round.deliveries)
  claim every letter: Letter {
    if @has_taken(letter) and not (old self).has_taken(letter) {
      letter.item is some(item)
        and item.name == item_name
        and letter.typed == typed
        and letter.answers == 0
    }
  }

  claim if @round.deliveries.size > old @round.deliveries.size {
    @round.deliveries.last() is some(added) and added.letter.message == message
  }

  claim if (old self).keeps_to_own_words() { @keeps_to_own_words() }
  claim every parcel in old @parcels.held {
    if parcel.item.name == item_name and (old self).is_sure_to_reach(parcel, typed) {
      @has_sent_home(parcel)
    }
  }

  @round.withdraw()
  parcel = @parcel_in_hand(item_name) catch refusal { return refusal.lines }
  letter = @letter_to(typed, message, parcel.item) catch refusal { return refusal.lines }
  if @rules.objection(parcel, typed) is some(speech) { return postman.says(speech) }
  @hand_over(letter)
}

// Finds a parcel that the player holds, and that hasn't been delivered today.
fn Game.parcel_in_hand(self, item_name: Str) -> Parcel {
  claim if succeeds {
    @parcels.held.has(result)
      and (every item: Item { (item.name == item_name) == (item == result.item) })
      and every parcel in @parcels.held {
        if parcel.item == result.item { parcel == result }
      }
  }

  claim every parcel in @parcels.held {
    if parcel.item.name == item_name and @is_in_hand(parcel) { succeeds and result == parcel }
  }

  item = Item.all.first_where(each => each.name == item_name and @parcels.holds(each))
    else fail Refusal { lines: ["You have no {item_name} to send."] + @list_parcels() }

  if @round.deliveries.any(delivery => delivery.letter.item == item) {
    fail Refusal {
      lines: postman.says("I delivered that today. You'll hear about it in the morning."),
    }
  }

  @parcels.containing(item)
}

// Makes up a letter, if he can read its address.
fn Game.letter_to(self, typed: Str, message: Str, item: Item? = none) -> Letter {
  claim if succeeds {
    result.typed == typed
      and result.message == message
      and result.item == item
      and result.answers == 0
  }

  // He reads the address just as `picks_out` does.
  claim every person: Person {
    if picks_out(@round.today, typed, person) {
      succeeds and description.residents(@round.today, result.address.description) == [person]
    }
  }

  envelope = address.read(typed) catch problem {
    fail Refusal { lines: postman.says(postman.complaint(problem)) }
  }

  used_to_reach = @book.last_reached(envelope)
  Letter { address: envelope, message, item, used_to_reach, typed }
}

// While a question is open, a stray answer mustn't go out as a new letter.
fn Game.answer_or_write(edit self, words: Str, message: Str) -> List<Text> {
  claim adds_one_at_most(old @round.deliveries, @round.deliveries)
  claim if @round.deliveries.size > old @round.deliveries.size {
    @round.deliveries.last() is some(added)
      and (message.is_empty() or added.letter.message == message)
  }

  if @round.query is some(open) {
    if not message.is_empty() {
      return @ask(
        "One letter at a time. An answer has no message, and a new letter needs its 'to'."
      )
    }

    amended = open.answered(words)
      else return @ask("That isn't one of the answers. You may also say 'dunno' or 'never mind'.")

    // The answer is part of the address, so the book may know it only now.
    used_to_reach = @book.last_reached(amended.address) else amended.used_to_reach
    return postman.says("Then I'll make it: {amended.address.text}.")
      + @hand_over(Letter { ..amended, used_to_reach })
  }

  if not vocabulary.is_article(words.cut(' ').0) {
    return ["That isn't a command. Try 'to ADDRESS', 'send ITEM to ADDRESS' or 'help'."]
  }

  @write(words, message)
}

fn Game.hand_over(edit self, letter: Letter) -> List<Text> {
  claim adds_one_at_most(old @round.deliveries, @round.deliveries)
  claim if description.residents(@round.today, letter.address.description) is [recipient] {
    @round.deliveries.last() == Delivery { letter, recipient }
  }

  claim every other: Letter {
    if @has_taken(other) and not (old self).has_taken(other) { other == letter }
  }

  claim if @round.deliveries.size > old @round.deliveries.size {
    @round.deliveries.last() is some(added) and added.letter == letter
  }

  match @round.post(letter) {
    :delivered(_) => postman.says(postman.receipt(@round.deliveries.size - 1))
    :nobody_fits => postman.says(postman.nobody_fits(@round.today, letter.address))
    :several_fit => @ask("Hm.")
  }
}

fn Game.ask(self, preamble: Str) -> List<Text> {
  open =
    @round.query else return postman.says("I've nothing else to ask. Here's your envelope back.")
  count = description.residents(@round.today, open.letter.address.description).size
  postman.says("{preamble} I count {count} people who fit. {open.questions[0].text()}")
}
