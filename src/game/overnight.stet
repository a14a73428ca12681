// What happens while the player sleeps: the replies, the night's change and the morning's post.
part of game

fn Game.sleep(edit self) -> List<Text> {
  // The replies are written once, to the day's letters, and before the street changes.
  claim Game.collect_replies.calls.size == 1
  claim before Game.collect_replies(game) { game.round == old @round and game.past == old @past }

  var lines = List<Text>()
  if @round.query is not none { lines += postman.says("No answer? Then it can't go.") + [""] }

  were_done = @parcels.are_done()
  replies = @collect_replies()
  yesterday = @round.today
  change = night.choose(yesterday, edit @rng, next => @book.is_misled_by(yesterday, next))
  @past.push(yesterday)
  @round = Round(change.applied_to(yesterday))
  @rules.start_day()

  lines += ["=== Day {@day()} ===", ""]
  for reply in replies { lines += reply.lines() + [""] }
  lines += postman.says("News from last night. {change.news(yesterday, edit @rng)}")
  if not @parcels.held.is_empty() { lines += [""] + @list_parcels() }
  if @parcels.are_done() and not were_done { lines += [""] + @ending() }
  lines
}

// Everyone who got a letter today writes one reply, before the street changes.
fn Game.collect_replies(edit self) -> List<Reply> {
  claim every person: Person {
    result.count(reply => reply.writer == person)
      == if @round.deliveries.any(delivery => delivery.recipient == person) { 1 } else { 0 }
  }

  claim every reply in result {
    reply.day == @past.size + 1 and picks_out(@round.today, reply.signature, reply.writer)
  }

  claim every reply in result { sticks_to_signature(reply, old @book, @round.today) }

  // Each reply goes in the book, and the entries of those who didn't write stay as they were.
  claim every reply in result { is_recorded(reply, @book) }
  claim every person: Person {
    if not result.any(reply => reply.writer == person) {
      @book.entry_for(person) == (old @book).entry_for(person)
    }
  }

  claim @round == old @round and @past == old @past
  claim are_settled(old @parcels, @round.deliveries, @parcels)

  var replies = List<Reply>()
  bundles = @round.deliveries.group_by(delivery => delivery.recipient)
  for writer, deliveries in bundles {
    invariant every person: Person {
      replies.count(reply => reply.writer == person)
        == if bundles.has(person) and not _rest.has(person) { 1 } else { 0 }
    }

    invariant every item: Item {
      every owner: Person {
        if (old @parcels).holds_for(item, owner) {
          if replies.any(reply => reply.writer == owner) and any each in @round.deliveries {
            each.recipient == owner and each.letter.item == item
          } {
            @parcels.returned.has(item)
          } else {
            @parcels.holds_for(item, owner)
          }
        }
      }
    }

    invariant every person: Person {
      if _rest.has(person) or not bundles.has(person) {
        @book.entry_for(person) == (old @book).entry_for(person)
      }
    }

    invariant every reply in replies { sticks_to_signature(reply, old @book, @round.today) }

    letters = deliveries.map(delivery => delivery.letter)
    reply = compose(
      @round.today,
      @day(),
      writer,
      letters,
      @book.people(),
      edit @parcels,
      edit @rng,
      @book.signature_of(writer),
    )
    signed = address.read(reply.signature) catch _ { panic("a signature can always be read") }
    for letter in letters { @book.remember(letter.address, writer) }
    @book.record(Entry { person: writer, day: @day(), signed, used: letters[0].address })
    replies.push(reply)
  }

  replies
}

fn Game.ending(self) -> List<Text> {
  wrong_doors = @parcels.wrong_doors.with_noun("wrong door", "wrong doors")
  met = "{@book.people().size} of your {@round.today.people.size} neighbors"
  postman.says(postman.congratulations)
    + [""]
    + view.wrap(
      "You've sent every parcel home, in {@past.size} days and with {wrong_doors}, and you know {met}. Stay and write for as long as you like."
    )
    + @rules.verdict()
}
