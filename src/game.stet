// The game's state, and its response to each line that the player types.
import random
import ./address
import ./advice
import ./book { Book, Entry }
import ./command { Command }
import ./description
import ./directions { picks_out }
import ./errands { Errand, Errands, Item }
import ./help
import ./night
import ./own_words
import ./post { Delivery, Letter, Round }
import ./postman
import ./purse
import ./reply { Reply }
import ./street { Person, Street }
import ./view
import ./vocabulary

pub type Game {
  rng: random.Rng,
  round: Round,
  chores: Errands,
  is_hard: Bool,
  past: List<Street> = [],  // The street on each earlier day, from day 1.
  book: Book = Book(),
  spent: Int = 0,              // In pence, and only in the hard game.
  advised: Set<Item> = Set(),  // The parcels on which advice has been paid for today.
}

pub fn Game.new(seed: u32, is_hard: Bool = false) -> Game {
  claim result.is_hard == is_hard and result.keeps_to_own_words() and result.balance() == 6
  claim result.advised.is_empty()

  var rng = random.new(seed)
  first_day = street.generate(edit rng)
  Game.on(first_day, rng, is_hard)
}

fn Game.on(take first_day: Street, take rng: random.Rng, is_hard: Bool = false) -> Game {
  chores = Errands(edit rng)
  Game { rng, round: Round(first_day), chores, is_hard }
}

fn Game.day(self) -> Int { @past.size + 1 }

fn Game.balance(self) -> Int { purse.daily_allowance * @day() - @spent }

// Returns the line that tells the player of the charge.
fn Game.charge(edit self, reason: Str, pence: Int) -> Text {
  @spent += pence
  "{reason}: {pence}p. Purse: {@balance()}p."
}

spec fn are_settled(before: Errands, deliveries: [Delivery], after: Errands) -> Bool {
  (every item in before.returned { after.returned.has(item) }) and every item: Item {
    every owner: Person {
      if before.holds_for(item, owner) {
        if any each in deliveries { each.recipient == owner and each.letter.parcel == item } {
          after.returned.has(item)
        } else {
          after.holds_for(item, owner)
        }
      }
    }
  }
}

spec fn adds_one_at_most(before: [Delivery], after: [Delivery]) -> Bool {
  after == before or (after.last() is some(added) and after == before + [added])
}

spec fn Game.is_in_own_words(self, letter: Letter) -> Bool {
  every errand in @chores.held {
    if letter.parcel == errand.item { own_words.is_allowed(letter.typed, errand.address) }
  }
}

// No parcel that he has delivered today, or is asking about, was typed with a forbidden word.
spec fn Game.keeps_to_own_words(self) -> Bool {
  if @is_hard {
    (every delivery in @round.deliveries { @is_in_own_words(delivery.letter) })
      and if @round.query is some(open) { @is_in_own_words(open.letter) }
  }
}

spec fn Game.has_taken(self, letter: Letter) -> Bool {
  (@round.query is some(open) and open.letter == letter)
    or any delivery in @round.deliveries { delivery.letter == letter }
}

spec fn Game.tells_of(self, reason: Str, pence: Int, before: Game, lines: [Text]) -> Bool {
  @balance() == before.balance() - pence
    and lines.last() == "{reason}: {pence}p. Purse: {@balance()}p."
}

// A parcel that has just been delivered in the hard game is paid for, and nothing else is.
spec fn Game.has_billed_postage(self, before: Game, lines: [Text]) -> Bool {
  if @is_hard
      and @round.deliveries.size > before.round.deliveries.size
      and @round.deliveries.last() is some(added)
      and added.letter.parcel is not none {
    @tells_of("Postage", purse.price(added.letter.typed) + 3 * added.letter.answers, before, lines)
  } else {
    @balance() == before.balance()
  }
}

// Returns the lines to print.
pub fn Game.respond(edit self, request: Command) -> List<Text> {
  // Until the player sleeps, the street stands still, and no delivery is taken back.
  claim if request is not :sleep {
    @round.today == old @round.today
      and @past == old @past
      and @chores == old @chores
      and adds_one_at_most(old @round.deliveries, @round.deliveries)
  }

  // If a line gets a letter delivered, that letter has the line's message. An answer has none, so
  // the letter has the message and the parcel that it had when he asked.
  claim if @round.deliveries.size > old @round.deliveries.size {
    @round.deliveries.last() is some(added)
      and (request.message().is_empty() or added.letter.message == request.message())
      and if request is :other(_, _) | :advice(_, _) and (old @round.query) is some(open) {
        added.letter.message == open.letter.message and added.letter.parcel == open.letter.parcel
      }
  }

  // A new day starts with no letters, and yesterday's street is kept as it was.
  claim if request is :sleep {
    @round.deliveries.is_empty()
      and @round.query is none
      and @past == old @past + [old @round.today]
      and @round.today.people == old @round.today.people
  }

  // Overnight, a parcel goes home if it was delivered to its owner. The player still holds any
  // other, and none that's home is ever lent again.
  claim if request is :sleep { are_settled(old @chores, old @round.deliveries, @chores) }

  // It holds of a new game, and so after any number of lines.
  claim @is_hard == old @is_hard and if (old self).keeps_to_own_words() { @keeps_to_own_words() }

  // A parcel's `typed` is the address on the line that sent it, and `answers` counts those since.
  claim every letter: Letter {
    if letter.parcel is not none and @has_taken(letter) and not (old self).has_taken(letter) {
      if request is :send(_, directions, _) {
        letter.typed == directions and letter.answers == 0
      } else {
        (old @round.query) is some(open)
          and letter.parcel == open.letter.parcel
          and letter.typed == open.letter.typed
          and letter.answers == open.letter.answers + 1
      }
    }
  }

  // The purse gains 6p a night, and loses only what the last line of the response tells of.
  claim if request is :sleep {
    @balance() == (old self).balance() + 6
  } else {
    @has_billed_postage(old self, result)
      or (@is_hard and request is :advice(_, _) and @tells_of("Advice", 5, old self, result))
  }

  // A parcel counts as advised from when advice on it is paid for until the player sleeps.
  claim every item: Item {
    @advised.has(item) == match request {
      :sleep => false
      :advice(name, _) if @is_hard and name == item.name and @spent != old @spent => true
      else => (old @advised).has(item)
    }
  }

  // For all that time, an address like those that he advises gets it to its owner, whatever is in
  // the purse.
  claim every errand in old @chores.held {
    if request is :send(name, directions, _)
        and name == errand.item.name
        and (old @advised).has(errand.item)
        and (every delivery in old @round.deliveries { delivery.letter.parcel != errand.item })
        and own_words.is_allowed(directions, errand.address)
        and picks_out(old @round.today, directions, errand.owner) {
      @has_sent_home(errand)
    }
  }

  // Of all that the replies and the nights depend on, the day changes only its deliveries.
  claim if request is not :sleep { identical(@rng, old @rng) and identical(@book, old @book) }

  match request {
    :nothing => []
    :write(directions, message) => @write(directions, message)
    :reply(name, message) => @reply_to(name, message)
    :send(item, directions, message) => @send(item, directions, message)
    :advice(item, _) if @is_hard => @advise(item)
    :advice(item, message) => @answer_or_write("advice {item}", message)
    :parcels => @parcels()
    :book => @book.lines()
    :look => @look(@day())
    :look_back("yesterday") => @look(@day() - 1)
    :look_back(word) => if word.to_int() is some(day) { @look(day) } else { @no_such_day() }
    :sleep => @sleep()
    :help if @is_hard => [help.commands, "", help.hard_rules]
    :help => [help.commands, help.about_hard]
    :words => [help.words]
    :quit => postman.says("Leaving? I'll forward your post, if you can say what you're near.")
    :dont_know | :never_mind if @round.query is none => postman.says("I didn't ask you anything.")
    :dont_know => {
      @round.skip_question()
      @ask("No matter.")
    }
    :never_mind => {
      @round.withdraw()
      postman.says("Here's your envelope back.")
    }
    :other(words, message) => @answer_or_write(words, message)
  }
}

fn Game.parcels(self) -> List<Text> {
  if @is_hard { @chores.lines(" Purse: {@balance()}p.") } else { @chores.lines() }
}

fn Game.look(self, day: Int) -> List<Text> {
  if not 1 <= day <= @day() { return @no_such_day() }
  if day == @day() {
    return ["The street today, day {day}:", ""] + view.draw(@round.today, @book.people())
  }

  ["The street as it was on day {day}:", ""] + view.draw(@past[day - 1], @book.people())
}

fn Game.no_such_day(self) -> List<Text> {
  ["You can look back at any day since day 1, as in 'look 1'. Today is day {@day()}."]
}

fn Game.sleep(edit self) -> List<Text> {
  // The replies are written once, to the day's letters, and before the street changes.
  claim Game.collect_replies.calls.size == 1
  claim before Game.collect_replies(game) { game.round == old @round and game.past == old @past }

  var lines = List<Text>()
  if @round.query is not none { lines += postman.says("No answer? Then it can't go.") + [""] }

  were_done = @chores.are_done()
  replies = @collect_replies()
  yesterday = @round.today
  change = night.choose(yesterday, edit @rng, next => @book.is_misled_by(yesterday, next))
  @past.push(yesterday)
  @round = Round(change.applied_to(yesterday))
  @advised.clear()

  lines += ["=== Day {@day()} ===", ""]
  for each in replies { lines += each.lines() + [""] }
  lines += postman.says("News from last night. {change.news(yesterday, edit @rng)}")
  if not @chores.held.is_empty() { lines += [""] + @parcels() }
  if @chores.are_done() and not were_done { lines += [""] + @ending() }
  lines
}

fn Game.ending(self) -> List<Text> {
  wrong_doors = @chores.wrong_doors.with_noun("wrong door", "wrong doors")
  met = "{@book.people().size} of your {@round.today.people.size} neighbors"
  ending = postman.says(postman.congratulations)
    + [""]
    + view.wrap(
      "You've sent every parcel home, in {@past.size} days and with {wrong_doors}, and you know {met}. Stay and write for as long as you like."
    )
  if not @is_hard { return ending }
  ending + ["", "You spent {@spent}p. The postman rates you: {purse.rating(@spent)}."]
}

// A signature in the book is used again if it still picks out its writer.
spec fn sticks_to_signature(answer: Reply, addresses: Book, today: Street) -> Bool {
  if addresses.entry_for(answer.writer) is some(last)
      and picks_out(today, last.signed.text, answer.writer) {
    answer.signature == last.signed.text
  }
}

// The book has this reply's day, and its signature as the postman reads it.
spec fn is_recorded(answer: Reply, addresses: Book) -> Bool {
  signed = address.read(answer.signature) catch _ { return false }
  addresses.entry_for(answer.writer) is some(entry)
    and entry.person == answer.writer
    and entry.day == answer.day
    and entry.signed == signed
}

// Everyone who got a letter today writes one reply, before the street changes.
fn Game.collect_replies(edit self) -> List<Reply> {
  claim every person: Person {
    result.count(answer => answer.writer == person)
      == if @round.deliveries.any(delivery => delivery.recipient == person) { 1 } else { 0 }
  }

  claim every answer in result {
    answer.day == @past.size + 1 and picks_out(@round.today, answer.signature, answer.writer)
  }

  claim every answer in result { sticks_to_signature(answer, old @book, @round.today) }

  // Each reply goes in the book, and the entries of those who didn't write stay as they were.
  claim every answer in result { is_recorded(answer, @book) }
  claim every person: Person {
    if not result.any(answer => answer.writer == person) {
      @book.entry_for(person) == (old @book).entry_for(person)
    }
  }

  claim @round == old @round and @past == old @past
  claim are_settled(old @chores, @round.deliveries, @chores)

  var replies = List<Reply>()
  bundles = @round.deliveries.group_by(delivery => delivery.recipient)
  for writer, deliveries in bundles {
    invariant every person: Person {
      replies.count(answer => answer.writer == person)
        == if bundles.has(person) and not _rest.has(person) { 1 } else { 0 }
    }

    invariant every item: Item {
      every owner: Person {
        if (old @chores).holds_for(item, owner) {
          if replies.any(answer => answer.writer == owner) and any each in @round.deliveries {
            each.recipient == owner and each.letter.parcel == item
          } {
            @chores.returned.has(item)
          } else {
            @chores.holds_for(item, owner)
          }
        }
      }
    }

    invariant every person: Person {
      if _rest.has(person) or not bundles.has(person) {
        @book.entry_for(person) == (old @book).entry_for(person)
      }
    }

    invariant every answer in replies { sticks_to_signature(answer, old @book, @round.today) }

    letters = deliveries.map(delivery => delivery.letter)
    answer = reply.compose(
      @round.today,
      @day(),
      writer,
      letters,
      @book.people(),
      edit @chores,
      edit @rng,
      @book.signature_of(writer),
    )
    signed = address.read(answer.signature) catch _ { panic("a signature can always be read") }
    for letter in letters { @book.remember(letter.address, writer) }
    @book.record(Entry { person: writer, day: @day(), signed, used: letters[0].address })
    replies.push(answer)
  }

  replies
}

// While a question is open, a stray answer mustn't go out as a new letter.
fn Game.answer_or_write(edit self, words: Str, message: Str) -> List<Text> {
  claim adds_one_at_most(old @round.deliveries, @round.deliveries)
  claim if @round.deliveries.size > old @round.deliveries.size {
    @round.deliveries.last() is some(added)
      and (message.is_empty() or added.letter.message == message)
  }

  claim @has_billed_postage(old self, result)

  if @round.query is some(open) {
    if not message.is_empty() {
      return @ask(
        "One letter at a time. An answer has no message, and a new letter needs its 'to'."
      )
    }

    amended = open.answered(words)
      else return @ask("That isn't one of the answers. You may also say 'dunno' or 'never mind'.")

    // The answer is part of the address, so the book may know it only now.
    used_to_reach = @book.last_reached(amended.address) else amended.used_to_reach
    return postman.says("Then I'll make it: {amended.address.text}.")
      + @hand_over(Letter { ..amended, used_to_reach })
  }

  if not vocabulary.is_article(words.cut(' ').0) {
    return ["That isn't a command. Try 'to ADDRESS', 'send ITEM to ADDRESS' or 'help'."]
  }

  @write(words, message)
}

fn Game.ask(self, preamble: Str) -> List<Text> {
  open =
    @round.query else return postman.says("I've nothing else to ask. Here's your envelope back.")
  count = description.residents(@round.today, open.letter.address.description).size
  postman.says("{preamble} I count {count} people who fit. {open.questions[0].text()}")
}

spec fn Game.is_sure_to_reach(self, errand: Errand, directions: Str) -> Bool {
  (@balance() > 0 or @advised.has(errand.item))
    and own_words.is_allowed(directions, errand.address)
    and picks_out(@round.today, directions, errand.owner)
}

spec fn Game.has_sent_home(self, errand: Errand) -> Bool {
  @round.deliveries.last() is some(added)
    and added.letter.parcel == errand.item
    and added.recipient == errand.owner
}

fn Game.send(edit self, item_name: Str, directions: Str, message: Str) -> List<Text> {
  // With a penny in the purse, or advice on this parcel, an address like those that he advises goes
  // straight to the owner.
  claim every errand in old @chores.held {
    if errand.item.name == item_name
        and (every delivery in old @round.deliveries { delivery.letter.parcel != errand.item })
        and (old self).is_sure_to_reach(errand, directions) {
      @has_sent_home(errand)
    }
  }

  @round.withdraw()
  item = @parcel_in_hand(item_name) catch refusal { return refusal.lines }
  @write(directions, message, parcel: item)
}

fn Game.advise(edit self, item_name: Str) -> List<Text> {
  // Advice changes only the purse and which parcels are advised, so an open question stays open.
  claim identical(self, Game { ..old self, spent: @spent, advised: @advised })
  claim every item: Item {
    @advised.has(item)
      == ((old @advised).has(item) or (item.name == item_name and @spent != old @spent))
  }

  // He never takes the last penny.
  claim @spent == old @spent or (@tells_of("Advice", 5, old self, result) and @balance() > 0)

  item = @parcel_in_hand(item_name) catch refusal { return refusal.lines }
  if @balance() <= purse.advice_price {
    return postman.says("Advice is {purse.advice_price}p, and you'd have nothing left for postage.")
  }

  @advised.add(item)
  postman.says("Try [{advice.suggest(@round.today, @chores.errand_for(item))}].")
    + [@charge("Advice", purse.advice_price)]
}

type Refusal { lines: List<Text> }

// Finds a parcel that the player holds, and that hasn't been delivered today.
fn Game.parcel_in_hand(self, item_name: Str) -> Item {
  claim if succeeds {
    every item: Item { (item.name == item_name) == (item == result) }
  }

  claim every errand in @chores.held {
    if errand.item.name == item_name
        and every delivery in @round.deliveries { delivery.letter.parcel != errand.item } {
      succeeds and result == errand.item
    }
  }

  item = Item.all.first_where(each => each.name == item_name and @chores.holds(each))
    else fail Refusal { lines: ["You have no {item_name} to send."] + @parcels() }

  if @round.deliveries.any(delivery => delivery.letter.parcel == item) {
    fail Refusal {
      lines: postman.says("I delivered that today. You'll hear about it in the morning."),
    }
  }

  item
}

fn Game.write(edit self, directions: Str, message: Str, parcel: Item? = none) -> List<Text> {
  claim adds_one_at_most(old @round.deliveries, @round.deliveries)
  claim every letter: Letter {
    if @has_taken(letter) and not (old self).has_taken(letter) {
      letter.parcel == parcel and letter.typed == directions and letter.answers == 0
    }
  }

  claim if @round.deliveries.size > old @round.deliveries.size {
    @round.deliveries.last() is some(added) and added.letter.message == message
  }

  claim @has_billed_postage(old self, result)
  claim if (old self).keeps_to_own_words() { @keeps_to_own_words() }
  claim every errand in old @chores.held {
    if parcel == errand.item and (old self).is_sure_to_reach(errand, directions) {
      @has_sent_home(errand)
    }
  }

  @round.withdraw()
  envelope = address.read(directions) catch problem {
    return postman.says(postman.complaint(problem))
  }

  if @is_hard and parcel is some(item) and @objection(item, directions) is some(speech) {
    return postman.says(speech)
  }

  // He reads the address just as `picks_out` does.
  prove every person: Person {
    if picks_out(@round.today, directions, person) {
      description.residents(@round.today, envelope.description) == [person]
    }
  }

  used_to_reach = @book.last_reached(envelope)
  @hand_over(Letter { address: envelope, message, parcel, used_to_reach, typed: directions })
}

// Why he won't take this parcel in the hard game, though he can read its address.
fn Game.objection(self, item: Item, directions: Str) -> Text? {
  claim every errand in @chores.held {
    if errand.item == item {
      (result is none)
        == ((@balance() > 0 or @advised.has(item))
          and own_words.is_allowed(directions, errand.address))
    }
  }

  if @balance() <= 0 and not @advised.has(item) {
    return "Your purse is empty, and I don't give credit."
  }

  word = try own_words.first_forbidden(directions, @chores.errand_for(item).address)
  "Not '{word}', not on this parcel. Use your own words."
}

// The name only finds the address in the book. The letter goes to whoever fits that today.
fn Game.reply_to(edit self, name: Str, message: Str) -> List<Text> {
  @round.withdraw()
  entry = @book.find(name) else return ["Reply to whom? Give a name from your 'book'."]
  view.wrap("You copy out the address from day {entry.day}: [{entry.signed.text}].")
    + @hand_over(Letter { address: entry.signed, message, used_to_reach: entry.person })
}

fn Game.hand_over(edit self, letter: Letter) -> List<Text> {
  claim adds_one_at_most(old @round.deliveries, @round.deliveries)
  claim if description.residents(@round.today, letter.address.description) is [recipient] {
    @round.deliveries.last() == Delivery { letter, recipient }
  }

  claim every other: Letter {
    if @has_taken(other) and not (old self).has_taken(other) { other == letter }
  }

  claim if @round.deliveries.size > old @round.deliveries.size {
    @round.deliveries.last() is some(added) and added.letter == letter
  }

  claim @has_billed_postage(old self, result)
  claim if (old self).keeps_to_own_words()
      and (not @is_hard or (old self).is_in_own_words(letter)) {
    @keeps_to_own_words()
  }

  match @round.post(letter) {
    :delivered(_) => {
      receipt = postman.says(postman.receipt(@round.deliveries.size - 1))
      if not @is_hard or letter.parcel is none { return receipt }
      receipt + [@charge("Postage", purse.postage(letter))]
    }
    :nobody_fits => postman.says(postman.nobody_fits(@round.today, letter.address))
    :several_fit => @ask("Hm.")
  }
}
