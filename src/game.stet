// The game's state, and its response to each line that the player types.
import random
import ./address
import ./hard/advice
import ./book { Book, Entry }
import ./command { Command }
import ./description
import ./directions { picks_out }
import ./errands { Errand, Errands, Item }
import ./help
import ./night
import ./hard/own_words
import ./post { Delivery, Letter, Round }
import ./postman
import ./hard/purse
import ./reply { Reply }
import ./street { Person, Street }
import ./view
import ./vocabulary

part game/posting, game/overnight, game/specs

pub type Game {
  rng: random.Rng,
  round: Round,
  chores: Errands,
  is_hard: Bool,
  past: List<Street> = [],  // The street on each earlier day, from day 1.
  book: Book = Book(),
  spent: Int = 0,              // In pence, and only in the hard game.
  advised: Set<Item> = Set(),  // The parcels on which advice has been paid for today.
}

pub fn Game.new(seed: u32, is_hard: Bool = false) -> Game {
  claim result.is_hard == is_hard and result.keeps_to_own_words() and result.balance() == 6
  claim result.advised.is_empty()

  var rng = random.new(seed)
  first_day = street.generate(edit rng)
  Game.on(first_day, rng, is_hard)
}

fn Game.on(take first_day: Street, take rng: random.Rng, is_hard: Bool = false) -> Game {
  chores = Errands(edit rng)
  Game { rng, round: Round(first_day), chores, is_hard }
}

fn Game.day(self) -> Int { @past.size + 1 }

fn Game.balance(self) -> Int { purse.daily_allowance * @day() - @spent }

// Returns the line that tells the player of the charge.
fn Game.charge(edit self, reason: Str, pence: Int) -> Text {
  @spent += pence
  "{reason}: {pence}p. Purse: {@balance()}p."
}

// Returns the lines to print.
pub fn Game.respond(edit self, request: Command) -> List<Text> {
  // Until the player sleeps, the street stands still, and no delivery is taken back.
  claim if request is not :sleep {
    @round.today == old @round.today
      and @past == old @past
      and @chores == old @chores
      and adds_one_at_most(old @round.deliveries, @round.deliveries)
  }

  // If a line gets a letter delivered, that letter has the line's message. An answer has none, so
  // the letter has the message and the parcel that it had when he asked.
  claim if @round.deliveries.size > old @round.deliveries.size {
    @round.deliveries.last() is some(added)
      and (request.message().is_empty() or added.letter.message == request.message())
      and if request is :other(_, _) | :advice(_, _) and (old @round.query) is some(open) {
        added.letter.message == open.letter.message and added.letter.parcel == open.letter.parcel
      }
  }

  // A new day starts with no letters, and yesterday's street is kept as it was.
  claim if request is :sleep {
    @round.deliveries.is_empty()
      and @round.query is none
      and @past == old @past + [old @round.today]
      and @round.today.people == old @round.today.people
  }

  // Overnight, a parcel goes home if it was delivered to its owner. The player still holds any
  // other, and none that's home is ever lent again.
  claim if request is :sleep { are_settled(old @chores, old @round.deliveries, @chores) }

  // It holds of a new game, and so after any number of lines.
  claim @is_hard == old @is_hard and if (old self).keeps_to_own_words() { @keeps_to_own_words() }

  // A parcel's `typed` is the address on the line that sent it, and `answers` counts those since.
  claim every letter: Letter {
    if letter.parcel is not none and @has_taken(letter) and not (old self).has_taken(letter) {
      if request is :send(_, directions, _) {
        letter.typed == directions and letter.answers == 0
      } else {
        (old @round.query) is some(open)
          and letter.parcel == open.letter.parcel
          and letter.typed == open.letter.typed
          and letter.answers == open.letter.answers + 1
      }
    }
  }

  // The purse gains 6p a night, and loses only what the last line of the response tells of.
  claim if request is :sleep {
    @balance() == (old self).balance() + 6
  } else {
    @has_billed_postage(old self, result)
      or (@is_hard and request is :advice(_, _) and @tells_of("Advice", 5, old self, result))
  }

  // A parcel counts as advised from when advice on it is paid for until the player sleeps.
  claim every item: Item {
    @advised.has(item) == match request {
      :sleep => false
      :advice(name, _) if @is_hard and name == item.name and @spent != old @spent => true
      else => (old @advised).has(item)
    }
  }

  // For all that time, an address like those that he advises gets it to its owner, whatever is in
  // the purse.
  claim every errand in old @chores.held {
    if request is :send(name, directions, _)
        and name == errand.item.name
        and (old @advised).has(errand.item)
        and (every delivery in old @round.deliveries { delivery.letter.parcel != errand.item })
        and own_words.is_allowed(directions, errand.address)
        and picks_out(old @round.today, directions, errand.owner) {
      @has_sent_home(errand)
    }
  }

  // Of all that the replies and the nights depend on, the day changes only its deliveries.
  claim if request is not :sleep { identical(@rng, old @rng) and identical(@book, old @book) }

  match request {
    :nothing => []
    :write(directions, message) => @write(directions, message)
    :reply(name, message) => @reply_to(name, message)
    :send(item, directions, message) => @send(item, directions, message)
    :advice(item, _) if @is_hard => @advise(item)
    :advice(item, message) => @answer_or_write("advice {item}", message)
    :parcels => @parcels()
    :book => @book.lines()
    :look => @look(@day())
    :look_back("yesterday") => @look(@day() - 1)
    :look_back(word) => if word.to_int() is some(day) { @look(day) } else { @no_such_day() }
    :sleep => @sleep()
    :help if @is_hard => [help.commands, "", help.hard_rules]
    :help => [help.commands, help.about_hard]
    :words => [help.words]
    :quit => postman.says("Leaving? I'll forward your post, if you can say what you're near.")
    :dont_know | :never_mind if @round.query is none => postman.says("I didn't ask you anything.")
    :dont_know => {
      @round.skip_question()
      @ask("No matter.")
    }
    :never_mind => {
      @round.withdraw()
      postman.says("Here's your envelope back.")
    }
    :other(words, message) => @answer_or_write(words, message)
  }
}

fn Game.parcels(self) -> List<Text> {
  if @is_hard { @chores.lines(" Purse: {@balance()}p.") } else { @chores.lines() }
}

fn Game.look(self, day: Int) -> List<Text> {
  if not 1 <= day <= @day() { return @no_such_day() }
  if day == @day() {
    return ["The street today, day {day}:", ""] + view.draw(@round.today, @book.people())
  }

  ["The street as it was on day {day}:", ""] + view.draw(@past[day - 1], @book.people())
}

fn Game.no_such_day(self) -> List<Text> {
  ["You can look back at any day since day 1, as in 'look 1'. Today is day {@day()}."]
}

fn Game.advise(edit self, item_name: Str) -> List<Text> {
  // Advice changes only the purse and which parcels are advised, so an open question stays open.
  claim identical(self, Game { ..old self, spent: @spent, advised: @advised })
  claim every item: Item {
    @advised.has(item)
      == ((old @advised).has(item) or (item.name == item_name and @spent != old @spent))
  }

  // He never takes the last penny.
  claim @spent == old @spent or (@tells_of("Advice", 5, old self, result) and @balance() > 0)

  item = @parcel_in_hand(item_name) catch refusal { return refusal.lines }
  if @balance() <= purse.advice_price {
    return postman.says("Advice is {purse.advice_price}p, and you'd have nothing left for postage.")
  }

  @advised.add(item)
  postman.says("Try [{advice.suggest(@round.today, @chores.errand_for(item))}].")
    + [@charge("Advice", purse.advice_price)]
}

// Why he won't take this parcel in the hard game, though he can read its address.
fn Game.objection(self, item: Item, directions: Str) -> Text? {
  claim every errand in @chores.held {
    if errand.item == item {
      (result is none)
        == ((@balance() > 0 or @advised.has(item))
          and own_words.is_allowed(directions, errand.address))
    }
  }

  if @balance() <= 0 and not @advised.has(item) {
    return "Your purse is empty, and I don't give credit."
  }

  word = try own_words.first_forbidden(directions, @chores.errand_for(item).address)
  "Not '{word}', not on this parcel. Use your own words."
}
