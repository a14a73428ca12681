// The game's state, and its response to each line that the player types.
import random
import ./address
import ./book { Book, Entry }
import ./command { Command }
import ./description
import ./directions { picks_out }
import ./parcels { Parcel, Parcels, Item }
import ./hard/own_words
import ./hard/purse { Purse, price }
import ./hard/rules { Rules }
import ./help
import ./night
import ./post { Delivery, Letter, Round }
import ./postman
import ./reply { Reply, compose }
import ./street { Person, Street }
import ./view
import ./vocabulary

part game/posting, game/overnight, game/specs, hard/specs

pub type Game {
  rng: random.Rng,
  round: Round,
  parcels: Parcels,
  rules: Rules,
  past: List<Street> = [],  // The street on each earlier day, from day 1.
  book: Book = Book(),
}

pub fn Game.new(seed: u32, is_hard: Bool = false) -> Game {
  claim (result.rules is :hard(_)) == is_hard and result.keeps_to_own_words()
  claim if result.rules is :hard(purse) {
    purse.balance == 6 and purse.spent == 0 and purse.advised.is_empty()
  }

  var rng = random.new(seed)
  first_day = street.generate(edit rng)
  Game.on(first_day, rng, is_hard)
}

fn Game.on(take first_day: Street, take rng: random.Rng, is_hard: Bool = false) -> Game {
  parcels = Parcels(edit rng)
  Game { rng, round: Round(first_day), parcels, rules: Rules(is_hard) }
}

fn Game.day(self) -> Int { @past.size + 1 }

// Returns the lines to print.
pub fn Game.respond(edit self, request: Command) -> List<Text> {
  // Until the player sleeps, the street stands still, and no delivery is taken back.
  claim if request is not :sleep {
    @round.today == old @round.today
      and @past == old @past
      and @parcels == old @parcels
      and adds_one_at_most(old @round.deliveries, @round.deliveries)
  }

  // If a line gets a letter delivered, that letter has the line's message. An answer has none, so
  // the letter has the message and the parcel that it had when he asked.
  claim if @round.deliveries.size > old @round.deliveries.size {
    @round.deliveries.last() is some(added)
      and (request.message().is_empty() or added.letter.message == request.message())
      and if request is :other(_, _) | :advice(_, _, _) and (old @round.query) is some(open) {
        added.letter.message == open.letter.message and added.letter.item == open.letter.item
      }
  }

  // A new day starts with no letters, and yesterday's street is kept as it was.
  claim if request is :sleep {
    @round.deliveries.is_empty()
      and @round.query is none
      and @past == old @past + [old @round.today]
      and @round.today.people == old @round.today.people
  }

  // Overnight, a parcel goes home if it was delivered to its owner. The player still holds any
  // other, and none that's home is ever lent again.
  claim if request is :sleep { are_settled(old @parcels, old @round.deliveries, @parcels) }

  // A parcel's `typed` is the address on the line that sent it, and `answers` counts those since.
  claim every letter: Letter {
    if letter.item is not none and @has_taken(letter) and not (old self).has_taken(letter) {
      if request is :send(_, typed, _) {
        letter.typed == typed and letter.answers == 0
      } else {
        (old @round.query) is some(open)
          and letter.item == open.letter.item
          and letter.typed == open.letter.typed
          and letter.answers == open.letter.answers + 1
      }
    }
  }

  // Of all that the replies and the nights depend on, the day changes only its deliveries.
  claim if request is not :sleep { identical(@rng, old @rng) and identical(@book, old @book) }

  // The hard game's rules, which hard/specs.stet spells out. A new game keeps to the player's own
  // words, so that holds after any number of lines.
  claim (@rules is :hard(_)) == (old @rules is :hard(_))
  claim if (old self).keeps_to_own_words() { @keeps_to_own_words() }
  claim @has_kept_accounts(old self, request, result)
  claim @has_noted_advice(old self, request)
  claim every parcel in old @parcels.held {
    if request is :send(name, typed, _)
        and name == parcel.item.name
        and (old self).is_sure_to_reach(parcel, typed) {
      @has_sent_home(parcel)
    }
  }

  delivered_before = @round.deliveries.size
  var lines: List<Text> = match request {
    :nothing => []
    :write(typed, message) => @write(typed, message)
    :reply(name, message) => @reply_to(name, message)
    :send(item, typed, message) => @send(item, typed, message)
    :advice(item, _, _) if @rules.has_advice() => @advise(item)
    :parcels => @list_parcels()
    :book => @book.lines()
    :look => @look(@day())
    :look_yesterday => @look(@day() - 1)
    :look_back(some(day)) => @look(day)
    :look_back(none) => @no_such_day()
    :sleep => @sleep()
    :help => [help.commands] + @rules.help()
    :words => [help.words]
    :quit => postman.says("Leaving? I'll forward your post, if you can say what you're near.")
    :dont_know | :never_mind if @round.query is none => postman.says("I didn't ask you anything.")
    :dont_know => {
      @round.skip_question()
      @ask("No matter.")
    }
    :never_mind => {
      @round.withdraw()
      postman.says("Here's your envelope back.")
    }
    :other(words, message) | :advice(_, words, message) => @answer_or_write(words, message)
  }

  // So far, only a night or advice has touched the purse, and neither delivers a letter.
  prove if @round.deliveries.size > delivered_before or request is not :sleep | :advice(_, _, _) {
    identical(@rules, old @rules)
  }

  // Postage is due on delivery, whether the line was an address or an answer.
  if @round.deliveries.get(delivered_before) is some(added) {
    lines += @rules.charge_postage(added.letter)
  }

  lines
}

fn Game.advise(edit self, item_name: Str) -> List<Text> {
  proved require @rules.has_advice()

  // Advice changes nothing but the purse, so an open question stays open.
  claim identical(self, Game { ..old self, rules: @rules })
  claim if (old @rules) is :hard(was) {
    @rules is :hard(now) and (identical(now, was) or has_paid_for_advice(was, now, result))
  }

  parcel = @parcel_in_hand(item_name) catch refusal { return refusal.lines }
  @rules.sell_advice(@round.today, parcel)
}

fn Game.list_parcels(self) -> List<Text> {
  [@rules.with_balance(@parcels.tally())] + @parcels.lines()
}

fn Game.look(self, day: Int) -> List<Text> {
  if not 1 <= day <= @day() { return @no_such_day() }
  if day == @day() {
    return ["The street today, day {day}:", ""] + view.draw(@round.today, @book.people())
  }

  ["The street as it was on day {day}:", ""] + view.draw(@past[day - 1], @book.people())
}

fn Game.no_such_day(self) -> List<Text> {
  ["You can look back at any day since day 1, as in 'look 1'. Today is day {@day()}."]
}
