// One day's deliveries. This is the only module that can deliver a letter, or query one.
import ./address { Address }
import ./description { residents }
import ./parcels { Item }
import ./question { Question, follows_the_truth, narrows }
import ./street { Person, Street }

pub data Letter {
  address: Address,
  message: Text = "",
  item: Item? = none,             // What's inside, if it's a parcel.
  used_to_reach: Person? = none,  // Whom the player knows this address by. The postman ignores it.
  // The player's words for the address, before the postman wrote any answers on it. They've already
  // been split and put in lower case, and are joined by spaces. A `reply` leaves this empty, since
  // its address is copied from the book.
  typed: Text = "",
  answers: Int = 0,  // How many answers he has written on it.
}

pub data Delivery { letter: Letter, recipient: Person }

// A letter that fits several people. The postman is asking the first of the questions.
pub data Query { letter: Letter, questions: List<Question> }

pub type Round {
  pub readonly today: Street,
  pub readonly deliveries: List<Delivery>,
  pub readonly query: Query?,
}
  // Each letter went to the only resident whom its address fits today.
  claim every delivery in @deliveries {
    residents(@today, delivery.letter.address.description) == [delivery.recipient]
  }
  // While he holds a letter, he has a question that narrows today's candidates.
  claim if @query is some(open) {
    open.questions.size > 0 and every asked in open.questions {
      narrows(@today, residents(@today, open.letter.address.description), asked)
    }
  }
  // A true answer about the recipient never loses the person who's meant, and a false one does.
  claim if @query is some(open) {
    every asked in open.questions {
      follows_the_truth(@today, residents(@today, open.letter.address.description), asked)
    }
  }

pub type Outcome = delivered(Person) | nobody_fits | several_fit

pub fn Round.new(take today: Street) -> Round {
  claim result.today == old today and result.deliveries.is_empty() and result.query is none

  Round { today, deliveries: [], query: none }
}

// This replaces any letter that he was asking about.
pub fn Round.post(edit self, letter: Letter) -> Outcome {
  spec fitting = residents(old @today, letter.address.description)
  claim @today == old @today
  claim match result {
    :delivered(recipient) =>
      fitting == [recipient] and @deliveries == old @deliveries + [Delivery { letter, recipient }]
    :nobody_fits => fitting.size == 0 and @deliveries == old @deliveries
    :several_fit => fitting.size > 1 and @deliveries == old @deliveries
  }

  claim if fitting.size > 1 {
    @query is some(open) and open.letter == letter
  } else {
    @query is none
  }

  @query = none
  match residents(@today, letter.address.description) {
    [] => :nobody_fits
    [recipient] => {
      @deliveries.push(Delivery { letter, recipient })
      :delivered(recipient)
    }
    else => {
      @query = Query { letter, questions: question.questions(@today, letter.address) }
      :several_fit
    }
  }
}

// Goes on to his next question, or gives the letter back if that was the last.
pub fn Round.skip_question(edit self) {
  claim @today == old @today and @deliveries == old @deliveries
  claim if (old @query) is some(open) and open.questions.size > 1 {
    @query is some(next) and next.letter == open.letter and next.questions == open.questions[1..]
  } else {
    @query is none
  }

  open = @query.take() else return
  if open.questions.size > 1 {
    @query = Query { letter: open.letter, questions: copy open.questions[1..] }
  }
}

pub fn Round.withdraw(edit self) {
  claim @today == old @today and @deliveries == old @deliveries and @query is none

  @query = none
}

// Returns the letter with this answer written on it, if it's one of those that he offered.
pub fn Query.answered(self, answer: Str) -> Letter? {
  claim if result is some(amended) {
    any choice in @questions[0].choices {
      amended == Letter { ..@letter, address: choice.address, answers: @letter.answers + 1 }
    }
  }

  choice = try @questions[0].choice_named(answer)
  Letter { ..@letter, address: choice.address, answers: @letter.answers + 1 }
}
