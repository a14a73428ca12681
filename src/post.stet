// One day's deliveries. This is the only module that can deliver a letter.
import ./address { Address }
import ./description
import ./street { Person, Street }

pub data Letter { address: Address, message: Text = "" }
pub data Delivery { letter: Letter, recipient: Person }

pub type Round { pub readonly today: Street, pub readonly deliveries: List<Delivery> }
  // Each letter went to the only resident whom its address fits today.
  claim every delivery in @deliveries {
    description.residents(@today, delivery.letter.address.description) == [delivery.recipient]
  }

pub type Outcome = delivered(Person) | nobody_fits | several_fit

pub fn Round.new(take today: Street) -> Round {
  claim result.today == old today and result.deliveries.is_empty()

  Round { today, deliveries: [] }
}

pub fn Round.post(edit self, letter: Letter) -> Outcome {
  spec fitting = description.residents(old @today, letter.address.description)
  claim @today == old @today
  claim match result {
    :delivered(recipient) =>
      fitting == [recipient] and @deliveries == old @deliveries + [Delivery { letter, recipient }]
    :nobody_fits => fitting.size == 0 and @deliveries == old @deliveries
    :several_fit => fitting.size > 1 and @deliveries == old @deliveries
  }

  match description.residents(@today, letter.address.description) {
    [] => :nobody_fits
    [recipient] => {
      @deliveries.push(Delivery { letter, recipient })
      :delivered(recipient)
    }
    else => :several_fit
  }
}
