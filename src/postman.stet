// What the postman says.
import ./address { Address, Complaint }
import ./description
import ./street { Street }
import ./view

pub fn says(speech: Str) -> List<Text> { view.wrap("Postman: \"{speech}\"") }

pub fn complaint(problem: Complaint) -> Text {
  match problem {
    :blank => "A blank envelope. Restful, but I can't deliver it."
    :too_long => "I stop reading at {address.max_words} words. It's in the regulations."
    :house_number => "That's a house number, or near enough. We don't hold with them here."
    :personal_name => "I don't do names. Anybody can have a name. What dog are they near?"
    :whose(noun) => "The {noun} of whom? Or of what?"
    :cannot_read(noun) => "That's addressed to a {noun}. In my experience a {noun} can't read."
    :lost_at(word) => "You lost me at '{word}'. Ask for my 'words', if you'd like the list."
    :unfinished(word) => "It stops at '{word}', and so must I. What comes next?"
  }
}

// Names the innermost part of the address that fits nothing.
pub fn nobody_fits(today: Street, envelope: Address) -> Text {
  things = description.things_on(today)
  phrases = envelope.phrases
  at = phrases.find_where(phrase => description.select(things, phrase.description).is_empty())
    else return "Nobody fits all of that at once, not today."

  if at > 0 and phrases[at].text.contains(phrases[at - 1].text) {
    return "Nobody fits. I can find '{phrases[at - 1].text}', but not '{phrases[at].text}'."
  }

  "Nobody fits. I've looked, and I can't find '{phrases[at].text}' today."
}

pub const congratulations = """
  One more thing. Nobody here has anything of anyone else's, for the first time on record. So the
  parish has met, and voted you an address. You are the one over the post office who gives things
  back. I've checked, and exactly one person fits.
  """

const receipts: List<Text> = [
  "Exactly one person fits. Delivered.",
  "One, and only one. Delivered.",
  "Can't be anybody else, not today. Delivered.",
  "A pleasure to read. Delivered.",
  "I've checked it against every dog. Delivered.",
]

pub fn receipt(turn: Size) -> Text { receipts[turn % receipts.size] }
