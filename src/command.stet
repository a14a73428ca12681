// What a line from the player asks for.
import printf
import ./address

pub type Command =
  | nothing
  | write(typed: Text, message: Text)
  | reply(name: Text, message: Text)
  | send(item: Text, typed: Text, message: Text)
  | advice(item: Text, words: Text, message: Text)  // The ordinary game takes it as `other`.
  | parcels
  | book
  | look
  | look_yesterday
  | look_back(day: Int?)  // It's none if the day isn't a number.
  | sleep
  | help
  | words
  | quit
  | dont_know
  | never_mind
  | other(words: Text, message: Text)  // It may be an answer, or an address with no "to".

// What was typed after the colon, for the recipient to read.
pub spec fn Command.message(self) -> Str {
  match self {
    :write(_, message) | :reply(_, message) | :send(_, _, message) | :other(_, message) => message
    :advice(_, _, message) => message
    else => ""
  }
}

// The line may be printed back, where square brackets are kept for the villagers' descriptions.
fn printable(line: Str) -> Text {
  printf.replace_control_chars(line.replace("\t", " ")).replace("[", "").replace("]", "")
}

data Word { text: Str, has_minus: Bool }

// A hyphen parts two words, as it does on an envelope. But one that follows no word, as in
// "look -1" and unlike "look day-1", is also noted as the minus sign of the word that it touches.
fn split(spaced: Str) -> List<Word> {
  var words = List<Word>()
  for run in spaced.words() {
    var has_minus = false
    for text in run.split('-') {
      if not text.is_empty() { words.push(Word { text, has_minus }) }
      has_minus = text.is_empty()
    }
  }

  words
}

fn Word.to_int(self) -> Int? {
  @text.to_int().map(number => if @has_minus { -number } else { number })
}

pub fn parse(line: Str) -> Command {
  // A night can't be undone, so only the word that `help` gives for it brings one.
  claim (result is :sleep)
    == (split(address.space_out(printable(line).cut(':').0)) is [word] and word.text == "sleep")

  safe = printable(line)
  (before_colon, after_colon) = safe.cut(':')
  message = (after_colon else "").trim()
  spaced = address.space_out(before_colon)
  words = split(spaced)
  texts = words.map(word => word.text)
  match texts {
    [] if message.is_empty() => :nothing
    ["look" | "map" | "l"] => :look
    ["look" | "map" | "l", "yesterday"] | ["look", "day", "yesterday"] => :look_yesterday
    ["look" | "map" | "l", _] => :look_back(words[1].to_int())
    ["look", "day", _] => :look_back(words[2].to_int())
    ["sleep"] => :sleep
    ["help"] => :help
    ["words"] => :words
    ["quit" | "exit"] => :quit
    ["book"] => :book
    ["parcels" | "i"] => :parcels
    ["send", "to", ..] => :write(texts[2..].join(" "), message)
    ["send", "letter", "to", ..] => :write(texts[3..].join(" "), message)
    ["send", "a" | "the", "letter", "to", ..] => :write(texts[4..].join(" "), message)
    ["send", "the", item, "to", ..] => :send(item, texts[4..].join(" "), message)
    ["send", item, "to", ..] => :send(item, texts[3..].join(" "), message)
    ["advice", item] | ["advice", "the", item] => :advice(item, texts.join(" "), message)
    ["reply", "to", ..] => :reply(texts[2..].join(" "), message)
    ["reply", ..] => :reply(texts[1..].join(" "), message)
    ["write", "to", ..] => :write(texts[2..].join(" "), message)
    ["to" | "write", ..] => :write(texts[1..].join(" "), message)
    ["dunno"] | ["don't" | "dont", "know"] | ["i", "don't" | "dont", "know"] => :dont_know
    ["never", "mind"] | ["nevermind" | "cancel" | "neither"] => :never_mind
    else => :other(texts.join(" "), message)
  }
}
