// What a line from the player asks for.
import printf
import ./address

pub type Command =
  | nothing
  | write(typed: Text, message: Text)
  | reply(name: Text, message: Text)
  | send(item: Text, typed: Text, message: Text)
  | advice(item: Text, message: Text)  // The ordinary game takes it as any other line.
  | parcels
  | book
  | look
  | look_back(day: Text)
  | sleep
  | help
  | words
  | quit
  | dont_know
  | never_mind
  | other(words: Text, message: Text)  // It may be an answer, or an address with no "to".

// What was typed after the colon, for the recipient to read.
pub spec fn Command.message(self) -> Str {
  match self {
    :write(_, message) | :reply(_, message) | :send(_, _, message) | :other(_, message) => message
    :advice(_, message) => message
    else => ""
  }
}

// The line may be printed back, where square brackets are kept for the villagers' descriptions.
fn printable(line: Str) -> Text {
  printf.replace_control_chars(line.replace("\t", " ")).replace("[", "").replace("]", "")
}

pub fn parse(line: Str) -> Command {
  // A night can't be undone, so only the word that `help` gives for it brings one.
  claim (result is :sleep) == (address.split_words(printable(line).cut(':').0) == ["sleep"])

  safe = printable(line)
  (before_colon, after_colon) = safe.cut(':')
  message = (after_colon else "").trim()
  words = address.split_words(before_colon)
  match words.map(word => word[..]) {
    [] if message.is_empty() => :nothing
    ["look" | "map" | "l"] => :look
    ["look" | "map" | "l", day] | ["look", "day", day] => :look_back(with_sign(day, before_colon))
    ["sleep"] => :sleep
    ["help"] => :help
    ["words"] => :words
    ["quit" | "exit"] => :quit
    ["book"] => :book
    ["parcels" | "i"] => :parcels
    ["send", "to", ..] => :write(words[2..].join(" "), message)
    ["send", "letter", "to", ..] => :write(words[3..].join(" "), message)
    ["send", "a" | "the", "letter", "to", ..] => :write(words[4..].join(" "), message)
    ["send", "the", item, "to", ..] => :send(item, words[4..].join(" "), message)
    ["send", item, "to", ..] => :send(item, words[3..].join(" "), message)
    ["advice", item] | ["advice", "the", item] => :advice(item, message)
    ["reply", "to", ..] => :reply(words[2..].join(" "), message)
    ["reply", ..] => :reply(words[1..].join(" "), message)
    ["write", "to", ..] => :write(words[2..].join(" "), message)
    ["to" | "write", ..] => :write(words[1..].join(" "), message)
    ["dunno"] | ["don't" | "dont", "know"] | ["i", "don't" | "dont", "know"] => :dont_know
    ["never", "mind"] | ["nevermind" | "cancel" | "neither"] => :never_mind
    else => :other(words.join(" "), message)
  }
}

// Splitting a line into words drops its hyphens, so this puts back a number's minus sign. A hyphen
// that joins the number to a word, as in "day-1", isn't one.
fn with_sign(word: Str, typed: Str) -> Text {
  if word.to_int() is none { return word }
  lead = typed.cut_text(word).0.strip_suffix("-") else return word
  if lead.bytes.last() is some(byte) and byte.is_letter() { word } else { "-{word}" }
}
