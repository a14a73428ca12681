test "each way to post a letter" {
  start = each("To", "write", "write to", "send to", "send letter to", "send a letter to")
  expect parse("{start} the widow") == :write("the widow", "")
  expect parse("{start} the widow: Tea?") == :write("the widow", "Tea?")
}

test "each way to send a parcel" {
  start = each("send", "send the")
  expect parse("{start} hat to the widow") == :send("hat", "the widow", "")
  expect parse("{start} hat to the widow: Yours?") == :send("hat", "the widow", "Yours?")
}

test "each way to reply" {
  expect parse("{each("reply", "reply to")} Ida Crake: Tea?") == :reply("ida crake", "Tea?")
}

test "'the' makes no difference to what's sent" (rest: Text) {
  for thing in ["letter", "hat", "llama"] {
    expect parse("send the {thing} to {rest}") == parse("send {thing} to {rest}")
  }
}

test "a message is all that follows the first colon" {
  expect parse("to the widow: Hello: it's me") == :write("the widow", "Hello: it's me")
}

test "square brackets and control characters aren't kept" {
  expect parse("to [the widow]") == :write("the widow", "")
  expect parse("to the widow: \u{1b}[2J") == :write("the widow", "\u{fffd}2J")
}

test "advice keeps its words, for the ordinary game" {
  expect parse("advice hat") == :advice("hat", "advice hat", "")
  expect parse("Advice the hat.") == :advice("hat", "advice the hat", "")
}

test "a hyphen is a minus sign only at the start of a number" {
  expect parse(each("look -1", "look--1", "look.-1")) == :look_back(-1)
  expect parse(each("look day-1", "look - 1", "look 1-", "look -.1")) == :look_back(1)
  expect parse("look -yesterday") == :look_yesterday
  expect parse("send -1 to the widow") == :send("1", "the widow", "")
}

const pieces: List<Text> = ["sleep", "Day", "1", "-", " ", "'s", ",", ".", "é"]

test "a command has the words that an envelope would" (jumble: List<u8>) {
  line = jumble.map(n => pieces[Int(n) % pieces.size]).join("")
  spaced = address.space_out(line)
  expect split(spaced).map(word => "{word.text}") == address.split_words(line)
}

test "other lines" {
  expect parse(" \t") == :nothing
  expect parse(" LOOK ") == :look
  expect parse("dance wildly") == :other("dance wildly", "")
  expect parse("I don't know.") == :dont_know
}
