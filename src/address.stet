// Reads what's written on an envelope.
//
//   address = phrase { "," ["and"] { filler } ( links | ["not"] phrase ) }
//   phrase  = "(" phrase ")" | [article] head { "'s" head } links
//   head    = { adjective | rank } ( noun | "one" ) [ "of" phrase ]
//   links   = { ["and"] { filler } ["not"] link [["no"] phrase] | "and" ["no"] phrase }
//   filler  = "who" | "that" | "which" | "is" | "lives" | "living"
//
// A link describes the noun just before it. After "and", it describes the same noun as the last
// link did. After a comma, it describes the recipient. The church and the pond take no links, so
// one that comes straight after either is read as if "and" came first.
//
// "One" stands for "house", "dog" or "person", which `vocabulary.word_meant` tells from the words
// before it. A filler adds nothing to the meaning.
import ./description { Description, Quality, Rank }
import ./vocabulary { Link }

// This also bounds how deep a description can nest.
pub const max_words = 200

// `phrases` are the parts that have to fit something for the whole to fit anyone, innermost first.
pub data Address { text: Text, description: Description, phrases: List<Phrase> = [] }
pub data Phrase { text: Text, description: Description }

pub type Complaint =
  | blank
  | too_long
  | house_number
  | personal_name
  | whose(noun: Text)
  | cannot_read(noun: Text)  // It's addressed to a dog or a landmark.
  | lost_at(word: Text)
  | unfinished(last_word: Text)

pub fn read(text: Str) -> Address {
  words = split_words(text)
  if words.is_empty() { fail Complaint.blank }
  if is_too_long(words) { fail Complaint.too_long }

  var reader = Reader { words }
  description = reader.address()
  Address { text: join_words(reader.words), description, phrases: reader.phrases }
}

// Commas, parentheses and "'s" count as words, and a hyphen parts two.
pub fn split_words(text: Str) -> List<Text> {
  space_out(text).replace("-", " ").words().map(word => "{word}")
}

// Returns the text in lower case, with spaces around the marks that count as words. Hyphens stay.
// Other punctuation is passed over, so that a description can be pasted with its brackets.
pub fn space_out(text: Str) -> Text {
  var spaced = text.lower_ascii().replace("’", "'").replace("'s", " 's")
  for mark in [",", "(", ")"] { spaced = spaced.replace(mark, " {mark} ") }
  for mark in ["[", "]", "\"", "“", "”", ".", "!", "?"] { spaced = spaced.replace(mark, " ") }
  spaced
}

// The "and" that he supplies after the church or the pond counts like one that was typed.
pub fn is_too_long(words: [Text]) -> Bool {
  var size = words.size
  for at in 0..words.size {
    if is_link_after_landmark(words, at) { size += 1 }
  }

  size > max_words
}

// Says whether a link begins at this position, straight after the church or the pond.
fn is_link_after_landmark(words: [Text], at: Size) -> Bool {
  if at == 0 or vocabulary.landmark(words[at - 1]) is none { return false }
  rest = words[at..]
  from = rest.find_where(word => not vocabulary.is_filler(word)) else return false
  begins_with_link(rest[from..])
}

fn begins_with_link(words: [Text]) -> Bool {
  from = if words.first() == "not" { 1 } else { 0 }
  vocabulary.leading_link(words[from..]) is not none
}

fn join_words(words: [Text]) -> Text {
  words.join(" ").replace(" 's", "'s").replace(" ,", ",").replace("( ", "(").replace(" )", ")")
}

type Reader { words: List<Text>, at: Size = 0, phrases: List<Phrase> = [] }

// A phrase that has been read, and the position of the noun that it's about.
type Reading { description: Description, noun: Quality, noun_at: Size }

fn Reading.is_person(self) -> Bool { @noun is :kind(:person) | :role(_) | :sex(_) }
fn Reading.is_building(self) -> Bool { @noun is :kind(:house | :door) }

// A noun with the words before it. Its ranks wait until the rest of the phrase has been read, since
// "the loudest terrier past the pug" needn't be the loudest terrier of all.
type Head { reading: Reading, ranks: List<Rank> }

fn Reader.peek(self) -> Str {
  if @at < @words.size { @words[@at] } else { "" }
}

fn Reader.eat(edit self, word: Str) -> Bool {
  if @peek() != word { return false }
  @at += 1
  true
}

fn Reader.skip_filler(edit self) {
  while vocabulary.is_filler(@peek()) { @at += 1 }
}

// Says what's wrong with the next word.
fn Reader.complaint(self) -> Complaint {
  word = @peek()
  if word.is_empty() { return :unfinished(@words[@words.size - 1]) }
  if vocabulary.is_house_number(word) { return :house_number }
  if vocabulary.is_name(word) { :personal_name } else { :lost_at(word) }
}

fn Reader.address(edit self) -> Description {
  addressee = @phrase()
  var described = @recipient(addressee)
  while @eat(",") {
    _ = @eat("and")
    @skip_filler()
    if @is_at_link() {
      described = @links(described, is_household: addressee.is_building())
    } else if @eat("not") {
      needed = @phrases.size
      described = :both(described, :denied(@recipient(@phrase())))
      @phrases.truncate(needed)
    } else {
      described = :both(described, @recipient(@phrase()))
    }
  }

  if @at < @words.size { fail @complaint() }
  described
}

// A letter to a house or a door is for whoever lives there.
fn Reader.recipient(self, reading: Reading) -> Description {
  if reading.is_person() { return reading.description }
  if not reading.is_building() {
    fail Complaint.cannot_read(vocabulary.word_meant(@words, reading.noun_at))
  }

  :both(:quality(:kind(:person)), :placed(:at, reading.description))
}

fn Reader.phrase(edit self) -> Reading {
  if @eat("(") {
    inner = @phrase()
    if not @eat(")") { fail @complaint() }
    return inner
  }

  start = @at
  if vocabulary.is_article(@peek()) { @at += 1 }
  var head = @head(none)
  while @eat("'s") { head = @head(head.finish().description) }

  // A link straight after the church or the pond is read as if "and" came first. A noun's first
  // link can't follow "and", so that one is left to an outer noun that already has a link.
  if not is_link_after_landmark(@words, @at) {
    head.reading.description = @links(head.reading.description)
  }

  reading = head.finish()
  @phrases.push(Phrase { text: join_words(@words[start..@at]), description: reading.description })
  reading
}

fn Head.finish(take self) -> Reading {
  var reading = take @reading
  for rank in @ranks { reading.description = :most(rank, reading.description) }
  reading
}

// In "the baker's dog", the baker is the owner.
fn Reader.head(edit self, take owner: Description?) -> Head {
  var qualities = List<Quality>(), ranks = List<Rank>()
  loop {
    if vocabulary.adjective(@peek()) is some(quality) {
      qualities.push(quality)
    } else if vocabulary.rank(@peek()) is some(rank) {
      ranks.push(rank)
    } else {
      break
    }

    @at += 1
  }

  noun_at = @at
  if noun_at == @words.size { fail @complaint() }
  noun = vocabulary.noun(vocabulary.word_meant(@words, noun_at)) else fail @complaint()
  relation = vocabulary.relative(@peek())
  @at += 1

  var description = Description.quality(noun)
  for quality in qualities { description = :both(description, :quality(quality)) }
  if owner is none and @eat("of") { owner = @phrase().description }
  if owner is some(anchor) {
    description = :both(description, :placed(relation else :at, anchor))
  } else if relation is not none {
    fail Complaint.whose(@words[noun_at])
  }

  Head { reading: Reading { description, noun, noun_at }, ranks }
}

fn Reader.is_at_link(self) -> Bool { begins_with_link(@words[@at..]) }

// Reads what a link leads to. For a household, a person stands for their house, because "the red
// house, with a baker" is for the baker too, who isn't with a baker.
fn Reader.anchor(edit self, is_household: Bool) -> Description {
  reading = @phrase()
  if not (is_household and reading.is_person()) { return reading.description }
  :both(:quality(:kind(:house)), :placed(:at, reading.description))
}

// A link, and whether "not" came before it. A bare "and" repeats both.
type Lead { link: Link, has_not: Bool }

// Adds the links that come next to a description.
fn Reader.links(edit self, take subject: Description, is_household: Bool = false) -> Description {
  var goals = List<Description>(), last: Lead? = none
  while @next_lead(last) is some(lead) {
    last = lead
    if lead.link is :nearest {
      goals.push(@anchor(is_household))
    } else {
      subject = :both(subject, @condition(lead, is_household))
    }
  }

  // "Nearest" waits until last, since it compares only those that meet all the conditions.
  for goal in goals { subject = :nearest(goal, subject) }
  subject
}

// Reads as far as the end of the next link, or returns none if this noun has no more.
fn Reader.next_lead(edit self, last: Lead?) -> Lead? {
  start = @at
  is_joined = last is not none and @eat("and")

  // "And a baker" repeats the last link, but "and is a baker" doesn't.
  may_repeat = is_joined and not vocabulary.is_filler(@peek())
  @skip_filler()
  if @is_at_link() { return @lead() }
  if @at == start { return none }
  if not may_repeat or last?.link is some(:side(_)) { fail @complaint() }
  last
}

fn Reader.lead(edit self) -> Lead {
  has_not = @eat("not")
  (link, size) = vocabulary.leading_link(@words[@at..]) else panic("a link was just seen")
  if has_not and link is :nearest { fail @complaint() }
  @at += size
  Lead { link, has_not }
}

// Reads whatever the link leads to, and returns what it says of its noun.
fn Reader.condition(edit self, lead: Lead, is_household: Bool) -> Description {
  // "No" belongs to its noun, so it isn't repeated with the link in "with no dog and a red door".
  is_denied = lead.has_not or (lead.link is :placed(_) and @eat("no"))
  needed = @phrases.size
  condition: Description = match lead.link {
    :placed(relation) => :placed(relation, @anchor(is_household))
    :without => :denied(:placed(:at, @anchor(is_household)))
    :side(side) => :quality(:side(side))
    :nearest => panic("'nearest' is a comparison, and not a condition")
  }

  // What's denied needn't exist. "Not without" is two denials, and is passed over as well.
  if is_denied or lead.link is :without { @phrases.truncate(needed) }
  if is_denied { :denied(condition) } else { condition }
}
