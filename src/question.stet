// The postman's questions, for an address that fits several people.
import ./address { Address }
import ./description { Description, residents }
import ./street { Breed, Coat, Paint, Person, Role, Sex, Side, Street }
import ./vocabulary

// An answer, and what the envelope says once it's been given.
pub data Choice { label: Text, address: Address }

// An answer may repeat the topic, as in "the black terrier".
pub data Question { wording: Text, topic: Text, choices: List<Choice> }

// Somebody is left, nobody is new, and somebody has gone.
pub spec fn is_narrower(after: [Person], before: [Person]) -> Bool {
  after.size > 0
    and (every person in after { before.has(person) })
    and (any person in before { not after.has(person) })
}

// Every answer narrows the candidates, and whichever of them was meant, some answer keeps them.
pub spec fn narrows(today: Street, candidates: [Person], question: Question) -> Bool {
  (every choice in question.choices {
    is_narrower(residents(today, choice.address.description), candidates)
  })
    and (every person in candidates {
      any choice in question.choices { residents(today, choice.address.description).has(person) }
    })
}

// Returns the questions that he could ask, with the most pointed first.
pub fn questions(today: Street, envelope: Address) -> List<Question> {
  spec fitting = residents(today, envelope.description)
  proved require fitting.size > 1
  claim result.size > 0
  claim every question in result { narrows(today, fitting, question) }

  candidates = residents(today, envelope.description)
  var useful = propose(today, envelope).filter(question => is_useful(today, candidates, question))
  useful.push(ask_outright(today, envelope))
  useful
}

fn is_useful(today: Street, candidates: [Person], question: Question) -> Bool {
  claim if result { narrows(today, candidates, question) }

  question.choices.all(choice => {
    left = residents(today, choice.address.description)
    not left.is_empty()
      and left.all(person => candidates.has(person))
      and candidates.any(person => not left.has(person))
  })
    and candidates.all(person => {
      question.choices.any(choice => residents(today, choice.address.description).has(person))
    })
}

// The last resort, which always works, since no two people have the same role and look.
fn ask_outright(today: Street, envelope: Address) -> Question {
  spec fitting = residents(today, envelope.description)
  proved require fitting.size > 1
  claim narrows(today, fitting, result)

  guess = residents(today, envelope.description)[0]
  guess_text = "the {guess.look.name} {guess.role.name}"
  is_guess = Description.both(:quality(:role(guess.role)), :quality(:look(guess.look)))
  yes = Address {
    text: "{envelope.text}, {guess_text}",
    description: :both(envelope.description, is_guess),
  }

  no = Address {
    text: "{envelope.text}, not {guess_text}",
    description: :both(envelope.description, :denied(is_guess)),
  }

  // The first candidate answers to yes, and the second doesn't.
  spec other = fitting[1]
  prove other.role != guess.role or other.look != guess.look
  spec if_yes = residents(today, yes.description)
  spec if_no = residents(today, no.description)

  prove every person: Person {
    if_no.has(person) == (fitting.has(person) and not if_yes.has(person))
  }

  prove if_yes.has(guess) and not if_no.has(guess)
  prove is_narrower(if_yes, fitting)

  Question {
    wording: "Do you mean {guess_text}",
    topic: "",
    choices: [Choice { label: "yes", address: yes }, Choice { label: "no", address: no }],
  }
}

// A question before it's tried on the street. Each option is a label and an address's text.
type Draft { wording: Text, topic: Text, options: List<(Text, Text)> }

const most_choices_for_comfort = 4

// These needn't narrow anything, since `is_useful` decides. He'd rather query a word that the
// writer used than bring up something new, and after that he likes the most even split.
fn propose(today: Street, envelope: Address) -> List<Question> {
  var fresh = about_the_recipient(envelope.text).filter_map(draft => draft.try_on(today))
  fresh.sort_by(question => {
    sizes = question.choices.map(choice => residents(today, choice.address.description).size)
    (question.choices.size > most_choices_for_comfort, sizes.max() else 0)
  })

  about_the_words(envelope.text).filter_map(draft => draft.try_on(today)) + fresh
}

// Leaves out the options that fit nobody. It's none if one of them can't be read, as when the
// envelope is full.
fn Draft.try_on(self, today: Street) -> Question? {
  var choices = List<Choice>()
  for (label, text) in @options {
    amended = address.read(text) catch _ { return none }
    if not residents(today, amended.description).is_empty() {
      choices.push(Choice { label, address: amended })
    }
  }

  Question { wording: @wording, topic: @topic, choices }
}

// "Which terrier?" It's only asked of a word that's used once, so that it's plain which he means.
fn about_the_words(text: Str) -> List<Draft> {
  words = address.split_words(text)
  var drafts = List<Draft>()
  for at, word in words {
    if words.count(other => other == word) > 1 { continue }
    sharper: List<(Text, Text)> = match vocabulary.noun(word) {
      some(:breed(_)) => Coat.all.map(coat => ("{coat.name}", "{coat.name} {word}"))
      some(:kind(:dog)) => Breed.all.map(breed => ("{breed.name}", "{breed.name}"))
      else => continue
    }

    options = sharper.map(((label, replacement)) => {
      (label, "{words[..at].join(" ")} {replacement} {words[at + 1..].join(" ")}")
    })

    drafts.push(Draft { wording: "Which {word}", topic: word, options })
  }

  drafts
}

fn about_the_recipient(text: Str) -> List<Draft> {
  dog_at_home = options(Breed.all.map(breed => breed.name), name => "{text}, with a {name}")
    + [("none", "{text}, without a dog")]
  dog_opposite = options(Breed.all.map(breed => breed.name), name => "{text}, opposite a {name}")
    + [("none", "{text}, not opposite a dog")]
  door = options(Paint.all.map(paint => paint.name), name => "{text}, with a {name} door")
  role = options(Role.all.map(each => each.name), name => "{text}, a {name}")
  side = options(Side.all.map(each => each.name), name => "{text}, on the {name} side")
  sex = options(Sex.all.map(each => each.name), name => "{text}, a {name}")
  [
    Draft { wording: "What color is their door", topic: "door", options: door },
    Draft { wording: "What dog do they keep", topic: "dog", options: dog_at_home },
    Draft { wording: "What dog lives opposite them", topic: "dog", options: dog_opposite },
    Draft { wording: "Which are they", topic: "", options: role },
    Draft { wording: "Which side of the lane", topic: "side", options: side },
    Draft { wording: "What sort of person", topic: "", options: sex },
  ]
}

fn options(labels: [Str], amend: fn(Str) -> Text) -> List<(Text, Text)> {
  labels.map(label => ("{label}", amend(label)))
}

pub fn Question.text(self) -> Text {
  labels = @choices.map(choice => choice.label)
  "{@wording}: {labels[..labels.size - 1].join(", ")} or {labels[labels.size - 1]}?"
}

// Returns the choice that a reply names. Every word counts, so "not the red one" names none.
pub fn Question.choice_named(self, reply: Str) -> Choice? {
  [word] = address.split_words(reply).filter(each => {
    not vocabulary.is_article(each) and each is not "one" | "with" | "on" and each != @topic
  }) else return none

  @choices.first_where(choice => choice.label == word or (choice.label, word[..]) == ("none", "no"))
}
