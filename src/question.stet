// The postman's questions, for an address that fits several people.
import ./address { Address }
import ./description { Description, residents }
import ./street { Breed, Coat, Person, Street }
import ./topic { Topic, is_true_answer }
import ./vocabulary

// An answer, and what the envelope says once it's been given.
pub data Choice { label: Text, address: Address }

// He asks about a word that the writer used, as in "Which terrier?", or about the recipient.
pub type Subject = word(Text) | recipient(Topic)

pub data Question { subject: Subject, choices: List<Choice> }

// Somebody is left, nobody is new, and somebody has gone.
pub spec fn is_narrower(after: [Person], before: [Person]) -> Bool {
  after.size > 0
    and (every person in after { before.has(person) })
    and (any person in before { not after.has(person) })
}

// Every answer narrows the candidates, and whichever of them was meant, some answer keeps them.
pub spec fn narrows(today: Street, candidates: [Person], question: Question) -> Bool {
  (every choice in question.choices {
    is_narrower(residents(today, choice.address.description), candidates)
  })
    and (every person in candidates {
      any choice in question.choices { residents(today, choice.address.description).has(person) }
    })
}

// An answer about the recipient keeps the candidates of whom it's true, and no others.
pub spec fn follows_the_truth(today: Street, candidates: [Person], question: Question) -> Bool {
  if question.subject is :recipient(about) {
    every choice in question.choices {
      every meant in candidates {
        residents(today, choice.address.description).has(meant)
          == is_true_answer(today, meant, about, choice.label)
      }
    }
  }
}

// Returns the questions that he could ask, with the most pointed first.
pub fn questions(today: Street, envelope: Address) -> List<Question> {
  spec fitting = residents(today, envelope.description)
  proved require fitting.size > 1
  claim result.size > 0
  claim every question in result { narrows(today, fitting, question) }
  claim every question in result { follows_the_truth(today, fitting, question) }

  candidates = residents(today, envelope.description)
  var useful = propose(today, envelope).filter(question => is_useful(today, candidates, question))
  useful.push(ask_outright(today, envelope))
  useful
}

fn is_useful(today: Street, candidates: [Person], question: Question) -> Bool {
  claim if result { narrows(today, candidates, question) }

  question.choices.all(choice => {
    left = residents(today, choice.address.description)
    not left.is_empty()
      and left.all(person => candidates.has(person))
      and candidates.any(person => not left.has(person))
  })
    and candidates.all(person => {
      question.choices.any(choice => residents(today, choice.address.description).has(person))
    })
}

// The last resort, which always works, since no two people have the same role and look.
fn ask_outright(today: Street, envelope: Address) -> Question {
  spec fitting = residents(today, envelope.description)
  proved require fitting.size > 1
  claim narrows(today, fitting, result) and follows_the_truth(today, fitting, result)

  guess = residents(today, envelope.description)[0]
  question = ask_about(envelope, :guess(guess.look, guess.role))

  // The first candidate answers to yes, and the second doesn't.
  spec other = fitting[1]
  prove other.role != guess.role or other.look != guess.look
  prove question.choices.size == 2
  spec if_yes = residents(today, question.choices[0].address.description)
  spec if_no = residents(today, question.choices[1].address.description)

  prove every person: Person {
    if_no.has(person) == (fitting.has(person) and not if_yes.has(person))
  }

  prove if_yes.has(guess) and not if_no.has(guess)
  prove is_narrower(if_yes, fitting)

  question
}

// Offers every answer that there is, even those that fit nobody.
fn ask_about(envelope: Address, about: Topic) -> Question {
  claim every today: Street {
    follows_the_truth(today, residents(today, envelope.description), result)
  }

  choices = about.answers().map(answer => Choice {
    label: answer.label,
    address: Address {
      text: "{envelope.text}, {answer.clause}",
      description: :both(envelope.description, answer.meaning),
    },
  })

  Question { subject: :recipient(about), choices }
}

const usual_topics: List<Topic> = [:door, :own_dog, :dog_opposite, :role, :side, :sex]
const most_choices_for_comfort = 4

// These needn't narrow anything, since `is_useful` decides. He'd rather query a word that the
// writer used than bring up something new, and after that he likes the most even split.
fn propose(today: Street, envelope: Address) -> List<Question> {
  claim every question in result {
    follows_the_truth(today, residents(today, envelope.description), question)
  }

  var fresh = usual_topics
    .map(about => ask_about(envelope, about))
    .filter(question => question.fits_on_the_envelope())
    .map(question => question.without_dead_ends(today))
  fresh.sort_by(question => {
    sizes = question.choices.map(choice => residents(today, choice.address.description).size)
    (question.choices.size > most_choices_for_comfort, sizes.max() else 0)
  })

  about_the_words(envelope.text).map(question => question.without_dead_ends(today)) + fresh
}

fn Question.fits_on_the_envelope(self) -> Bool {
  @choices.all(choice => not address.is_too_long(address.split_words(choice.address.text)))
}

// Leaves out the answers that fit nobody.
fn Question.without_dead_ends(self, today: Street) -> Question {
  choices = @choices.filter(choice => not residents(today, choice.address.description).is_empty())
  Question { ..self, choices }
}

// "Which terrier?" It's only asked of a word that's used once, so that it's plain which he means.
fn about_the_words(text: Str) -> List<Question> {
  claim every question in result { question.subject is :word(_) }

  words = address.split_words(text)
  meant = List.filled_by(words.size, at => vocabulary.word_meant(words, at))
  var asked = List<Question>()
  for at, word in meant {
    if meant.count(other => other == word) > 1 { continue }
    choices = ways_to_sharpen(word, words[..at], words[at + 1..]) else continue
    asked.push(Question { subject: :word(word), choices })
  }

  asked
}

// `before` and `after` are the rest of the envelope. It's none if the word can't be made more
// exact, or if the envelope is too full for that.
fn ways_to_sharpen(word: Str, before: [Text], after: [Text]) -> List<Choice>? {
  sharper: List<(Text, Text)> = match vocabulary.noun(word) {
    some(:breed(_)) => Coat.all.map(coat => ("{coat.name}", "{coat.name} {word}"))
    some(:kind(:dog)) => Breed.all.map(breed => ("{breed.name}", "{breed.name}"))
    else => return none
  }

  var choices = List<Choice>()
  for (label, replacement) in sharper {
    text = "{before.join(" ")} {replacement} {after.join(" ")}"
    amended = address.read(text) catch _ { return none }
    choices.push(Choice { label, address: amended })
  }

  choices
}

fn Subject.wording(self) -> Text {
  match self {
    :word(word) => "Which {word}"
    :recipient(about) => about.wording()
  }
}

// An answer may repeat this word, as in "the black terrier".
fn Subject.noun(self) -> Str {
  match self {
    :word(word) => word
    :recipient(about) => about.noun()
  }
}

pub fn Question.text(self) -> Text {
  labels = @choices.map(choice => choice.label)
  "{@subject.wording()}: {labels[..labels.size - 1].join(", ")} or {labels[labels.size - 1]}?"
}

// Returns the choice that an answer names. Every word counts, so "not the red one" names none.
pub fn Question.choice_named(self, answer: Str) -> Choice? {
  [word] = address.split_words(answer).filter(each => {
    not vocabulary.is_article(each)
      and each is not "one" | "with" | "on"
      and each != @subject.noun()
  }) else return none

  @choices.first_where(choice => choice.label == word or (choice.label, word[..]) == ("none", "no"))
}
