import ./player
import ./sample { fitting }

fn asked(text: Str) -> List<Text> {
  questions(sample.lane(), address.read(text)).map(question => question.text())
}

fn first_question(text: Str) -> Question { questions(sample.lane(), address.read(text))[0] }

test "he asks first about the word that was vague" {
  expect asked("the house opposite the terrier")[0] == "Which terrier: black or white?"
  expect asked("the doctor with a dog")[0] == "Which dog: terrier or collie?"
}

test "he doesn't ask what wouldn't help" {
  expect asked("the house before the spaniel") == [
    "Which are they: widow or sailor?",
    "What sort of person: man or woman?",
    "Do you mean the freckled widow: yes or no?",
  ]
}

test "he doesn't query a word if that would bring in somebody new" {
  expect not asked("the widow without a dog").any(text => text.starts_with("Which dog"))
  expect not asked("the house next to the loudest terrier").any(text => text.contains("terrier:"))
}

test "he doesn't query a word that's used twice" {
  expect not asked("the house with a dog, not past a dog")
    .any(text => text.starts_with("Which dog"))
  expect asked("the house with a dog, not past a pug")[0].starts_with("Which dog")
}

test "he queries one as the dog that it stands for, and leaves the other words as they were" {
  which = first_question("the one with a white one")
  expect which.text() == "Which dog: terrier or collie?"
  expect which.choice_named("collie")?.address.text == "the one with a white collie"
  expect not asked("the house with a dog, not past a brown one")
    .any(text => text.starts_with("Which dog"))
}

test "he asks a usual question only if all of its answers fit on the envelope" {
  // These have 195 words and 196. "On the west side" takes five more, with its comma.
  nearly_full = "widow" + " opposite the door".repeat(64) + ", widow"
  expect asked(nearly_full).has("Which side of the lane: west or east?")
  expect not asked("the {nearly_full}").any(text => text.starts_with("Which side"))

  // "Opposite a pug" would fit here, but "not opposite a dog" wouldn't.
  expect not asked("the {nearly_full}").any(text => text.starts_with("What dog lives"))
}

test "there's still a question when the envelope is full" {
  expect asked("the widow" + " opposite the door".repeat(66))
    == ["Do you mean the freckled widow: yes or no?"]
}

test "an answer is written on the envelope" {
  terrier = first_question("the house opposite the terrier")
  for answer in ["white", "the white one", "The white terrier.", "with the white one"] {
    expect terrier.choice_named(answer)?.address.text == "the house opposite the white terrier"
  }

  for answer in ["", "brown", "not the white one", "black or white"] {
    expect terrier.choice_named(answer) is none
  }

  own_dog = ask_about(address.read("the widow"), :own_dog)
  for answer in ["none", "no", "no dog"] {
    expect own_dog.choice_named(answer)?.address.text == "the widow, without a dog"
  }

  expect first_question("the widow").choice_named("blue door")?.address.text
    == "the widow, with a blue door"
}

const vague: List<Text> = [
  "the person",
  "the widow",
  "the house with a dog",
  "the man opposite a terrier",
  "the neighbor of the dog",
  "the woman without a dog",
  "the person nearest the pond",
  "the house two doors from the loudest terrier",
  "the red door",
]

test "on any street, each answer leaves fewer, and means what the envelope says" (seed: u32) {
  today = sample.generated(seed)
  envelope = address.read(vague[Int(seed) % vague.size])
  before = residents(today, envelope.description)
  if before.size < 2 { return }

  for question in questions(today, envelope) {
    var kept = Set<Person>()
    for choice in question.choices {
      after = fitting(today, choice.address.text)
      expect after == residents(today, choice.address.description)
      expect 0 < after.size < before.size
      expect question.choice_named(choice.label) == choice
      kept.extend(after)
    }

    expect kept == Set.of(before)
  }
}

test "he has a question about each thing that tells people apart, the most even first" {
  expect asked("the person") == [
    "Which side of the lane: west or east?",
    "What sort of person: man or woman?",
    "Which are they: widow, baker, beekeeper, doctor, fiddler, gardener or sailor?",
    "What color is their door: red, blue, green, yellow or purple?",
    "What dog do they keep: terrier, spaniel, collie, pug or none?",
    "What dog lives opposite them: terrier, spaniel, collie, pug or none?",
    "Do you mean the freckled widow: yes or no?",
  ]
}

fn expect_true_answers_keep(today: Street, envelope: Address, question: Question) {
  wording = question.text().cut(':').0
  for meant in residents(today, envelope.description) {
    keeping =
      question.choices.filter(choice => residents(today, choice.address.description).has(meant))
    truths = player.true_answers(today, meant, envelope.text, wording)
    expect Set.of(keeping.map(choice => choice.label)) == Set.of(truths)
  }
}

test "an answer keeps just those of whom it's true" (seed: u32, homes: [street.Plot; 8]) {
  today = sample.with_dogs_at(seed, homes)
  for text in [
    "the person",
    "the woman",
    "the house with a dog",
    "the person opposite the dog",
    "the person with a terrier",
    "the house opposite the terrier",
  ] {
    envelope = address.read(text)
    if residents(today, envelope.description).size < 2 { continue }
    for question in questions(today, envelope) {
      expect_true_answers_keep(today, envelope, question)
    }
  }
}

test "that holds for a question about the recipient, whatever the envelope says" (
  seed: u32,
  homes: [street.Plot; 8],
) {
  today = sample.with_dogs_at(seed, homes)
  envelope = address.read(vague[Int(seed) % vague.size])
  if residents(today, envelope.description).size < 2 { return }
  for question in questions(today, envelope).filter(each => each.subject is :recipient(_)) {
    expect_true_answers_keep(today, envelope, question)
  }
}

// A clause and its meaning are written side by side, so this ties each one to the other.
test "the clause for any answer reads back as the meaning that it's given" {
  guesses = street.Look.all.flat_map(look => street.Role.all.map(role => Topic.guess(look, role)))
  text = each(vague + ["the oldest widow", "(the man), not a baker", "the pug's owner"])
  for about in usual_topics + guesses {
    for choice in ask_about(address.read(text), about).choices {
      written = address.read(choice.address.text)
      expect written.text == choice.address.text
      expect written.description == choice.address.description
    }
  }
}
