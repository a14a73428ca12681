// The villagers' turns of phrase. A description is passed in with its square brackets.
import random
import ./street { Dog, Person, pick }

pub type Temper = warm | curt | florid | gloomy | suspicious

// A name has the same temper in every village.
pub fn temper(person: Person) -> Temper { Temper.all[Int(person.name) % Temper.all.size] }

pub fn Temper.first_greeting(self, edit rng: random.Rng) -> Text {
  pick(edit rng, match self {
    :warm => [
      "How lovely, a new neighbor! I read your envelope out to the kettle.",
      "Welcome to the lane! I've already started knitting you something.",
    ]
    :curt => ["Letter received. So you're the new one.", "We haven't met. This will do instead."]
    :florid => [
      "Dear stranger, your letter fell upon my mat like the first leaf of autumn.",
      "Dear stranger, to be described so exactly! I had to sit down.",
    ]
    :gloomy => ["A letter. I assumed that someone had died.", "So you've moved here. I'm sorry."]
    :suspicious => [
      "I don't know how you found me, but I have my theories.",
      "You seem to know a great deal about where I live.",
    ]
  })
}

pub fn Temper.later_greeting(self, edit rng: random.Rng) -> Text {
  pick(edit rng, match self {
    :warm => ["You again! I'm so glad.", "I knew your writing at once, and put the kettle on."]
    :curt => ["Yours to hand.", "You write a lot."]
    :florid => ["Once more the flap sings!", "Dear friend, I have pressed your envelope in a book."]
    :gloomy => ["Still here, as you see.", "Kind of you to write. It won't last."]
    :suspicious => ["You again. Interesting.", "I held this one up to the light first."]
  })
}

pub fn Temper.about_message(self, message: Str) -> Text {
  match self {
    :warm => "You wrote \"{message}\" and I've been smiling about it all day."
    :curt => "Re \"{message}\": noted."
    :florid => "\"{message}\" Ah! I have had it set to music."
    :gloomy => "\"{message}\", you say. I used to think that way."
    :suspicious => "And what exactly did you mean by \"{message}\"?"
  }
}

pub fn Temper.about_old_address(self, who: Str) -> Text {
  match self {
    :warm => "I think that address used to mean {who}, but today it's me, and I'm thrilled."
    :curt => "That address used to be {who}. Now it's me. Keep up."
    :florid => "Those words once led to {who}, but fate has bent them toward my door!"
    :gloomy => "I expect you wanted {who}. People do. The address is mine now."
    :suspicious => "Why am I getting letters meant for {who}? What are you two up to?"
  }
}

pub table Temper.farewell(self) -> Str {
  :warm       => "With love,"
  :curt       => "Yours,"
  :florid     => "Ever your devoted servant,"
  :gloomy     => "Yours, for the time being,"
  :suspicious => "Burn this,"
}

pub fn own_news(writer: Person, dogs: [Dog], edit rng: random.Rng) -> Text {
  if rng.choice(dogs) is some(dog) and rng.chance(0.4) { return dog_news(dog, edit rng) }
  pick(edit rng, match writer.role {
    :widow => [
      "I still lay two places at supper, and eat both.",
      "I've taken up my late husband's trombone. He'd have hated it.",
      "I've been in black for so long that I've lost the cat in the wardrobe.",
    ]
    :baker => [
      "Excuse the flour. Excuse also the currant.",
      "Today's loaves came out looking like the bishop. They sold by nine.",
      "The sourdough has got out again.",
    ]
    :beekeeper => [
      "I've told the bees about you. They're thinking it over.",
      "If this page hums, open it outdoors.",
      "The bees swarmed into the church, and stayed for the sermon.",
    ]
    :doctor => [
      "Your handwriting suggests a cough. Keep warm.",
      "Nobody's been ill since March, and I'm starting to take it personally.",
      "I've prescribed the whole lane a brisk walk, in opposite directions.",
    ]
    :fiddler => [
      "I'm down to three strings, so waltzes only.",
      "If you heard screaming last night, it was a jig.",
      "I've been paid for Saturday's dance, on condition that I stay at home.",
    ]
    :gardener => [
      "My marrow has reached the gate, and shows no sign of stopping.",
      "The slugs and I have agreed on a border.",
      "I planted leeks. I don't know what these are.",
    ]
    :sailor => [
      "Pond calm today, with a light duck from the southwest.",
      "Thirty years at sea, and I still can't sleep unless someone rocks the house.",
      "I've knotted the washing line again, and now nobody can get the sheets off.",
    ]
  })
}

fn dog_news(dog: Dog, edit rng: random.Rng) -> Text {
  pick(edit rng, [
    "The {dog.text()} ate your stamp, and seems to be going somewhere.",
    "I write with the {dog.text()} asleep on my arm, hence the slope.",
    "The {dog.text()} keeps looking over the hedge. I know that look.",
    "The paw print is from the {dog.text()}, who insisted.",
  ])
}

pub fn gossip(about: Person, who: Str, edit rng: random.Rng) -> Text {
  sex = about.name.sex
  pick(edit rng, [
    "Have you written to {who}? I believe that {sex.they} waits by the door.",
    "Between ourselves, {who} buys {sex.their} prize jam in town.",
    "I haven't spoken to {who} since the business with the goose.",
    "You might try {who}, who hasn't had a letter since the flood.",
    "I saw {who} at the pond at midnight, measuring it.",
    "Don't lend string to {who}. I'll say no more.",
    "They say that {who} once lived somewhere with numbers. We don't bring it up.",
    "If you write to {who}, don't say that I asked after {sex.them}.",
    "I nearly married {who}, but the proposal went to the wrong dog.",
    "It's {who} who rings the church bell and runs away.",
    "Ask {who} what {sex.they} keeps in the shed.",
    "I hear that {who} has been teaching a duck to come to heel.",
  ])
}
