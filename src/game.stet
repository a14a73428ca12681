// The game's state, and its response to each line that the player types.
import random
import ./address
import ./command { Command }
import ./help
import ./post { Letter, Round }
import ./postman
import ./street { Street }
import ./view

pub type Game { rng: random.Rng, round: Round }

pub fn Game.new(seed: u32) -> Game {
  var rng = random.new(seed)
  first_day = street.generate(edit rng)
  Game.on(first_day, rng)
}

fn Game.on(take first_day: Street, take rng: random.Rng) -> Game {
  Game { rng, round: Round(first_day) }
}

// Returns the lines to print.
pub fn Game.respond(edit self, request: Command) -> List<Text> {
  match request {
    :nothing => []
    :write(directions, message) => @write(directions, message)
    :look => view.draw(@round.today, [])
    :help => [help.commands]
    :words => [help.words]
    :quit => postman.says("Leaving? I'll forward your post, if you can say what you're near.")
    :other(_) => ["That isn't a command. A letter begins with 'to', and 'help' has the rest."]
  }
}

fn Game.write(edit self, directions: Str, message: Str) -> List<Text> {
  envelope = address.read(directions) catch problem {
    return postman.says(postman.complaint(problem))
  }

  @hand_over(Letter { address: envelope, message })
}

fn Game.hand_over(edit self, letter: Letter) -> List<Text> {
  match @round.post(letter) {
    :delivered(_) => postman.says(postman.receipt(@round.deliveries.size - 1))
    :nobody_fits => postman.says("Nobody fits that today. Here's your envelope back.")
    :several_fit => postman.says("That's several people. Here's your envelope back.")
  }
}
