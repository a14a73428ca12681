// How the postman reads an address, and why he refuses one.
import ../game { Game }
import ../transcripts { expect_whole_game }

test "each refusal of an address, and of a line that's out of turn" {
  transcript = """
    > to
    Postman: "A blank envelope. Restful, but I can't deliver it."
    > to number 4
    Postman: "That's a house number, or near enough. We don't hold with them
    here."
    > to Greta Mossop
    Postman: "I don't do names. Anybody can have a name. What dog are they near?"
    > to the neighbor
    Postman: "The neighbor of whom? Or of what?"
    > to the church
    Postman: "That's addressed to a church. In my experience a church can't read."
    > to the widow opposite
    Postman: "It stops at 'opposite', and so must I. What comes next?"
    > to the widow with no one
    Postman: "You lost me at 'one'. Ask for my 'words', if you'd like the list."
    > to the neighbor of the pond without a dog
    Postman: "You lost me at 'without'. Ask for my 'words', if you'd like the
    list."
    > to the widow not nearest the pug
    Postman: "You lost me at 'nearest'. Ask for my 'words', if you'd like the
    list."
    > to the person{" before the pond".repeat(50)}
    Postman: "I stop reading at 200 words. It's in the regulations."
    > dunno
    Postman: "I didn't ask you anything."
    > never mind
    Postman: "I didn't ask you anything."
    > send hat to the oldest person
    You have no hat to send.
    Parcels sent home: 0 of 7.
      Write to someone, and you'll be given one.
    > quit
    Postman: "Leaving? I'll forward your post, if you can say what you're near."
    """

  expect_whole_game(Game(1), transcript)
}
