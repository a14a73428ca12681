// These tests run the real main on a simulated machine.
import server/scenarios { becomes_true, run_command, start_command }
import ./parcels

test "a seed chooses the village, and a bad one is refused" with scenarios {
  scenarios.run(main, autostart: false, () => {
    first = run_command("--seed 1", input: "look\n")
    expect first.exit_code == 0 and first.stdout.contains("spaniel, bark")
    expect run_command("--seed 1", input: "look\n") == first
    other = run_command("--seed 2", input: "look\n")
    expect other.stdout.cut_text("CHURCH").1 != first.stdout.cut_text("CHURCH").1

    refused = run_command("--seed x", input: "look\n")
    expect refused.exit_code == 2 and refused.stdout == "" and refused.stderr.contains("integer")
  })
}

test "each line is answered before the next is typed, until the player quits" with scenarios {
  scenarios.run(main, autostart: false, () => {
    process = start_command("")
    expect becomes_true(1s, () => process.stdout().contains("This is village"))
    process.type_text("to the pond\n")
    expect becomes_true(1s, () => process.stdout().contains("a pond can't read"))
    process.type_text("quit\n")
    expect process.wait_for_exit(1s) == 0
  })
}

test "the game begins with a welcome, and reads nothing after quit" with scenarios {
  scenarios.run(main, autostart: false, () => {
    welcome = """
      THE HOUSE PAST THE SPANIEL

      You've taken the room over the post office, in a village where nobody uses
      house numbers. Letters are addressed by neighbors, doors and dogs, and the
      postman takes every word seriously. You don't know a soul. Try:

        to the house past the spaniel: Hello from your new neighbor!

      Then 'sleep' to get the reply. 'look' shows the street, and 'help' the rest.
      This is village 1.
      """

    goodbye = "Postman: \"Leaving? I'll forward your post, if you can say what you're near.\""
    played = run_command("--seed 1", input: "quit\nsleep\n")
    expect played.exit_code == 0 and played.stdout == "{welcome}\n\n\n{goodbye}\n\n"
  })
}

test "--hard starts the hard game, and the welcome says so" with scenarios {
  scenarios.run(main, autostart: false, () => {
    expect run_command("--seed 1").stdout == "{help.welcome}\nThis is village 1.\n\n"
    expect run_command("--seed 1 --hard").stdout
      == "{help.welcome}\nThis is village 1, the hard way. Read 'help' before you send a parcel.\n\n"

    input = "to the oldest person\nsleep\n"
      + parcels.Item.all.map(item => "send {item.name} to the barefoot woman\n").join("")
    expect run_command("--seed 1 --hard", input).stdout.contains("Not 'barefoot'")
    expect not run_command("--seed 1", input).stdout.contains("Not 'barefoot'")
  })
}
