// These tests run the real main on a simulated machine.
import server/scenarios { becomes_true, run_command, start_command }

test "a seed chooses the village, and a bad one is refused" with scenarios {
  scenarios.run(main, autostart: false, () => {
    first = run_command("--seed 1", input: "look\n")
    expect first.exit_code == 0 and first.stdout.contains("spaniel, bark")
    expect run_command("--seed 1", input: "look\n") == first
    other = run_command("--seed 2", input: "look\n")
    expect other.stdout.cut_text("CHURCH").1 != first.stdout.cut_text("CHURCH").1
    expect run_command("--seed x").exit_code == 2
  })
}

test "each line is answered before the next is typed, until the player quits" with scenarios {
  scenarios.run(main, autostart: false, () => {
    process = start_command("")
    expect becomes_true(1s, () => process.stdout().contains("This is village"))
    process.type_text("to the pond\n")
    expect becomes_true(1s, () => process.stdout().contains("a pond can't read"))
    process.type_text("quit\n")
    expect process.wait_for_exit(1s) == 0
  })
}
