// These tests run the real main on a simulated machine.
import server/scenarios { run_command }

test "a seed chooses the village, and a bad one is refused" with scenarios {
  scenarios.run(main, autostart: false, () => {
    first = run_command("--seed 1")
    expect first.exit_code == 0 and first.stdout.contains("spaniel")
    expect run_command("--seed 1") == first
    expect run_command("--seed 2") != first
    expect run_command("--seed x").exit_code == 2
  })
}
