// These tests run the real main on a simulated machine.
import server/scenarios { run_command }

test "it draws the tower" with scenarios {
  scenarios.run(main, autostart: false, () => {
    expect run_command("").stdout.contains("    G  A       street\n")
  })
}
