// These tests run the real main on a simulated machine.
import server/scenarios { run_command }

// Returns all that the game prints when it's given these lines.
fn play(lines: [Str]) -> Text {
  result = run_command("", input: lines.join("\n"))
  expect result.exit_code == 0 and result.stderr == ""
  result.stdout
}

fn with_game(scene: fn()) { scenarios.run(main, autostart: false, scene) }

test "building shows in the cash and the picture" with scenarios {
  with_game(() => {
    output = play(["build 2", "", "local G,5-6", "tower"])
    expect output.contains("The tower now has 6 floors. That cost $1,020,000.\n")
    expect output.contains("Shaft B is built. That cost $234,000.")
    expect output.contains("    4  A |     ##################   18")
    expect output.ends_with("$1,246,000 --\n")
  })
}

test "a refused order is explained, and changes nothing" with scenarios {
  with_game(() => {
    output = play(["tower", "remove A,Q", "build 50", "local G-5", "tower"])
    expect output.contains("There's no shaft Q.\n")
    expect output.contains("That costs more than the $2,500,000 you have.\n")
    expect output.contains("The tower has no floor 5.\n")
    expect output.count("    G  A       street\n") == 3
  })
}

test "nothing is read after quit" with scenarios {
  with_game(() => { expect play(["quit", "help"]).ends_with("Goodbye.\n") })
}

test "a transfer lobby opens the floors above it" with scenarios {
  with_game(() => {
    stacked = ["build 1", "local 4-5"]
    expect play(stacked + ["tower"]).contains("NO WAY HERE")
    expect not play(stacked + ["lobby 4", "tower"]).contains("NO WAY HERE")
    expect play(stacked + ["lobby 4", "unlobby 4", "tower"]).contains("NO WAY HERE")
  })
}
