// These tests run the real main on a simulated machine.
import server/scenarios { run_command }

// Returns all that the game prints when it's given these lines.
fn transcript(lines: [Str], options: Str = "") -> Text {
  result = run_command("--seed 1 {options}", input: lines.join("\n"))
  expect result.exit_code == 0 and result.stderr == ""
  result.stdout
}

fn with_game(scene: fn()) { scenarios.run(main, autostart: false, scene) }

test "building shows in the cash and the picture" with scenarios {
  with_game(() => {
    output = transcript(["build 2", "", "local G,5-6", "tower"])
    expect output.contains("The tower now has 6 floors. That cost $1,020,000.\n")
    expect output.contains("Shaft B is built. That cost $234,000.")
    expect output.contains("    4  A |     ..................   18")
    expect output.ends_with("$1,246,000 --\n")
  })
}

test "a refused order is explained, and changes nothing" with scenarios {
  with_game(() => {
    output = transcript(["tower", "remove A,Q", "build 50", "local G-5", "tower"])
    expect output.contains("There's no shaft Q.\n")
    expect output.contains("That costs more than the $2,500,000 you have.\n")
    expect output.contains("The tower has no floor 5.\n")
    expect output.count("    G  A       street\n") == 3
  })
}

test "nothing is read after quit" with scenarios {
  with_game(() => { expect transcript(["quit", "help"]).ends_with("Goodbye.\n") })
}

test "a transfer lobby opens the floors above it" with scenarios {
  with_game(() => {
    stacked = ["build 1", "local 4-5"]
    expect transcript(stacked + ["tower"]).contains("NO WAY HERE")
    expect not transcript(stacked + ["lobby 4", "tower"]).contains("NO WAY HERE")
    expect transcript(stacked + ["lobby 4", "unlobby 4", "tower"]).contains("NO WAY HERE")
  })
}

test "a new shaft takes rent from the floors that it passes" with scenarios {
  with_game(() => {
    output = transcript(["sign 1 1", "express G,4", "tenants", "remove B", "evict 1", "tenants"])
    expect output.contains("Oakes Canteen takes 1 at $98,800 a year.")
    expect output.contains("It takes space that paid $10,400 a year.")
    expect output.contains("    1  Oakes Canteen    $88,400")
    expect output.contains("The space it frees will pay $10,400 a year.")
    expect output.contains("You have no tenants.")
  })
}

test "the statement names who is leaving, and their floor is free next year" with scenarios {
  with_game(() => {
    output = transcript(["sign 2 1", "sign 3 4", "serve A G-3", "next", "statement", "evict 4"])
    expect output.count("ANNUAL STATEMENT, YEAR 1\n") == 2
    expect output.contains(
      "  Tran Software (4): \"78 of our people had no way to get upstairs.\"\n"
    )
    expect output.contains("Rent collected   $256,880\n")
    expect output.contains(
      "-- Year 2 of 20 | reputation **... | cash $2,371,880 --\nNobody rents that floor."
    )
  })
}

test "the game ends with a sale or with the bank" with scenarios {
  with_game(() => {
    expect transcript(["next", "help"], "--years 1")
      .ends_with("The tower sells for $0. You retire with $2,235,000.\n")
    expect transcript(["build 4", "next", "help"])
      .ends_with("You owe $125,000, and the bank takes the tower.\n")
    expect run_command("--years 0").exit_code == 2
  })
}
