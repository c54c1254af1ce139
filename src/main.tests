// These tests run the real main on a simulated machine.
import server/scenarios { run_command }

// Returns all that the game prints when it's given these lines.
fn transcript(lines: [Str], options: Str = "") -> Text {
  result = run_command("--seed 1 {options}", input: lines.join("\n"))
  expect result.exit_code == 0 and result.stderr == ""
  result.stdout
}

fn with_game(scene: fn()) { scenarios.run(main, autostart: false, scene) }

test "building shows in the cash and the picture" with scenarios {
  with_game(() => {
    output = transcript(["build 2", "", "local G,5-6", "tower"])
    expect output.contains("The tower now has 6 floors. That cost $1,020,000.\n")
    expect output.contains("Shaft B is built. That cost $234,000.")
    expect output.contains("    4  A |     ..................   18")
    expect output.ends_with("$1,246,000 --\n")
  })
}

test "a new shaft takes the first free letter, and is announced by it" with scenarios {
  with_game(() => {
    expect transcript(["local G-2", "remove A", "local G-3"]).contains("Shaft A is built.")
  })
}

test "a refused order is explained, and changes nothing" with scenarios {
  with_game(() => {
    output = transcript(["tower", "remove A,Q", "build 50", "local G-5", "tower"])
    expect output.contains("There's no shaft Q.\n")
    expect output.contains("That costs more than the $2,500,000 you have.\n")
    expect output.contains("The tower has no floor 5.\n")
    expect output.count("    G  A       street\n") == 3
  })
}

test "nothing is read after quit" with scenarios {
  with_game(() => { expect transcript(["quit", "help"]).ends_with("Goodbye.\n") })
}

test "a transfer lobby opens the floors above it" with scenarios {
  with_game(() => {
    stacked = ["build 1", "local 4-5"]
    expect transcript(stacked + ["tower"]).contains("NO WAY HERE")
    expect not transcript(stacked + ["lobby 4", "tower"]).contains("NO WAY HERE")
    expect transcript(stacked + ["lobby 4", "unlobby 4", "tower"]).contains("NO WAY HERE")
  })
}

test "a new shaft takes rent from the floors that it passes" with scenarios {
  with_game(() => {
    output = transcript(["sign 1 1", "express G,4", "tenants", "remove B", "evict 1", "tenants"])
    expect output.contains("Crane Clinic takes 1 at $276,640 a year.")
    expect output.contains("It takes space that paid $29,120 a year.")
    expect output.contains("    1  Crane Clinic   $247,520")
    expect output.contains("The space it frees will pay $29,120 a year.")
    expect output.contains("You have no tenants.")
  })
}

test "the statement names who is leaving, and their floor is free next year" with scenarios {
  with_game(() => {
    output = transcript(["sign 1 1", "sign 4 4", "serve A G-3", "next", "statement", "evict 4"])
    expect output.count("ANNUAL STATEMENT, YEAR 1\n") == 2
    expect output.contains("  Zhou Studio (4): \"80 of our people had no way to get upstairs.\"\n")
    expect output.contains("Rent collected   $276,640\n")
    expect output.contains(
      "-- Year 2 of 20 | reputation **... | cash $2,391,640 --\nNobody rents that floor."
    )
  })
}

test "the game ends with a sale or with the bank" with scenarios {
  with_game(() => {
    expect transcript(["next", "help"], "--years 1")
      .ends_with("The tower sells for $0. You retire with $2,235,000.\n")
    expect transcript(["build 4", "next", "help"])
      .ends_with("You owe $125,000, and the bank takes the tower.\n")
    expect run_command("--years 0").exit_code == 2
  })
}

fn after_heading(output: Str) -> Text {
  output.cut_text("ANNUAL STATEMENT").1 else panic("a year ended")
}

test "trials and orders that were undone make no difference to the year" with scenarios {
  with_game(() => {
    plain = transcript(["sign 2 1", "next", "trips 2"])
    wavering = transcript([
      "sign 2 1", "trial", "sign 3 3", "build", "trial", "undo", "undo", "next", "trips 2",
    ])
    expect wavering.count("TRIAL DAY") == 2
    expect plain.contains("Nakai Mutual (1-2) expects trips within 2m40s.")
    expect after_heading(wavering) == after_heading(plain)
  })
}

test "giving a car the stops that it already has makes no difference to the year" with scenarios {
  with_game(() => {
    orders = ["build 2", "serve A G-6", "sign 2 1", "sign 5 4", "express G,3-6"]
    expect after_heading(transcript(orders + ["serve A G-6", "next"]))
      == after_heading(transcript(orders + ["next"]))
  })
}

test "a year that has ended can't be undone" with scenarios {
  with_game(() => {
    expect transcript(["build", "next", "undo"]).contains("There's nothing to undo this year.")
  })
}

test "letting a floor that no car serves brings a warning, until one does" with scenarios {
  with_game(() => {
    output = transcript(["build", "sign 1 5", "serve A G-5"])
    expect output.count("Warning: Crane Clinic (5) has a floor that nobody can reach.\n") == 1
  })
}

test "the warning is for a tenant with even one floor cut off, and for no other" with scenarios {
  with_game(() => {
    output = transcript(["sign 1 1", "sign 2 3", "serve A G-2,4"])
    expect output.count("Warning") == 1
    expect output.contains("A now stops at G-2,4.\nWarning: Nakai Mutual (3-4) has a floor that")
  })
}

test "trips shows the latest day, and statement the latest year" with scenarios {
  with_game(() => {
    output = transcript(["sign 1 4", "next", "serve A G-3", "trial", "trips 4", "statement"])
    expect output.contains("of its people had no way to get upstairs.")
    expect (output.count("ANNUAL STATEMENT, YEAR 1"), output.count("SHUT OUT")) == (2, 1)
  })
}

test "help and rules" with scenarios {
  with_game(() => {
    expect transcript(["help"]).contains("serve SHAFTS FLOORS  choose where cars stop")
    expect transcript(["help"]).contains("route FROM TO        see the quickest way")
    expect transcript(["help"]).contains("move FROM TO         move the tenant on a floor")
    expect transcript(["rules"])
      .contains("express     2     24  6s + 0.5s a floor  $400,000 + $24,000 a floor")
  })
}

test "a game of one year, from the welcome to the sale" with scenarios {
  with_game(() => {
    output = transcript(["sign 1 1", "next"], "--years 1")
    expect output.starts_with("A TOWER AND ITS ELEVATORS (seed 1)\n")
    expect output.contains("You have 1 year to get rich.")

    year = after_heading(output)
    (_, some(ending)) = year.cut_text("Profit            $11,640\n") else panic("there's a profit")
    expect ending == """

      Floor  Shafts  Rentable bays
          4  A       ...................  19  vacant
          3  A       ...................  19  vacant
          2  A       ...................  19  vacant
          1  A       ###################  19  Crane Clinic
          G  A       street

      The tower sells for $58,200. You retire with $2,509,840.

      """
  })
}
