// Runs the real main on a simulated machine, for what only a whole game shows: the options, the
// welcome, the prompts and the ending. Single replies are tested through a Session.
import server/scenarios { run_command }

// Returns all that the game prints when it's given these lines.
fn transcript(lines: [Str], options: Str = "") -> Text {
  result = run_command("--seed 1 {options}", input: lines.join("\n"))
  expect result.exit_code == 0 and result.stderr == ""
  result.stdout
}

fn with_game(scene: fn()) { scenarios.run(main, autostart: false, scene) }

test "building shows in the cash and the picture" with scenarios {
  with_game(() => {
    output = transcript(["build 2", "", "local G,5-6", "tower"])
    expect output.contains("The tower now has 6 floors. That cost $1,020,000.\n")
    expect output.contains("Shaft B is built. That cost $234,000.")
    expect output.contains("    4  A |     ..................   18")
    expect output.ends_with("$1,246,000 --\n")
  })
}

test "each reply is followed by a prompt with the year, the reputation and the cash"
    with scenarios {
  with_game(() => {
    output = transcript(["sign 1 1", "sign 4 4", "serve A G-3", "next", "evict 4"])
    expect output.contains(
      "\n\n-- Year 2 of 20 | reputation **... | cash $2,391,640 --\nNobody rents that floor.\n\n--"
    )
  })
}

// A thorough run damages this input, to look for a panic in any command.
test "every command has a reply" with scenarios {
  with_game(() => {
    lines: List<Str> = [
      "build 2", "local G,5-6", "express G,4", "serve A,B G-6", "remove C", "lobby 4", "unlobby 4",
      "sign 1 1", "sign 2 2", "move 1 5", "evict 5", "undo", "trial", "trips 5", "route G 6",
      "next", "statement", "offers", "tenants", "tower", "rules", "help", "quit",
    ]
    output = transcript(lines)
    expect output.count("\n-- Year ") == lines.size and not output.contains(" --\n\n")
  })
}

test "nothing is read after quit" with scenarios {
  with_game(() => { expect transcript(["quit", "help"]).ends_with("Goodbye.\n") })
}

test "the game ends with a sale or with the bank" with scenarios {
  with_game(() => {
    expect transcript(["next", "help"], "--years 1")
      .ends_with("The tower sells for $0. You retire with $2,235,000.\n")
    expect transcript(["build 4", "next", "help"])
      .ends_with("You owe $125,000, and the bank takes the tower.\n")
    expect run_command("--years 0").exit_code == 2
  })
}

test "a game of one year, from the welcome to the sale" with scenarios {
  with_game(() => {
    output = transcript(["sign 1 1", "next"], "--years 1")
    expect output.starts_with("A TOWER AND ITS ELEVATORS (seed 1)\n")
    expect output.contains("You have 1 year to get rich.")
    expect output.cut_text("-- Year 1").0.contains("    G  A       street\n")

    (_, some(year)) = output.cut_text("ANNUAL STATEMENT, YEAR 1\n") else panic("a year ended")
    (_, some(ending)) = year.cut_text("Profit            $11,640\n") else panic("there's a profit")
    expect ending == """

      Floor  Shafts  Rentable bays
          4  A       ...................  19  vacant
          3  A       ...................  19  vacant
          2  A       ...................  19  vacant
          1  A       ###################  19  Crane Clinic
          G  A       street

      The tower sells for $58,200. You retire with $2,509,840.

      """
  })
}

test "the first year in README.md prints what it shows" with scenarios {
  with_game(() => {
    output = transcript(["sign 1 1", "sign 5 2", "build 2", "local G,5-6", "sign 2 5", "next"])
    expect output.contains(
      "\nShaft B is built. That cost $234,000. It takes space that paid $51,520 a year.\n"
    )

    statement = """
      ANNUAL STATEMENT, YEAR 1

      Floor  Calls  Avg wait  Longest  Tenant           Slow trips      Rent  Mood
          6    134       14s      44s  Nakai Mutual             0%  $463,600  content
          5    139       12s      38s    "
          4    137       15s      46s  Mensah Software          0%  $665,280  content
          3    135       13s      46s    "
          2    153       14s    1m08s    "
          1    198        9s    1m59s  Crane Clinic             1%  $262,080  content
          G    863        9s      56s

      Shaft  Car    Stops  Riders  Avg wait  Longest
          A  local  G-4      1213       10s    1m59s
          B  local  G,5-6     546       12s      44s
      Trips by the stairs: 175

      Nobody is leaving.

      Rent collected  $1,390,960
      Upkeep           -$410,000
      Profit            $980,960
      """
    expect output.contains(statement)
  })
}
