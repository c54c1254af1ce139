// What a session remembers from one line to the next: the orders to undo, the latest day and the
// last statement. Any other reply is tested beside the module that words it, or in refusals.tests.
import ./audit { audit_rides }
import ./command { Verb }
import ./day
import ./playing { Small, Typed, amount_after, give_all, refusal_of, zoned }

test "any text gets an answer" (verb: Verb, rest: Text) {
  var session = Session(1, 20)
  expect not session.respond(each(rest, "{verb.name} {rest}")).is_empty()
}

test "whatever the player does, cash follows what was printed" (seed: u8, lines: List<Typed>) {
  var session = Session(seed, 20)

  // Whatever the first offer is, there's room for it.
  expect session.respond("sign 1 1").contains(" takes ")
  var cash = session.game.cash
  var paid: List<Int> = [2_500_000 - cash]
  for typed in lines {
    if session.is_over() { return }

    orders_before = session.earlier.size
    reply = session.respond(typed.line())
    if typed.verb == :next {
      rent = amount_after(reply, "Rent collected") else panic("a statement has the rent")
      upkeep = amount_after(reply, "Upkeep") else panic("a statement has the upkeep")
      cash += rent + upkeep
      paid.clear()
      check_year(session.last_day else panic("a year was played"))
    } else if reply == "Undone." {
      cash += paid.pop() else panic("there was an order to undo")
    } else if session.earlier.size > orders_before {
      cost = amount_after(reply, "That cost ") else 0
      cash -= cost
      paid.push(cost)
      expect cash >= 0
    }

    expect session.game.cash == cash
  }
}

fn check_year(year: Statement) {
  audit_rides(year.tower, day.all_rides(year.trips))
  for account in year.accounts {
    for floor in account.lease.floors() {
      is_served = year.tower.shafts.any(shaft => shaft.stops.has(floor))
      if not is_served { expect account.rent == 0 }
    }
  }
}

test "a year that has ended can't be undone" {
  var session = Session(1, 20)
  give_all(edit session, ["build"])
  _ = session.respond("next")
  expect session.respond("undo") == "There's nothing to undo this year."
}

test "trials and orders that were undone make no difference to the year" {
  var plain = Session(1, 20)
  give_all(edit plain, ["sign 2 1"])
  var wavering = copy plain
  replies =
    ["trial", "sign 3 3", "build", "trial", "undo", "undo"].map(line => wavering.respond(line))
  expect replies.count(reply => reply.starts_with("TRIAL DAY")) == 2

  expect wavering.respond("next") == plain.respond("next") and wavering == plain
  expect wavering.respond("trips 2").starts_with("Nakai Mutual (1-2) expects trips within 2m40s.")
}

test "giving a car the stops that it already has makes no difference to the year" {
  var plain = Session(1, 20)
  give_all(edit plain, ["build 2", "serve A G-6", "sign 2 1", "sign 5 4", "express G,3-6"])
  var session = copy plain
  give_all(edit session, ["serve A G-6"])
  expect session.respond("next") == plain.respond("next") and session == plain
}

test "moving there and back costs twice, and makes no difference to the year" {
  var session = zoned()
  var unmoved = copy session
  give_all(edit session, ["move 1 20", "move 20 1"])
  expect session.game.cash == 5_504_000
  expect session.respond("next") == unmoved.respond("next")
}

test "there's no statement until a year has ended" {
  var session = Session(1, 20)
  expect session.respond("statement") == "No year has ended yet."
}

test "trips shows the latest day, and statement the latest year" {
  var session = Session(1, 20)
  give_all(edit session, ["sign 1 4"])
  year = session.respond("next")
  give_all(edit session, ["serve A G-3"])
  expect session.respond("trial").count("SHUT OUT") == 1
  expect session.respond("trips 4").contains("of its people had no way to get upstairs.")

  again = session.respond("statement")
  expect again.starts_with("ANNUAL STATEMENT, YEAR 1\n") and year.starts_with(again)
  expect not again.contains("SHUT OUT")
}

test "trips shows a floor that the latest day had, though it has been undone since" {
  var session = Session(1, 20)
  expect session.respond("trips 4") == "No day has been played yet. Try trial."
  expect session.respond("trips 5") == "The tower has no floor 5."

  give_all(edit session, ["build 2", "serve A G-6", "sign 1 6"])
  _ = session.respond("trial")
  before = session.respond("trips 6")
  expect before.starts_with("Crane Clinic (6) expects trips within 1m50s.")
  for _ in 0..3 { expect session.respond("undo") == "Undone." }

  expect session.respond("trips 6") == before
  expect session.respond("trips 5") == "Nobody rented that floor on that day."
  expect session.respond("trips 7") == "The tower has no floor 7."
  expect refusal_of(edit session, "sign 1 6") == "The tower has no floor 6."
  give_all(edit session, ["build 3"])
  expect session.respond("trips 7") == "Nobody rented that floor on that day."
}

test "whatever is done or undone after a day, trips gives that day for every floor that it had" (
  seed: u8,
  undone: Small,
  lines: List<Typed>,
) {
  var session = Session(seed, 20)
  give_all(edit session, ["build 1", "build 2", "serve A G-7", "sign 1 5"])
  _ = session.respond("trial")
  that_day = List.filled_by(8, floor => session.respond("trips {floor}"))

  for _ in 0..undone { _ = session.respond("undo") }
  for typed in lines.filter(each => each.verb is not :trial | :next) {
    _ = session.respond(typed.line())
  }

  for floor in 0..12 {
    expected = if floor < that_day.size {
      that_day[floor]
    } else if floor <= session.game.tower.height {
      "Nobody rented that floor on that day."
    } else {
      "The tower has no floor {floor}."
    }

    expect session.respond("trips {floor}") == expected
  }
}
