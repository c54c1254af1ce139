import ./audit { audit_rides }
import ./command { Verb }
import ./day

type Small = Int where 0 <= it <= 6
type ShaftIndex = Int where 0 <= it <= 2

// A line that's well formed, though the game may refuse it.
data Move { verb: Verb, a: Small, b: Small, shaft: ShaftIndex }

fn Move.line(self) -> Text {
  letter = ["A", "B", "C"][@shaft]
  operands = match @verb {
    :build | :lobby | :unlobby | :evict | :trips => "{@a}"
    :local | :express => "{@a}-{@b}"
    :serve => "{letter} {@a},{@b}"
    :remove => letter
    :sign => "{@a} {@b}"
    else => ""
  }

  "{@verb.name} {operands}"
}

// Reads the amount that follows a label.
fn amount_after(reply: Str, label: Str) -> Int? {
  word = try (try reply.cut_text(label).1).words().first()
  word.replace("$", "").replace(",", "").trim_suffix(".").to_int()
}

test "whatever the player does, cash follows what was printed" (seed: u8, moves: List<Move>) {
  var session = Session(seed, 20)

  // Whatever the first offer is, there's room for it.
  expect session.respond("sign 1 1").contains(" takes ")
  var cash = session.game.cash
  var paid: List<Int> = [2_500_000 - cash]
  for move in moves {
    if session.is_over() { return }

    orders_before = session.earlier.size
    reply = session.respond(move.line())
    if move.verb == :next {
      rent = amount_after(reply, "Rent collected") else panic("a statement has the rent")
      upkeep = amount_after(reply, "Upkeep") else panic("a statement has the upkeep")
      cash += rent + upkeep
      paid.clear()
      check_year(session.last_day else panic("a year was played"))
    } else if reply == "Undone." {
      cash += paid.pop() else panic("there was an order to undo")
    } else if session.earlier.size > orders_before {
      cost = amount_after(reply, "That cost ") else 0
      cash -= cost
      paid.push(cost)
      expect cash >= 0
    }

    expect session.game.cash == cash
  }
}

fn check_year(year: Statement) {
  audit_rides(year.tower, day.all_rides(year.trips))
  for account in year.accounts {
    for floor in account.lease.floors() {
      is_served = year.tower.shafts.any(shaft => shaft.stops.has(floor))
      if not is_served and year.tower.free_bays(floor) > 0 { expect account.rent == 0 }
    }
  }
}

test "any text gets an answer" (verb: Verb, rest: Text) {
  var session = Session(1, 20)
  expect not session.respond(each(rest, "{verb.name} {rest}")).is_empty()
}
