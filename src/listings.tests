import ./playing { Typed, give_all, row }
import ./session { Session }

// Returns a line's words, without the spaces that line up its columns.
fn words_on_line(listing: Str, index: Size) -> Text {
  listing.lines()[index].words().list().join(" ")
}

// Returns the staff and visitors that `tenants` gives for the lease at this address.
fn headcount(edit session: Session, address: Str) -> List<Text> {
  row(session.respond("tenants"), address)[5..7]
}

test "an offer shows the firm's own terms and habits, and so does its lease" {
  game = Game(1, 20)
  firm = game.offers[2]
  expect (firm.trade, firm.floors, firm.rate, firm.patience) == (:insurer, 2, 10_000, 160s)
  expect firm.habits.arrival == Around { time: 8h + 30m, spread: 25m }
  expect firm.habits.lunch.time == 12h + 15m

  (terms, hours) = ("$10,000 2m40s", "08:05-08:55 60% near 12:15")
  expect words_on_line(offers(game), 2) == "2 Nakai Mutual 2 {terms} 80 20 {hours}"

  signed = game.after(:sign(1, 1)).after(:sign(2, 3))
  expect words_on_line(tenants(signed), 1) == "3-4 Nakai Mutual $433,200 {terms} 152 38 {hours}"
  expect words_on_line(tenants(signed), 2).starts_with("1 Crane Clinic $276,640 ")
  expect words_on_line(offers(signed), 1).starts_with("3 Jansen Telesales ")
}

test "offers says so when they've all been signed" {
  var session = Session(1, 20)
  give_all(edit session, [
    "sign 1 1", "sign 2 2", "sign 3 4", "evict 1", "sign 4 1", "evict 2", "evict 4", "sign 5 2",
  ])
  expect session.respond("offers") == "Nobody else wants space this year."
}

test "a canteen feeds others, in its offer and in its lease" {
  var session = Session(383, 20)
  hours = "06:40-07:20  feeds others"
  offers = session.respond("offers")
  expect row(offers, "1")[..2] == ["Kessler", "Canteen"] and row(offers, "1")[5..7] == ["16", "10"]
  expect offers.lines()[1].ends_with(hours)

  give_all(edit session, ["sign 1 1"])
  tenants = session.respond("tenants")
  expect row(tenants, "1")[..3] == ["Kessler", "Canteen", "$108,680"]
  expect headcount(edit session, "1") == ["16", "9"] and tenants.ends_with(hours)
}

test "tenants counts the people on all of a tenant's floors, with the bays that they have now" {
  var session = Session(1, 20)
  give_all(edit session, ["sign 1 1", "sign 5 2"])
  expect headcount(edit session, "1") == ["29", "209"]
  expect headcount(edit session, "2-4") == ["201", "21"]

  give_all(edit session, ["build 2", "local G,5-6", "sign 2 5", "lobby 3"])
  expect headcount(edit session, "1") == ["27", "198"]
  expect headcount(edit session, "2-4") == ["179", "20"]
  expect headcount(edit session, "5-6") == ["152", "38"]

  expect session.respond("remove B").contains("Nakai Mutual (5-6) has a floor that nobody can")
  expect headcount(edit session, "5-6") == ["160", "40"]

  offers = session.respond("offers")
  expect row(offers, "3")[..6] == ["Jansen", "Telesales", "1", "$11,000", "3m05s", "120"]
  expect offers.ends_with("for each floor, before shafts take their share.")
}

test "whatever the player does, tenants shows the people who try to come in a trial" (
  seed: u8,
  lines: List<Typed>,
) {
  var session = Session(seed, 20)
  for line in ["sign 1 1", "build 2", "sign 2 4"] + lines.map(typed => typed.line()) {
    if not session.is_over() { _ = session.respond(line) }
  }

  // Those who have no way up are counted too, by the trip on which they're turned away.
  upward = session.game.trial().trips.filter(trip => trip.to != 0)
  for lease in copy session.game.roll.leases {
    own = upward.filter(trip => trip.lease_floor == lease.floor)
    staff = own.count(trip => trip.purpose == :arriving)
    visitors = own.count(trip => trip.purpose == :visiting)
    expect headcount(edit session, lease.address()) == ["{staff}", "{visitors}"]
  }
}
