import ./playing { give_all, refusal_of, row, zoned }
import ./session { Session }

test "a new shaft takes the first free letter, and is announced by it" {
  var session = Session(1, 20)
  give_all(edit session, ["local G-2", "remove A"])
  expect session.respond("local G-3").starts_with("Shaft A is built.")
}

test "a new shaft takes rent from the floors that it passes" {
  var session = Session(1, 20)
  expect session.respond("sign 1 1").starts_with("Crane Clinic takes 1 at $276,640 a year.")
  expect session.respond("express G,4").ends_with("It takes space that paid $29,120 a year.")
  expect session.respond("tenants").contains("    1  Crane Clinic   $247,520")
  expect session.respond("remove B").ends_with("The space it frees will pay $29,120 a year.")
  give_all(edit session, ["evict 1"])
  expect session.respond("tenants") == "You have no tenants."
}

test "a lobby takes rent from a let floor, and a firm that's evicted can't be signed again" {
  var session = Session(1, 20)
  give_all(edit session, ["sign 5 2"])
  expect session.respond("lobby 3")
    == "People can now change cars on floor 3. That cost $250,000. "
      + "It takes space that paid $36,960 a year."
  expect session.respond("unlobby 3")
    == "Floor 3 is all offices again. The space it frees will pay $36,960 a year."
  expect session.respond("evict 3") == "Mensah Software has moved out. That cost $360,000."
  expect refusal_of(edit session, "sign 5 2") == "There's no offer 5."
}

test "a trial lists shafts by their floors, serve by their letters, and remove as they were typed" {
  var session = Session(1, 20)
  give_all(edit session, ["local 2-4", "express G,4", "local G-2", "sign 5 2"])
  shafts = session.respond("trial")
    .lines()
    .filter(line => line.contains("local") or line.contains("express"))
  expect shafts.map(line => Text(line.trim()[..1])) == ["D", "A", "C", "B"]
  expect session.respond("serve c,b G,3-4")
    == "B now stops at G,3-4. C now stops at G,3-4. That cost $24,000."
  expect session.respond("remove d,b")
    == "Removed D, B. The space it frees will pay $48,840 a year."
}

test "a move is paid for at once, and trips keeps the old floors until a new day is played" {
  var session = zoned()
  expect session.game.cash == 5_704_000
  (trips, statement) = (session.respond("trips 1"), session.respond("statement"))
  (offers, reputation) = (session.respond("offers"), session.game.reputation)
  expect session.respond("move 1 20")
    == "Crane Clinic moves from 1 to 20, and its rent goes from $218,400 to $428,400 a year. "
      + "That cost $100,000."
  expect session.game.cash == 5_604_000
  expect (session.respond("offers"), session.game.reputation) == (offers, reputation)

  tower = session.respond("tower")
  expect row(tower, "1").last() == "vacant" and row(tower, "20").last() == "Clinic"
  expect trips.starts_with("Crane Clinic (1) ") and session.respond("trips 1") == trips
  expect session.respond("trips 20") == "Nobody rented that floor on that day."
  expect session.respond("statement") == statement

  _ = session.respond("trial")
  moved = session.respond("trips 20")
  expect [row(moved, "coming to work")[0], row(moved, "visitors")[0]] == ["26", "374"]
}

test "any of a tenant's floors names it, and undo takes its move back" {
  var session = zoned()
  views = ["tower", "tenants", "trial"]
  before = views.map(view => session.respond(view))
  expect session.respond("move 3 16")
    == "Mensah Software moves from 2-4 to 16-18, and its rent goes from $554,400 to $852,280 a "
      + "year. That cost $300,000."
  expect session.respond("undo") == "Undone."
  expect session.game.cash == 5_704_000
  expect views.map(view => session.respond(view)) == before
}

test "a move can overlap the old floors, and warns of a new one that nobody can reach" {
  var session = zoned()
  expect session.respond("move 2 3")
    == "Mensah Software moves from 2-4 to 3-5, and its rent goes from $554,400 to $600,600 a year. "
      + "That cost $300,000.\nWarning: Mensah Software (3-5) has a floor that nobody can reach."

  trial = session.respond("trial")
  expect row(trial, "5").join(" ").contains("Mensah Software")
  expect row(trial, "5").join(" ").ends_with(" $0 SHUT OUT")
  expect row(trial, "2").last() == "(vacant)"
}

test "the floors that a tenant leaves can be moved to, or let" {
  var session = zoned()
  give_all(edit session, ["move 1 20"])
  expect session.respond("move 4 1")
    == "Mensah Software moves from 2-4 to 1-3, and its rent goes from $554,400 to $534,600 a year. "
      + "That cost $300,000."
  expect session.game.cash == 5_304_000
  give_all(edit session, ["sign 1 4"])
}

test "letting a floor that no car serves brings a warning, until one does" {
  var session = Session(1, 20)
  expect not session.respond("build").contains("Warning")
  expect session.respond("sign 1 5").lines()[1..]
    == ["Warning: Crane Clinic (5) has a floor that nobody can reach."]
  expect not session.respond("serve A G-5").contains("Warning")
}

test "the warning is for a tenant with even one floor cut off, and for no other" {
  var session = Session(1, 20)
  for line in ["sign 1 1", "sign 2 3"] { expect not session.respond(line).contains("Warning") }
  expect session.respond("serve A G-2,4")
    == "A now stops at G-2,4.\nWarning: Nakai Mutual (3-4) has a floor that nobody can reach."
}
