// Orders that are refused. Several modules word the replies, and none may change the game.
import ./playing { bays, cramped, give_all, refusal_of, zoned }
import ./session { Session }

test "a mistake is explained, and a control character is never repeated" {
  var session = Session(1, 20)
  expect refusal_of(edit session, "local G-x")
    == "Write a floor as G or a number, and several as in G,4,7-12."
  expect refusal_of(edit session, "local 3") == "A car needs at least two floors to stop at."
  expect refusal_of(edit session, "remove ,") == "Name at least one shaft, by its letter."
  expect refusal_of(edit session, "remove \u{1B}") == "There's no shaft \u{FFFD}."
}

test "a refused order is explained, and changes nothing" {
  var session = Session(1, 20)
  expect refusal_of(edit session, "remove A,Q") == "There's no shaft Q."
  expect refusal_of(edit session, "build 50") == "That costs more than the $2,500,000 you have."
  expect refusal_of(edit session, "local G-5") == "The tower has no floor 5."
  expect session.respond("tower").ends_with("\n    G  A       street")
}

test "a lobby is built once and taken out once, and nothing is refunded" {
  var session = Session(1, 20)
  expect session.respond("lobby 2") == "People can now change cars on floor 2. That cost $250,000."
  for line in ["lobby 2", "lobby G"] {
    expect refusal_of(edit session, line) == "People can already change cars there."
  }

  expect refusal_of(edit session, "unlobby 3") == "There's no transfer lobby there."
  expect session.respond("unlobby 2") == "Floor 2 is all offices again."
  expect session.game.cash == 2_250_000
}

const evict_crane =
  "That would leave no bays on floor 1. Crane Clinic would have to be evicted first."

const evict_mensah =
  "That would leave no bays on floor 2. Mensah Software would have to be evicted first."

test "a new shaft can't take a tenant's last bays, and undo passes over the refusal" {
  var session = cramped()
  expect refusal_of(edit session, "express 1-2") == evict_crane
  expect session.respond("undo") == "Undone."
  expect session.game.tower.shafts.map(shaft => shaft.name()).join("") == "ABCDEFGHI"
  expect session.game.cash == 2_100_800
}

test "one bay is enough, and a shaft that doesn't fit at all is told so" {
  var session = cramped()
  give_all(edit session, ["local 1-2"])
  expect (session.game.cash, bays(session, 1), bays(session, 2)) == (1_478_800, 1, 1)
  expect refusal_of(edit session, "local 1-2") == evict_crane
  expect refusal_of(edit session, "express 1-2") == "There's no room for that on floor 1."
}

test "longer shafts can't take the last bays on one of a tenant's floors" {
  var session = cramped()
  give_all(edit session, ["local 3-4", "local 3-4"])
  expect refusal_of(edit session, "serve K,L 2-4") == evict_mensah
  give_all(edit session, ["serve K 2-4"])
  expect (session.game.cash, bays(session, 2)) == (1_292_800, 1)
}

test "an order for several shafts is judged by all that it would do" {
  var session = cramped()
  give_all(edit session, ["local 2-3", "local 3-4", "local 3-4"])
  expect (bays(session, 1), bays(session, 2)) == (2, 1)

  // L takes the last bay on floor 2. Then K takes the last on floor 1, but M doesn't fit.
  expect refusal_of(edit session, "serve L 1-4") == evict_mensah
  expect refusal_of(edit session, "serve L,K 1-4") == evict_crane
  expect refusal_of(edit session, "serve L,M 1-4") == "There's no room for that on floor 2."
}

test "a lobby can't take a tenant's last bays" {
  var session = cramped()
  give_all(edit session, ["remove J", "local 1-2"])
  expect bays(session, 2) == 3
  expect refusal_of(edit session, "lobby 2") == evict_mensah
  give_all(edit session, ["remove J", "lobby 2"])
  expect (session.game.cash, bays(session, 2)) == (1_228_800, 1)
}

test "a vacant floor can give up all its bays, and then can't be let" {
  var session = cramped()
  give_all(edit session, ["evict 1", "express G-1"])
  expect bays(session, 1) == 0
  expect refusal_of(edit session, "sign 1 1") == "Floor 1 has no bays to let."
  give_all(edit session, ["remove K"])
  expect session.respond("sign 1 1") == "Kwan Legal takes 1 at $30,160 a year. That cost $60,000."
  expect session.game.cash == 1_024_800
}

test "a firm needs a bay on each of the floors that it would take" {
  var session = cramped()
  give_all(edit session, ["evict 1", "evict 2", "express 2-3"])
  expect (bays(session, 1), bays(session, 2), bays(session, 3)) == (2, 0, 16)
  expect refusal_of(edit session, "sign 2 1") == "Floor 2 has no bays to let."
  expect session.game.cash == 724_800
}

test "move refuses what evict or sign would, and a tenant's own place" {
  var session = zoned()
  expect refusal_of(edit session, "move 3 2") == "Mensah Software is already there."
  expect refusal_of(edit session, "move 5 6") == "Nobody rents that floor."
  expect refusal_of(edit session, "move G 6") == "Nobody rents that floor."
  expect refusal_of(edit session, "move 1 G") == "The ground floor isn't for rent."
  expect refusal_of(edit session, "move 1 3") == "Floor 3 is already let."
  expect refusal_of(edit session, "move 2 1") == "Floor 1 is already let."
  expect refusal_of(edit session, "move 2 19") == "The tower has no floor 21."
  expect refusal_of(edit session, "move 1 99") == "The tower has no floor 99."
  for line in ["move", "move 1", "move 1 5 6"] {
    expect refusal_of(edit session, line).starts_with("Usage: move FROM TO (")
  }
}

test "a tenant can't move to a vacant floor that has no bays" {
  var session = cramped()
  give_all(edit session, ["evict 1", "express G-1"])
  expect refusal_of(edit session, "move 2 1") == "Floor 1 has no bays to let."
  give_all(edit session, ["remove K", "move 2 1"])
}
