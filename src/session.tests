import ./audit { audit_rides }
import ./command { Verb }
import ./day

type Small = Int where 0 <= it <= 6
type ShaftIndex = Int where 0 <= it <= 2

// A line that's well formed, though the game may refuse it.
data Typed { verb: Verb, a: Small, b: Small, shaft: ShaftIndex }

fn Typed.line(self) -> Text {
  letter = ["A", "B", "C"][@shaft]
  operands = match @verb {
    :build | :lobby | :unlobby | :evict | :trips => "{@a}"
    :local | :express => "{@a}-{@b}"
    :serve => "{letter} {@a},{@b}"
    :remove => letter
    :sign | :move | :route => "{@a} {@b}"
    else => ""
  }

  "{@verb.name} {operands}"
}

// Reads the amount that follows a label.
fn amount_after(reply: Str, label: Str) -> Int? {
  word = try (try reply.cut_text(label).1).words().first()
  word.replace("$", "").replace(",", "").trim_suffix(".").to_int()
}

test "whatever the player does, cash follows what was printed" (seed: u8, lines: List<Typed>) {
  var session = Session(seed, 20)

  // Whatever the first offer is, there's room for it.
  expect session.respond("sign 1 1").contains(" takes ")
  var cash = session.game.cash
  var paid: List<Int> = [2_500_000 - cash]
  for typed in lines {
    if session.is_over() { return }

    orders_before = session.earlier.size
    reply = session.respond(typed.line())
    if typed.verb == :next {
      rent = amount_after(reply, "Rent collected") else panic("a statement has the rent")
      upkeep = amount_after(reply, "Upkeep") else panic("a statement has the upkeep")
      cash += rent + upkeep
      paid.clear()
      check_year(session.last_day else panic("a year was played"))
    } else if reply == "Undone." {
      cash += paid.pop() else panic("there was an order to undo")
    } else if session.earlier.size > orders_before {
      cost = amount_after(reply, "That cost ") else 0
      cash -= cost
      paid.push(cost)
      expect cash >= 0
    }

    expect session.game.cash == cash
  }
}

fn check_year(year: Statement) {
  audit_rides(year.tower, day.all_rides(year.trips))
  for account in year.accounts {
    for floor in account.lease.floors() {
      is_served = year.tower.shafts.any(shaft => shaft.stops.has(floor))
      if not is_served { expect account.rent == 0 }
    }
  }
}

test "any text gets an answer" (verb: Verb, rest: Text) {
  var session = Session(1, 20)
  expect not session.respond(each(rest, "{verb.name} {rest}")).is_empty()
}

// Gives orders that all have to be accepted.
fn Session.give_all(edit self, lines: [Str]) {
  for line in lines {
    orders_before = @earlier.size
    _ = @respond(line)
    expect @earlier.size == orders_before + 1
  }
}

// Returns the reply to an order, which has to change nothing and leave nothing to undo.
fn Session.refusal_of(edit self, line: Str) -> Text {
  before = self
  reply = @respond(line)
  expect self == before
  reply
}

fn Session.bays(self, floor: Size) -> Int { @game.tower.free_bays(floor) }

// Returns a game with shafts A to J, Crane Clinic on floor 1 and Mensah Software on 2 to 4.
fn cramped() -> Session {
  var session = Session(1, 20)
  session.give_all(["sign 1 1", "sign 5 2", "local G-4"])
  for _ in 0..5 { _ = session.respond("next") }
  for _ in 0..8 { session.give_all(["express 1-2"]) }
  expect (session.game.year, session.game.cash) == (6, 1_652_800)
  expect (session.bays(1), session.bays(2)) == (2, 2)
  session
}

const evict_crane =
  "That would leave no bays on floor 1. Crane Clinic would have to be evicted first."

const evict_mensah =
  "That would leave no bays on floor 2. Mensah Software would have to be evicted first."

test "a new shaft can't take a tenant's last bays, and undo passes over the refusal" {
  var session = cramped()
  expect session.refusal_of("express 1-2") == evict_crane
  expect session.respond("undo") == "Undone."
  expect session.game.tower.shafts.map(shaft => shaft.name()).join("") == "ABCDEFGHI"
  expect session.game.cash == 2_100_800
}

test "one bay is enough, and a shaft that doesn't fit at all is told so" {
  var session = cramped()
  session.give_all(["local 1-2"])
  expect (session.game.cash, session.bays(1), session.bays(2)) == (1_478_800, 1, 1)
  expect session.refusal_of("local 1-2") == evict_crane
  expect session.refusal_of("express 1-2") == "There's no room for that on floor 1."
}

test "longer shafts can't take the last bays on one of a tenant's floors" {
  var session = cramped()
  session.give_all(["local 3-4", "local 3-4"])
  expect session.refusal_of("serve K,L 2-4") == evict_mensah
  session.give_all(["serve K 2-4"])
  expect (session.game.cash, session.bays(2)) == (1_292_800, 1)
}

test "an order for several shafts is judged by all that it would do" {
  var session = cramped()
  session.give_all(["local 2-3", "local 3-4", "local 3-4"])
  expect (session.bays(1), session.bays(2)) == (2, 1)

  // L takes the last bay on floor 2. Then K takes the last on floor 1, but M doesn't fit.
  expect session.refusal_of("serve L 1-4") == evict_mensah
  expect session.refusal_of("serve L,K 1-4") == evict_crane
  expect session.refusal_of("serve L,M 1-4") == "There's no room for that on floor 2."
}

test "a lobby can't take a tenant's last bays" {
  var session = cramped()
  session.give_all(["remove J", "local 1-2"])
  expect session.bays(2) == 3
  expect session.refusal_of("lobby 2") == evict_mensah
  session.give_all(["remove J", "lobby 2"])
  expect (session.game.cash, session.bays(2)) == (1_228_800, 1)
}

test "a vacant floor can give up all its bays, and then can't be let" {
  var session = cramped()
  session.give_all(["evict 1", "express G-1"])
  expect session.bays(1) == 0
  expect session.refusal_of("sign 1 1") == "Floor 1 has no bays to let."
  session.give_all(["remove K"])
  expect session.respond("sign 1 1") == "Kwan Legal takes 1 at $30,160 a year. That cost $60,000."
  expect session.game.cash == 1_024_800
}

test "a firm needs a bay on each of the floors that it would take" {
  var session = cramped()
  session.give_all(["evict 1", "evict 2", "express 2-3"])
  expect (session.bays(1), session.bays(2), session.bays(3)) == (2, 0, 16)
  expect session.refusal_of("sign 2 1") == "Floor 2 has no bays to let."
  expect session.game.cash == 724_800
}

test "a tenant who is shut out of its one bay pays nothing, leaves and costs a star" {
  var session = cramped()
  session.give_all(["local 1-2", "serve A,B G,2-4"])
  expect session.game.reputation == 5

  reply = session.respond("next")
  expect reply.contains("Crane Clinic (1): \"13 of our people had no way to get upstairs.\"")
  expect reply.contains(" $0  SHUT OUT\n")
  expect session.game.roll.on_floor(1) is none and session.game.reputation == 4
}

// A and B stop at G-4, C at G,16, D and E at 16-20, and F at G,17-20. Crane Clinic has floor 1, and
// Mensah Software has 2-4.
fn zoned() -> Session {
  var session = Session(1, 40)
  session.give_all(["sign 1 1", "sign 5 2", "local G-4"])
  for _ in 0..25 { _ = session.respond("next") }
  session.give_all([
    "build 16", "lobby 16", "express G,16", "local 16-20", "local 16-20", "local G,17-20",
  ])
  session
}

// Returns the rest of the first row that begins with this label.
fn row(reply: Str, label: Str) -> List<Text> {
  rows = reply.lines().filter_map(line => line.trim().strip_prefix("{label}  "))
  rows[0].words().map(word => Text(word))
}

test "with one slow car, floor 1's staff walk and its visitors ride" {
  var session = zoned()
  session.give_all(["evict 2", "remove B", "serve A G-20"])
  trial = session.respond("trial")
  expect [row(trial, "G")[0], row(trial, "1")[0], row(trial, "A")[2]] == ["176", "176", "352"]

  trips = session.respond("trips 1")
  expect row(trips, "coming to work") == ["24", "24", "0", "0%", "-", "15s"]
  expect row(trips, "going home") == ["24", "24", "0", "0%", "-", "10s"]
  expect row(trips, "visitors")[..3] == ["352", "0", "0"]

  lunches = amount_after(trips, "lunch") else panic("some go out to lunch")
  expect row(trips, "lunch")[1..3] == ["{lunches}", "0"]
  expect amount_after(trial, "Trips by the stairs:") == 24 + lunches + 24
}

test "route gives the quickest way in the tower as it stands, and undo passes over it" {
  var session = zoned()
  by_16 = "G to 20 in 1m01s: ride C to 16, ride D,E to 20."
  before = copy session
  expect session.respond("route G 20") == by_16
  expect session.respond("route 3 18")
    == "3 to 18 in 1m30s: ride A,B to G, ride C to 16, ride D,E to 18."
  expect session.respond("route 17 20") == "17 to 20 in 10s: ride D,E,F to 20."
  expect session == before

  // Ties go to the fewest rides, and then to the lower change.
  session.give_all(["remove E"])
  expect session.respond("route G 20") == "G to 20 in 1m06s: ride F to 20."
  expect session.respond("undo") == "Undone."
  expect session.respond("route G 20") == by_16
  session.give_all(["remove F", "lobby 17", "express G,17"])
  expect session.respond("route G 20") == by_16
}

test "route says when staff would walk instead" {
  var session = zoned()
  expect session.respond("route 1 G") == "1 to G in 9s: ride A,B to G."
  session.give_all(["remove B"])
  expect session.respond("route 1 G") == "1 to G in 13s: ride A to G.\nStaff walk, in 10s."
  expect session.respond("route G 1") == "G to 1 in 13s: ride A to 1."
  session.give_all(["serve A G-5"])
  expect session.respond("route G 1") == "G to 1 in 15s: ride A to 1.\nStaff walk, in 15s."
}

test "the stairs don't save a firm that's one floor past the last stop" {
  var session = zoned()
  expect session.respond("route 4 5") == "There's no way from 4 to 5."
  session.give_all(["sign 1 5"])
  expect session.respond("trial").contains(" $0  SHUT OUT\n")
}

test "route refuses mistakes as other commands do" {
  var session = zoned()
  for line in ["route 4 4", "route G 0"] {
    expect session.refusal_of(line) == "Name two different floors."
  }

  for line in ["route G 21", "route 21 21"] {
    expect session.refusal_of(line) == session.refusal_of("lobby 21")
  }

  expect session.refusal_of("route x 1") == session.refusal_of("lobby x")
  for line in ["route", "route G", "route G 1 2"] {
    expect session.refusal_of(line).starts_with("Usage: route FROM TO (")
  }
}

test "a move is paid for at once, and trips keeps the old floors until a new day is played" {
  var session = zoned()
  expect session.game.cash == 5_704_000
  (trips, statement) = (session.respond("trips 1"), session.respond("statement"))
  (offers, reputation) = (session.respond("offers"), session.game.reputation)
  expect session.respond("move 1 20")
    == "Crane Clinic moves from 1 to 20, and its rent goes from $218,400 to $428,400 a year. "
      + "That cost $100,000."
  expect session.game.cash == 5_604_000
  expect (session.respond("offers"), session.game.reputation) == (offers, reputation)

  tower = session.respond("tower")
  expect row(tower, "1").last() == "vacant" and row(tower, "20").last() == "Clinic"
  expect trips.starts_with("Crane Clinic (1) ") and session.respond("trips 1") == trips
  expect session.respond("trips 20") == "Nobody rented that floor on that day."
  expect session.respond("statement") == statement

  _ = session.respond("trial")
  moved = session.respond("trips 20")
  expect [row(moved, "coming to work")[0], row(moved, "visitors")[0]] == ["26", "374"]
}

test "any of a tenant's floors names it, and undo takes its move back" {
  var session = zoned()
  views = ["tower", "tenants", "trial"]
  before = views.map(view => session.respond(view))
  expect session.respond("move 3 16")
    == "Mensah Software moves from 2-4 to 16-18, and its rent goes from $554,400 to $852,280 a "
      + "year. That cost $300,000."
  expect session.respond("undo") == "Undone."
  expect session.game.cash == 5_704_000
  expect views.map(view => session.respond(view)) == before
}

test "a move can overlap the old floors, and warns of a new one that nobody can reach" {
  var session = zoned()
  expect session.respond("move 2 3")
    == "Mensah Software moves from 2-4 to 3-5, and its rent goes from $554,400 to $600,600 a year. "
      + "That cost $300,000.\nWarning: Mensah Software (3-5) has a floor that nobody can reach."

  trial = session.respond("trial")
  expect row(trial, "5").join(" ").contains("Mensah Software")
  expect row(trial, "5").join(" ").ends_with(" $0 SHUT OUT")
  expect row(trial, "2").last() == "(vacant)"
}

test "the floors that a tenant leaves can be moved to, or let" {
  var session = zoned()
  session.give_all(["move 1 20"])
  expect session.respond("move 4 1")
    == "Mensah Software moves from 2-4 to 1-3, and its rent goes from $554,400 to $534,600 a year. "
      + "That cost $300,000."
  expect session.game.cash == 5_304_000
  session.give_all(["sign 1 4"])
}

test "move refuses what evict or sign would, and a tenant's own place" {
  var session = zoned()
  expect session.refusal_of("move 3 2") == "Mensah Software is already there."
  expect session.refusal_of("move 5 6") == "Nobody rents that floor."
  expect session.refusal_of("move G 6") == "Nobody rents that floor."
  expect session.refusal_of("move 1 G") == "The ground floor isn't for rent."
  expect session.refusal_of("move 1 3") == "Floor 3 is already let."
  expect session.refusal_of("move 2 1") == "Floor 1 is already let."
  expect session.refusal_of("move 2 19") == "The tower has no floor 21."
  expect session.refusal_of("move 1 99") == "The tower has no floor 99."
  for line in ["move", "move 1", "move 1 5 6"] {
    expect session.refusal_of(line).starts_with("Usage: move FROM TO (")
  }
}

test "a tenant can't move to a vacant floor that has no bays" {
  var session = cramped()
  session.give_all(["evict 1", "express G-1"])
  expect session.refusal_of("move 2 1") == "Floor 1 has no bays to let."
  session.give_all(["remove K", "move 2 1"])
}

test "moving there and back costs twice, and makes no difference to the year" {
  var session = zoned()
  var unmoved = copy session
  session.give_all(["move 1 20", "move 20 1"])
  expect session.game.cash == 5_504_000
  expect session.respond("next") == unmoved.respond("next")
}

// Returns a game in which floor 7 has a car to the offices, but no way from the street.
fn cut_off_at_7() -> Session {
  var session = Session(383, 20)
  session.give_all(["build 3", "serve A G-6", "local 1-7", "sign 2 1", "sign 3 3", "sign 4 6"])
  session
}

test "a canteen that's shut out serves nobody, and the year is as if its floor were vacant" {
  var session = cut_off_at_7(), vacant = cut_off_at_7()
  session.give_all(["sign 1 7"])
  (year, plain) = (session.respond("next"), vacant.respond("next"))
  expect row(year, "7").join(" ") == "0 - - Kessler Canteen - $0 SHUT OUT"
  for label in ["G", "1", "2", "3", "4", "5", "6", "A", "B", "Profit"] {
    expect row(year, label) == row(plain, label)
  }
}

test "a lobby that opens a way to that canteen brings its diners" {
  var session = cut_off_at_7()
  session.give_all(["sign 1 7", "lobby 1"])
  expect not session.respond("next").contains("SHUT OUT")

  year = session.last_day else panic("a year was played")
  expect year.trips.any(trip => trip.purpose == :lunch and trip.to == 7)
}

test "a canteen that's shut out takes no diners from another" {
  var session = Session(159, 20)
  session.give_all(["sign 4 1", "sign 1 2", "build 2", "local 5-2", "sign 3 6"])
  _ = session.respond("next")
  plain = session.respond("trial")
  session.give_all(["sign 1 5"])
  trial = session.respond("trial")
  expect row(trial, "5").join(" ") == "0 - - Voss Canteen - $0 SHUT OUT"
  expect row(trial, "1") == row(plain, "1") and row(trial, "1").has("Larkin")

  played = session.last_day else panic("a day was played")
  expect played.trips.any(trip => trip.purpose == :lunch and trip.to == 1)
}

// Returns the staff and visitors that `tenants` gives for the lease at this address.
fn Session.headcount(edit self, address: Str) -> List<Text> {
  row(@respond("tenants"), address)[5..7]
}

test "tenants counts the people on all of a tenant's floors, with the bays that they have now" {
  var session = Session(1, 20)
  session.give_all(["sign 1 1", "sign 5 2"])
  expect session.headcount("1") == ["29", "209"]
  expect session.headcount("2-4") == ["201", "21"]

  session.give_all(["build 2", "local G,5-6", "sign 2 5", "lobby 3"])
  expect session.headcount("1") == ["27", "198"]
  expect session.headcount("2-4") == ["179", "20"]
  expect session.headcount("5-6") == ["152", "38"]

  expect session.respond("remove B").contains("Nakai Mutual (5-6) has a floor that nobody can")
  expect session.headcount("5-6") == ["160", "40"]

  offers = session.respond("offers")
  expect row(offers, "3")[..6] == ["Jansen", "Telesales", "1", "$11,000", "3m05s", "120"]
  expect offers.ends_with("for each floor, before shafts take their share.")
}

test "whatever the player does, tenants shows the people who try to come in a trial" (
  seed: u8,
  lines: List<Typed>,
) {
  var session = Session(seed, 20)
  for line in ["sign 1 1", "build 2", "sign 2 4"] + lines.map(typed => typed.line()) {
    if not session.is_over() { _ = session.respond(line) }
  }

  // Those who have no way up are counted too, by the trip on which they're turned away.
  upward = session.game.trial().trips.filter(trip => trip.to != 0)
  for lease in copy session.game.roll.leases {
    own = upward.filter(trip => trip.lease_floor == lease.floor)
    staff = own.count(trip => trip.purpose == :arriving)
    visitors = own.count(trip => trip.purpose == :visiting)
    expect session.headcount(lease.address()) == ["{staff}", "{visitors}"]
  }
}

test "trips shows a floor that the latest day had, though it has been undone since" {
  var session = Session(1, 20)
  expect session.respond("trips 4") == "No day has been played yet. Try trial."
  expect session.respond("trips 5") == "The tower has no floor 5."

  session.give_all(["build 2", "serve A G-6", "sign 1 6"])
  _ = session.respond("trial")
  before = session.respond("trips 6")
  expect before.starts_with("Crane Clinic (6) expects trips within 1m50s.")
  for _ in 0..3 { expect session.respond("undo") == "Undone." }

  expect session.respond("trips 6") == before
  expect session.respond("trips 5") == "Nobody rented that floor on that day."
  expect session.respond("trips 7") == "The tower has no floor 7."
  expect session.refusal_of("sign 1 6") == "The tower has no floor 6."
  session.give_all(["build 3"])
  expect session.respond("trips 7") == "Nobody rented that floor on that day."
}

test "whatever is done or undone after a day, trips gives that day for every floor that it had" (
  seed: u8,
  undone: Small,
  lines: List<Typed>,
) {
  var session = Session(seed, 20)
  session.give_all(["build 1", "build 2", "serve A G-7", "sign 1 5"])
  _ = session.respond("trial")
  that_day = List.filled_by(8, floor => session.respond("trips {floor}"))

  for _ in 0..undone { _ = session.respond("undo") }
  for typed in lines.filter(each => each.verb is not :trial | :next) {
    _ = session.respond(typed.line())
  }

  for floor in 0..12 {
    expected = if floor < that_day.size {
      that_day[floor]
    } else if floor <= session.game.tower.height {
      "Nobody rented that floor on that day."
    } else {
      "The tower has no floor {floor}."
    }

    expect session.respond("trips {floor}") == expected
  }
}

test "a lobby is built once and taken out once, and nothing is refunded" {
  var session = Session(1, 20)
  expect session.respond("lobby 2") == "People can now change cars on floor 2. That cost $250,000."
  for line in ["lobby 2", "lobby G"] {
    expect session.refusal_of(line) == "People can already change cars there."
  }

  expect session.refusal_of("unlobby 3") == "There's no transfer lobby there."
  expect session.respond("unlobby 2") == "Floor 2 is all offices again."
  expect session.game.cash == 2_250_000
}

test "there's no statement until a year has ended" {
  var session = Session(1, 20)
  expect session.respond("statement") == "No year has ended yet."
}

test "a lobby takes rent from a let floor, and a firm that's evicted can't be signed again" {
  var session = Session(1, 20)
  session.give_all(["sign 5 2"])
  expect session.respond("lobby 3")
    == "People can now change cars on floor 3. That cost $250,000. "
      + "It takes space that paid $36,960 a year."
  expect session.respond("unlobby 3")
    == "Floor 3 is all offices again. The space it frees will pay $36,960 a year."
  expect session.respond("evict 3") == "Mensah Software has moved out. That cost $360,000."
  expect session.refusal_of("sign 5 2") == "There's no offer 5."
}

test "a trial lists shafts by their floors, serve by their letters, and remove as they were typed" {
  var session = Session(1, 20)
  session.give_all(["local 2-4", "express G,4", "local G-2", "sign 5 2"])
  shafts = session.respond("trial")
    .lines()
    .filter(line => line.contains("local") or line.contains("express"))
  expect shafts.map(line => Text(line.trim()[..1])) == ["D", "A", "C", "B"]
  expect session.respond("serve c,b G,3-4")
    == "B now stops at G,3-4. C now stops at G,3-4. That cost $24,000."
  expect session.respond("remove d,b")
    == "Removed D, B. The space it frees will pay $48,840 a year."
}

test "offers says so when they've all been signed" {
  var session = Session(1, 20)
  session.give_all([
    "sign 1 1", "sign 2 2", "sign 3 4", "evict 1", "sign 4 1", "evict 2", "evict 4", "sign 5 2",
  ])
  expect session.respond("offers") == "Nobody else wants space this year."
}

test "a canteen feeds others, in its offer and in its lease" {
  var session = Session(383, 20)
  hours = "06:40-07:20  feeds others"
  offers = session.respond("offers")
  expect row(offers, "1")[..2] == ["Kessler", "Canteen"] and row(offers, "1")[5..7] == ["16", "10"]
  expect offers.lines()[1].ends_with(hours)

  session.give_all(["sign 1 1"])
  tenants = session.respond("tenants")
  expect row(tenants, "1")[..3] == ["Kessler", "Canteen", "$108,680"]
  expect session.headcount("1") == ["16", "9"] and tenants.ends_with(hours)
}

test "a mistake is explained, and a control character is never repeated" {
  var session = Session(1, 20)
  expect session.refusal_of("local G-x")
    == "Write a floor as G or a number, and several as in G,4,7-12."
  expect session.refusal_of("local 3") == "A car needs at least two floors to stop at."
  expect session.refusal_of("remove ,") == "Name at least one shaft, by its letter."
  expect session.refusal_of("remove \u{1B}") == "There's no shaft \u{FFFD}."
}
