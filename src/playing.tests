// Helpers and ready-made games for the tests that play through a Session.
import ./command { Verb }
import ./session { Session }

// Gives orders that all have to be accepted.
pub fn give_all(edit session: Session, lines: [Str]) {
  for line in lines {
    orders_before = session.earlier.size
    _ = session.respond(line)
    expect session.earlier.size == orders_before + 1
  }
}

// Returns the reply to an order, which has to change nothing and leave nothing to undo.
pub fn refusal_of(edit session: Session, line: Str) -> Text {
  before = copy session
  reply = session.respond(line)
  expect session == before
  reply
}

pub fn bays(session: Session, floor: Size) -> Int { session.game.tower.free_bays(floor) }

// Returns a game with shafts A to J, Crane Clinic on floor 1 and Mensah Software on 2 to 4.
pub fn cramped() -> Session {
  var session = Session(1, 20)
  give_all(edit session, ["sign 1 1", "sign 5 2", "local G-4"])
  for _ in 0..5 { _ = session.respond("next") }
  for _ in 0..8 { give_all(edit session, ["express 1-2"]) }
  expect (session.game.year, session.game.cash) == (6, 1_652_800)
  expect (bays(session, 1), bays(session, 2)) == (2, 2)
  session
}

// A and B stop at G-4, C at G,16, D and E at 16-20, and F at G,17-20. Crane Clinic has floor 1, and
// Mensah Software has 2-4.
pub fn zoned() -> Session {
  var session = Session(1, 40)
  give_all(edit session, ["sign 1 1", "sign 5 2", "local G-4"])
  for _ in 0..25 { _ = session.respond("next") }
  give_all(edit session, [
    "build 16", "lobby 16", "express G,16", "local 16-20", "local 16-20", "local G,17-20",
  ])
  session
}

// Returns the rest of the first row that begins with this label.
pub fn row(reply: Str, label: Str) -> List<Text> {
  rows = reply.lines().filter_map(line => line.trim().strip_prefix("{label}  "))
  rows[0].words().map(word => Text(word))
}

// Reads the amount that follows a label.
pub fn amount_after(reply: Str, label: Str) -> Int? {
  word = try (try reply.cut_text(label).1).words().first()
  word.replace("$", "").replace(",", "").trim_suffix(".").to_int()
}

pub type Small = Int where 0 <= it <= 6
pub type ShaftIndex = Int where 0 <= it <= 2

// A line that's well formed, though the game may refuse it.
pub data Typed { verb: Verb, a: Small, b: Small, shaft: ShaftIndex }

pub fn Typed.line(self) -> Text {
  letter = ["A", "B", "C"][@shaft]
  operands = match @verb {
    :build | :lobby | :unlobby | :evict | :trips => "{@a}"
    :local | :express => "{@a}-{@b}"
    :serve => "{letter} {@a},{@b}"
    :remove => letter
    :sign | :move | :route => "{@a} {@b}"
    else => ""
  }

  "{@verb.name} {operands}"
}
