import ./playing { give_all, refusal_of, zoned }

test "route gives the quickest way in the tower as it stands, and undo passes over it" {
  var session = zoned()
  by_16 = "G to 20 in 1m01s: ride C to 16, ride D,E to 20."
  before = copy session
  expect session.respond("route G 20") == by_16
  expect session.respond("route 3 18")
    == "3 to 18 in 1m30s: ride A,B to G, ride C to 16, ride D,E to 18."
  expect session.respond("route 17 20") == "17 to 20 in 10s: ride D,E,F to 20."
  expect session == before

  // Ties go to the fewest rides, and then to the lower change.
  give_all(edit session, ["remove E"])
  expect session.respond("route G 20") == "G to 20 in 1m06s: ride F to 20."
  expect session.respond("undo") == "Undone."
  expect session.respond("route G 20") == by_16
  give_all(edit session, ["remove F", "lobby 17", "express G,17"])
  expect session.respond("route G 20") == by_16
}

test "route says when staff would walk instead" {
  var session = zoned()
  expect session.respond("route 1 G") == "1 to G in 9s: ride A,B to G."
  give_all(edit session, ["remove B"])
  expect session.respond("route 1 G") == "1 to G in 13s: ride A to G.\nStaff walk, in 10s."
  expect session.respond("route G 1") == "G to 1 in 13s: ride A to 1."
  give_all(edit session, ["serve A G-5"])
  expect session.respond("route G 1") == "G to 1 in 15s: ride A to 1.\nStaff walk, in 15s."
}

test "route refuses mistakes as other commands do" {
  var session = zoned()
  for line in ["route 4 4", "route G 0"] {
    expect refusal_of(edit session, line) == "Name two different floors."
  }

  for line in ["route G 21", "route 21 21"] {
    expect refusal_of(edit session, line) == refusal_of(edit session, "lobby 21")
  }

  expect refusal_of(edit session, "route x 1") == refusal_of(edit session, "lobby x")
  for line in ["route", "route G", "route G 1 2"] {
    expect refusal_of(edit session, line).starts_with("Usage: route FROM TO (")
  }
}
