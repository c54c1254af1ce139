import ./playing { give_all, row }
import ./sample { every_floor, tower_of }
import ./session { Session }

test "canteens are ranked by the time to reach them, through a transfer lobby too" {
  tower = tower_of(12, [(:express, [0, 7]), (:local, [7, 8, 10, 12]), (:local, [7, 9])], [7])
  expect canteens_near(tower, 10, [12, 11, 9, 8]) == [9, 8, 12]
  expect canteens_near(tower, 12, [11, 10, 9, 8]) == [10, 8, 9]
}

test "the stairs count, both to a canteen and to the street" {
  tower = tower_of(20, [(:local, every_floor(20))])
  expect canteens_near(tower, 9, [12, 11, 10, 8, 7]) == [8, 10, 7, 11, 12]

  // The street is 21s by express, and these canteens are over 30s by car.
  expect canteens_near(tower_of(20, [(:local, every_floor(20)[1..]), (:express, [0, 9])]), 9, [
    11, 7,
  ]) == [7]

  // It's 9s by car to the canteen, and the street is 10s on foot. Then it's 10s to both.
  for (top, near) in [(2, true), (3, false)] {
    shuttle = tower_of(20, [(:local, every_floor(20)[..2] + [20]), (:local, every_floor(top)[1..])])
    expect canteens_near(shuttle, 1, [2]).has(2) == near
  }
}

test "of two canteens that are as quick, people choose the lower" {
  expect canteens_near(tower_of(12, [(:local, every_floor(12))]), 9, each([6, 12], [12, 6]))
    == [6, 12]
}

test "a full canteen sends people on to the next, and then to the street" {
  tower = tower_of(9, [(:local, every_floor(9))])
  var canteens = Canteens { tower, meals: Map.of_pairs([(5, 1), (9, 2)]) }, booked = List<Floor>()
  choices = canteens.choices_from(8)
  for _ in 0..4 { booked.push(canteens.book_lunch(choices)) }
  expect booked == [9, 9, 5, 0]
}

// Returns a game in which floor 7 has a car to the offices, but no way from the street.
fn cut_off_at_7() -> Session {
  var session = Session(383, 20)
  give_all(edit session, [
    "build 3", "serve A G-6", "local 1-7", "sign 2 1", "sign 3 3", "sign 4 6",
  ])
  session
}

test "a canteen that's shut out serves nobody, and the year is as if its floor were vacant" {
  var session = cut_off_at_7(), vacant = cut_off_at_7()
  give_all(edit session, ["sign 1 7"])
  (year, plain) = (session.respond("next"), vacant.respond("next"))
  expect row(year, "7").join(" ") == "0 - - Kessler Canteen - $0 SHUT OUT"
  for label in ["G", "1", "2", "3", "4", "5", "6", "A", "B", "Profit"] {
    expect row(year, label) == row(plain, label)
  }
}

test "a lobby that opens a way to that canteen brings its diners" {
  var session = cut_off_at_7()
  give_all(edit session, ["sign 1 7", "lobby 1"])
  expect not session.respond("next").contains("SHUT OUT")

  year = session.last_day else panic("a year was played")
  expect year.trips.any(trip => trip.purpose == :lunch and trip.to == 7)
}

test "a canteen that's shut out takes no diners from another" {
  var session = Session(159, 20)
  give_all(edit session, ["sign 4 1", "sign 1 2", "build 2", "local 5-2", "sign 3 6"])
  _ = session.respond("next")
  plain = session.respond("trial")
  give_all(edit session, ["sign 1 5"])
  trial = session.respond("trial")
  expect row(trial, "5").join(" ") == "0 - - Voss Canteen - $0 SHUT OUT"
  expect row(trial, "1") == row(plain, "1") and row(trial, "1").has("Larkin")

  played = session.last_day else panic("a day was played")
  expect played.trips.any(trip => trip.purpose == :lunch and trip.to == 1)
}
