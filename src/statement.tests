import ./playing { amount_after, cramped, give_all, refusal_of, row, zoned }
import ./sample { every_floor, lease_of, roll_of, tower_of }
import ./session { Session }
import ./shaft { Floor, Model, Stops }
import ./verdict { Experience }

// Each floor has 38 staff and 38 visitors. One law firm is on floor 1, and another on 2 to 4.
fn year_with(stops: Stops) -> Statement {
  tower = tower_of(4, [(:local, stops)])
  draw_up(tower, roll_of(tower, [lease_of(1, :law), lease_of(2, :law, floors: 3)]), 1)
}

test "a tenant with several floors counts the trips to and from all of them" {
  year = year_with([0, 1, 2, 3, 4])

  // With one car and no canteen, a trip is one ride or a walk, and its floors show whose it was.
  rides = day.all_rides(year.trips)
  for account in year.accounts {
    own = rides.filter(ride => account.lease.covers(max(ride.call.from, ride.call.to)))
    slow = own.count(ride => ride.arrived_at - ride.call.made_at > 100s)
    walks = year.trips.count(
      trip => trip.outcome is :walked(walk) and account.lease.covers(max(walk.from, trip.to))
    )
    expect walks > 0 and account.experience == Experience { made: own.size + walks, slow }
  }
}

test "one floor with no way to it costs the rent of the whole lease, and of no other" {
  year = year_with(each([0, 1, 3, 4], [0, 1, 2, 4]))
  expect year.accounts.map(account => Int(account.experience.turned_away)) == [0, 76]
  expect year.accounts.map(account => Int(account.rent)) == [19 * 15_600, 0]
}

test "one slow car to every floor doesn't spoil a contented tower with two lobbies" {
  set_time_limit(120s)
  var shafts = List<(Model, Stops)>()
  for _ in 0..4 {
    for bottom in [0, 16, 32] { shafts.push((:local, every_floor(bottom + 15)[bottom..])) }
  }

  for lobby in [16, 16, 32, 32] { shafts.push((:express, [0, lobby])) }
  if each(false, true) { shafts.push((:local, every_floor(47))) }

  tower = tower_of(47, shafts, [16, 32])
  roll = roll_of(tower, every_floor(47)[1..].map(floor => lease_of(floor, :studio)))
  expect draw_up(tower, roll, 1).accounts.all(account => account.verdict == :content)
}

test "with one slow car, floor 1's staff walk and its visitors ride" {
  var session = zoned()
  give_all(edit session, ["evict 2", "remove B", "serve A G-20"])
  trial = session.respond("trial")
  expect [row(trial, "G")[0], row(trial, "1")[0], row(trial, "A")[2]] == ["176", "176", "352"]

  trips = session.respond("trips 1")
  expect row(trips, "coming to work") == ["24", "24", "0", "0%", "-", "15s"]
  expect row(trips, "going home") == ["24", "24", "0", "0%", "-", "10s"]
  expect row(trips, "visitors")[..3] == ["352", "0", "0"]

  lunches = amount_after(trips, "lunch") else panic("some go out to lunch")
  expect row(trips, "lunch")[1..3] == ["{lunches}", "0"]
  expect amount_after(trial, "Trips by the stairs:") == 24 + lunches + 24
}

test "the stairs don't save a firm that's one floor past the last stop" {
  var session = zoned()
  expect session.respond("route 4 5") == "There's no way from 4 to 5."
  give_all(edit session, ["sign 1 5"])
  expect session.respond("trial").contains(" $0  SHUT OUT\n")
}

test "a tenant who is shut out of its one bay pays nothing, leaves and costs a star" {
  var session = cramped()
  give_all(edit session, ["local 1-2", "serve A,B G,2-4"])
  expect session.game.reputation == 5

  reply = session.respond("next")
  expect reply.contains("Crane Clinic (1): \"13 of our people had no way to get upstairs.\"")
  expect reply.contains(" $0  SHUT OUT\n")
  expect session.game.roll.on_floor(1) is none and session.game.reputation == 4
}

test "the statement names who is leaving, and their floor is free next year" {
  var session = Session(1, 20)
  give_all(edit session, ["sign 1 1", "sign 4 4", "serve A G-3"])
  year = session.respond("next")
  expect year.contains("  Zhou Studio (4): \"80 of our people had no way to get upstairs.\"\n")
  expect year.contains("Rent collected   $276,640\n")
  expect refusal_of(edit session, "evict 4") == "Nobody rents that floor."
}
