import ./sample { every_floor, lease_of, roll_of, tower_of }
import ./shaft { Floor, Model, Stops }
import ./verdict { Experience }

// Each floor has 38 staff and 38 visitors. One law firm is on floor 1, and another on 2 to 4.
fn year_with(stops: Stops) -> Statement {
  tower = tower_of(4, [(:local, stops)])
  draw_up(tower, roll_of(tower, [lease_of(1, :law), lease_of(2, :law, floors: 3)]), 1)
}

test "a tenant with several floors counts the trips to and from all of them" {
  year = year_with([0, 1, 2, 3, 4])

  // With one car and no canteen, a trip is one ride or a walk, and its floors show whose it was.
  rides = day.all_rides(year.trips)
  for account in year.accounts {
    own = rides.filter(ride => account.lease.covers(max(ride.call.from, ride.call.to)))
    slow = own.count(ride => ride.arrived_at - ride.call.made_at > 100s)
    walks = year.trips.count(
      trip => trip.outcome is :walked(walk) and account.lease.covers(max(walk.from, trip.to))
    )
    expect walks > 0 and account.experience == Experience { made: own.size + walks, slow }
  }
}

test "one floor with no way to it costs the rent of the whole lease, and of no other" {
  year = year_with(each([0, 1, 3, 4], [0, 1, 2, 4]))
  expect year.accounts.map(account => Int(account.experience.turned_away)) == [0, 76]
  expect year.accounts.map(account => Int(account.rent)) == [19 * 15_600, 0]
}

test "one slow car to every floor doesn't spoil a contented tower with two lobbies" {
  set_time_limit(120s)
  var shafts = List<(Model, Stops)>()
  for _ in 0..4 {
    for bottom in [0, 16, 32] { shafts.push((:local, every_floor(bottom + 15)[bottom..])) }
  }

  for lobby in [16, 16, 32, 32] { shafts.push((:express, [0, lobby])) }
  if each(false, true) { shafts.push((:local, every_floor(47))) }

  tower = tower_of(47, shafts, [16, 32])
  roll = roll_of(tower, every_floor(47)[1..].map(floor => lease_of(floor, :studio)))
  expect draw_up(tower, roll, 1).accounts.all(account => account.verdict == :content)
}
