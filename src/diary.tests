import ./car { Call }
import ./people { Errand, Person }
import ./sample { lease_of, person_for, tower_of, trips_of, walks_of }

test "a tenant's own trips, with each ride of the slowest" {
  tower = tower_of(12, [(:express, [0, 10]), (:local, [10, 12])], [10])
  early = Errand { purpose: :arriving, to: 10, not_before: 8h }
  trips = day.play(tower, [person_for(12, 8h), Person { lease_floor: 10, errands: [early] }])
  accounts: List<verdict.Account> = [verdict.settle(lease_of(12, :law), 0, trips)]
  statement = Statement { tower, trips, accounts, rent: 0, upkeep: 0 }

  expect write(statement, 11) == "Nobody rented that floor on that day.\n"
  expect write(statement, 12) == """
    Voss Legal (12) expects trips within 1m40s.
                    Trips  Walked  Changed  Slow  Avg wait  Door to door
    coming to work      1       0        1    0%        0s           29s
    going home          1       0        1    0%       17s           46s
    The slowest began at 17:00, and took 46s:
      waited 6s on 12, rode B to 10 in 10s
      waited 11s on 10, rode A to G in 14s

    """
}

test "any of a tenant's floors shows who was turned away, and which kinds of trip were slow" {
  tower = tower_of(3, [(:local, [0, 1])])
  lease = lease_of(1, :law, floors: 2)
  stranded = Trip { lease_floor: 1, purpose: :visiting, to: 2, outcome: :no_way }
  lunches = trips_of(1, 2, 10s).map(trip => Trip { ..trip, purpose: :lunch })
  trips = trips_of(1, 3, 1m) + trips_of(1, 1, 5m) + lunches + [stranded]
  accounts: List<verdict.Account> = [verdict.settle(lease, 0, trips)]

  expect write(Statement { tower, trips, accounts, rent: 0, upkeep: 0 }, each(1, 2)) == """
    Voss Legal (1-2) expects trips within 1m40s.
    1 of its people had no way to get upstairs.
                    Trips  Walked  Changed  Slow  Avg wait  Door to door
    coming to work      4       0        0   25%        0s         2m00s
    lunch               2       0        0    0%        0s           10s
    The slowest began at 09:00, and took 5m00s:
      waited 0s on G, rode A to 1 in 5m00s

    """
}

test "walks count in the time from door to door, but not in the wait" {
  tower = tower_of(2, [(:local, [0, 2])])
  call = Call { person: 0, from: 0, to: 2, made_at: 9h }
  ride = Ride { shaft: 0, call, boarded_at: 9h + 8s, arrived_at: 9h + 18s }
  trips = walks_of(2, 3, 30s)
    + walks_of(2, 1, 20s).map(trip => Trip { ..trip, purpose: :leaving })
    + [Trip { lease_floor: 2, purpose: :arriving, to: 2, outcome: :rode([ride]) }]
  accounts: List<verdict.Account> = [verdict.settle(lease_of(2, :law), 0, trips)]

  expect write(Statement { tower, trips, accounts, rent: 0, upkeep: 0 }, 2) == """
    Voss Legal (2) expects trips within 1m40s.
                    Trips  Walked  Changed  Slow  Avg wait  Door to door
    coming to work      4       3        0    0%        8s           27s
    going home          1       1        0    0%         -           20s
    The slowest began at 09:00, and took 30s:
      walked from G to 2 in 30s

    """
}
