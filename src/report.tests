import ./lease { Lease }
import ./sample { lease_of, person_for, roll_of, tower_of, trips_of, walks_of }
import ./tower { Tower }

// Twelve people go up at once, and the thirteenth waits 39s for the car. An hour later the car
// is at the bottom, so twelve wait 4.5s for it, and the last, who calls 28s after them, waits
// 15.5s.
test "a whole statement, for a day that can be worked out by hand" {
  tower = tower_of(4, [(:local, [0, 1])])
  roll = roll_of(tower, [lease_of(4, :clinic), lease_of(1, :law, floors: 2, patience: 40s)])

  // They're visitors, so none of them walks.
  people =
    List.filled(13, person_for(1, 1h, :visitor)) + List.filled(2, person_for(4, 1h, :visitor))
  trips = day.play(tower, people)
  accounts = roll.leases.map(lease => verdict.settle(lease, 1000, trips))
  expect write(Statement { tower, trips, accounts, rent: 1000, upkeep: 1500 }) == """
    Floor  Calls  Avg wait  Longest  Tenant       Slow trips    Rent  Mood
        4      0         -        -  Voss Clinic           -      $0  SHUT OUT
        3      0         -        -  (vacant)
        2      0         -        -  Voss Legal           4%  $1,000  content
        1     13        5s      15s    "
        G     13        3s      39s

    Shaft  Car    Stops  Riders  Avg wait  Longest
        A  local  G-1        26        4s      39s

    Leaving in disgust:
      Voss Clinic (4): "2 of our people had no way to get upstairs."

    Rent collected   $1,000
    Upkeep          -$1,500
    Profit            -$500

    """
}

expect slow_share(Experience { made: 1000, slow: 101 }) == "11%"

test "the statement shows each unhappy tenant's rent, and names only those who are leaving" {
  tower = Tower(3)
  leases = roll_of(tower, [lease_of(1, :law), lease_of(2, :clinic), lease_of(3, :studio)]).leases
  trips = trips_of(1, 3, 1h)
    + trips_of(2, 2, 1h)
    + trips_of(3, 1, 1h)
    + leases.flat_map(lease => trips_of(lease.floor, 7, 1s))
  accounts = leases.map(
    lease => verdict.settle(Lease { ..lease, is_grumbling: lease.floor == 2 }, 1000, trips)
  )
  expect write(Statement { tower, trips, accounts, rent: 2300, upkeep: 300 }) == """
    Floor  Calls  Avg wait  Longest  Tenant       Slow trips  Rent  Mood
        3      0         -        -  Voss Studio         13%  $900  grumbling
        2      0         -        -  Voss Clinic         23%  $900  FED UP
        1      0         -        -  Voss Legal          30%  $500  DISGUSTED
        G     27        0s       0s

    Leaving in disgust:
      Voss Clinic (2): "2 of our 9 trips took over 2m00s. We told you last year."
      Voss Legal (1): "3 of our 10 trips took over 1m40s."

    Rent collected  $2,300
    Upkeep           -$300
    Profit          $2,000

    """
}

test "walks add a line under the shafts, and no call, wait or rider" {
  tower = tower_of(1, [(:local, [0, 1])])
  riding = Statement { tower, trips: trips_of(1, 3, 1m), accounts: [], rent: 0, upkeep: 0 }
  expect write(Statement { ..riding, trips: riding.trips + walks_of(1, 62, 15s) })
    == write(riding).replace("\n\nNobody", "\nTrips by the stairs: 62\n\nNobody")
}
