import ./lease { Lease }
import ./people { Errand, Person }
import ./sample { roll_of, tower_of }
import ./tenant { Tenant }

fn crowd(floor: Floor, size: Size) -> List<Person> {
  up = Errand { purpose: :arriving, to: floor, not_before: 9h }
  List.filled(size, Person {
    tenant: floor,
    errands: [up, Errand { purpose: :leaving, to: 0, stay: 1h }],
  })
}

// Twelve people go up at once, and the thirteenth waits 39s for the car. An hour later the car
// is at the bottom, so twelve wait 4.5s for it, and the last, who calls 28s after them, waits
// 15.5s.
test "a whole statement, for a day that can be worked out by hand" {
  tower = tower_of(4, [(:local, [0, 1])])
  var roll = roll_of(tower, [(4, :clinic)])
  roll.sign(
    Lease { tenant: Tenant { ..Tenant.typical("Voss", :law), floors: 2, patience: 40s }, floor: 1 },
    tower,
  )
  trips = day.play(tower, crowd(1, 13) + crowd(4, 2))
  accounts = roll.leases.map(lease => verdict.settle(lease, 1000, trips))
  expect write(Statement { tower, trips, accounts, rent: 1000, upkeep: 1500 }) == """
    Floor  Calls  Avg wait  Longest  Tenant    Slow trips    Rent  Mood
        4      0         -        -  Clinic             -      $0  SHUT OUT
        3      0         -        -  (vacant)
        2      0         -        -  Voss              4%  $1,000  content
        1     13        5s      15s    "
        G     13        3s      39s

    Shaft  Car    Stops  Riders  Avg wait  Longest
        A  local  G-1        26        4s      39s

    Leaving in disgust:
      Clinic (4): "2 of our people had no way to get upstairs."

    Rent collected   $1,000
    Upkeep          -$1,500
    Profit            -$500

    """
}

expect slow_share(Experience { made: 1000, slow: 101 }) == "11%"
