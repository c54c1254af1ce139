import ./people { Errand, Person }
import ./sample { roll_of, tower_of }

test "a tenant's own trips, with each ride of the slowest" {
  tower = tower_of(12, [(:express, [0, 10]), (:local, [10, 12])], [10])
  up = Errand { purpose: :arriving, to: 12, not_before: 9h }
  lawyer = Person { tenant: 12, errands: [up, Errand { purpose: :leaving, to: 0, stay: 8h }] }
  neighbor = Person { tenant: 10, errands: [Errand { ..up, to: 10, not_before: 8h }] }
  trips = day.play(tower, [lawyer, neighbor])
  accounts = roll_of(tower, [(12, :law)]).leases.map(lease => verdict.settle(lease, 0, trips))
  statement = Statement { tower, trips, accounts, rent: 0, upkeep: 0 }

  expect write(statement, 11) == "Nobody rented that floor on that day.\n"
  expect write(statement, 12) == """
    Legal (12) expects trips within 1m40s.
                    Trips  Slow  Avg wait  Door to door
    coming to work      1    0%        0s           29s
    going home          1    0%       17s           46s
    The slowest began at 17:00, and took 46s:
      waited 6s on 12, rode B to 10 in 10s
      waited 11s on 10, rode A to G in 14s

    """
}
