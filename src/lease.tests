import ./sample { tower_of }

fn two_floors_at(floor: Floor) -> Lease {
  Lease { tenant: Tenant { ..Tenant.typical("Voss", :law), floors: 2, rate: 10_000 }, floor }
}

test "rent goes by height, and by the bays that shafts leave" {
  tower = tower_of(12, [(:express, [0, 10])])
  expect two_floors_at(10).full_rent(tower) == 18 * 14_000 + 20 * 14_400
}

test "a lease needs floors that exist and are empty" {
  tower = Tower(6)
  var roll = RentRoll()
  roll.sign(two_floors_at(3), tower)
  expect roll.sign(two_floors_at(2), tower) fails LeaseProblem.already_let(3)
  expect roll.sign(two_floors_at(4), tower) fails LeaseProblem.already_let(4)
  expect roll.sign(two_floors_at(0), tower) fails LeaseProblem.on_the_ground
  expect roll.sign(two_floors_at(6), tower) fails Misfit.no_such_floor(7)
  expect roll.end(5) fails LeaseProblem.not_let

  expect roll.end(4).floor == 3
  roll.sign(two_floors_at(2), tower)
}
