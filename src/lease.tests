import ./sample { lease_of, roll_of, tower_of }
import ./shaft { Model, Stops }

fn two_floors_at(floor: Floor) -> Lease { lease_of(floor, :law, floors: 2, rate: 10_000) }

test "rent goes by height, and by the bays that shafts leave" {
  tower = tower_of(12, [(:express, [0, 10])])
  expect two_floors_at(10).full_rent(tower) == 18 * 14_000 + 20 * 14_400
}

test "a lease needs floors that exist and are empty" {
  tower = Tower(6)
  var roll = RentRoll()
  roll.sign(two_floors_at(3), tower)
  expect roll.sign(two_floors_at(2), tower) fails LeaseProblem.already_let(3)
  expect roll.sign(two_floors_at(4), tower) fails LeaseProblem.already_let(4)
  expect roll.sign(two_floors_at(0), tower) fails LeaseProblem.on_the_ground
  expect roll.sign(two_floors_at(6), tower) fails Misfit.no_such_floor(7)
  expect roll.end(5) fails LeaseProblem.not_let

  expect roll.end(4).floor == 3
  roll.sign(two_floors_at(2), tower)
}

test "a tenant moves whole, up or down, even onto its own floors, and keeps its grumbling" {
  tower = Tower(10)
  mover = Lease { ..two_floors_at(5), is_grumbling: each(false, true) }
  var roll = roll_of(tower, [two_floors_at(1), mover, two_floors_at(9)])
  moved = Lease { ..mover, floor: each(3, 4, 6, 7) }
  expect roll.move(each(5, 6), moved.floor, tower) == moved
  expect roll.leases == [two_floors_at(1), moved, two_floors_at(9)]
}

test "a move needs floors that could be signed for, and changes nothing otherwise" {
  tower = tower_of(9, List.filled(10, (Model.express, Stops([7, 8]))))
  before = roll_of(tower, [two_floors_at(1), two_floors_at(4)])
  var roll = copy before
  expect roll.move(each(0, 3), 5, tower) fails LeaseProblem.not_let
  expect roll.move(each(4, 5), 4, tower) fails LeaseProblem.already_there("Voss Legal")
  expect roll.move(4, 0, tower) fails LeaseProblem.on_the_ground
  expect roll.move(4, 9, tower) fails Misfit.no_such_floor(10)
  expect roll.move(4, 2, tower) fails LeaseProblem.already_let(2)
  expect roll.move(1, 3, tower) fails LeaseProblem.already_let(4)
  expect roll.move(4, each(6, 7), tower) fails LeaseProblem.no_bays(7)
  expect roll == before
}
