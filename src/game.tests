fn Game.cost_of(self, order: Order) -> Int { @cash - @after(order).cash }

test "floors cost more as they go up" {
  expect Game(1).cost_of(:build(2)) == 500_000 + 520_000
  expect Game(1).after(:build(2)).tower.height == 6
  expect Game(1).after(:build(each(5, 1 << 56))) fails Refusal.too_costly(2_500_000)
}

test "a shaft is paid for by the floors that it passes" {
  expect Game(1).cost_of(:add_shaft(:local, [0, 4])) == 150_000 + 5 * 12_000
  expect Game(1).cost_of(:add_shaft(:express, [2, 4])) == 400_000 + 3 * 24_000
}

test "changing a shaft's stops costs only the floors that it newly passes" {
  game = Game(1).after(:build(3))
  expect game.cost_of(:serve(["A"], [0, 3])) == 0
  expect game.cost_of(:serve(["A"], [0, 6])) == 2 * 12_000
  expect game.cost_of(:serve(["A"], [6, 7])) == 2 * 12_000
}

test "an order that names a missing shaft is refused" {
  expect Game(1).after(:remove(["A", "B"])) fails Refusal.no_such_shaft("B")
  expect Game(1).after(:remove(["A"])).tower.shafts.is_empty()
}

test "an offer can be signed once, and the others keep their numbers" {
  game = Game(1)
  floors = game.offers[2].floors
  expect game.cost_of(:sign(2, 1)) == 60_000 * floors

  signed = game.after(:sign(2, 1))
  expect signed.offers.keys() == [1, 3, 4, 5]
  expect signed.after(:sign(2, 4)) fails Refusal.no_such_offer(2)
  expect signed.cost_of(:evict(floors)) == 120_000 * floors
  expect signed.after(:evict(floors)).roll.leases.is_empty()
}
