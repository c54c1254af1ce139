fn Game.cost_of(self, order: Order) -> Int { @cash - @after(order).cash }

test "floors cost more as they go up" {
  expect Game().cost_of(:build(2)) == 500_000 + 520_000
  expect Game().after(:build(2)).tower.height == 6
  expect Game().after(:build(each(5, 1 << 56))) fails Refusal.too_costly(2_500_000)
}

test "a shaft is paid for by the floors that it passes" {
  expect Game().cost_of(:add_shaft(:local, [0, 4])) == 150_000 + 5 * 12_000
  expect Game().cost_of(:add_shaft(:express, [2, 4])) == 400_000 + 3 * 24_000
}

test "changing a shaft's stops costs only the floors that it newly passes" {
  game = Game().after(:build(3))
  expect game.cost_of(:serve(["A"], [0, 3])) == 0
  expect game.cost_of(:serve(["A"], [0, 6])) == 2 * 12_000
  expect game.cost_of(:serve(["A"], [6, 7])) == 2 * 12_000
}

test "an order that names a missing shaft is refused" {
  expect Game().after(:remove(["A", "B"])) fails Refusal.no_such_shaft("B")
  expect Game().after(:remove(["A"])).tower.shafts.is_empty()
}
