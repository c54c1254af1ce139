import ./shaft { Model, Stops }

fn Tower.add(edit self, model: Model, stops: Stops) {
  @add_shaft(Shaft { number: @unused_number(), model, stops })
}

fn Tower.free_by_floor(self) -> List<Int> {
  List.filled_by(@height + 1, floor => @free_bays(floor))
}

test "a shaft takes space on the floors that it skips, and none outside its run" {
  var tower = Tower(5)
  tower.add(:express, [0, 3])
  tower.add(:local, [3, 4])
  expect tower.free_by_floor() == [18, 18, 18, 17, 19, 20]

  _ = tower.remove_shaft(0)
  expect tower.free_by_floor() == [20, 20, 20, 19, 19, 20]
  expect tower.unused_number() == 0
}

test "a shaft can't pass a full floor, or the roof" {
  var tower = Tower(5)
  for _ in 0..10 { tower.add(:express, [2, 3]) }
  expect tower.add(:local, [0, 5]) fails :no_room(2)
  expect tower.add(:local, [4, 6]) fails :no_such_floor(6)

  tower.add_floor()
  tower.add(:local, [4, 6])
  expect tower.free_by_floor() == [20, 20, 0, 0, 19, 19, 19]
}

test "a transfer lobby takes space on its own floor" {
  var tower = Tower(3)
  tower.add_lobby(1)
  expect tower.free_by_floor() == [20, 17, 20, 20]
  expect tower.add_lobby(each(0, 1)) fails :already_a_lobby

  for _ in 0..9 { tower.add(:express, [2, 3]) }
  expect tower.add_lobby(2) fails :no_room(2)
  expect tower.remove_lobby(2) fails :no_transfer_lobby

  tower.remove_lobby(1)
  expect tower.free_by_floor() == [20, 20, 2, 2]
}

test "a lobby can take a floor's last three bays, but can't go above the roof" {
  var tower = Tower(3)
  for _ in 0..17 { tower.add(:local, [2, 3]) }
  tower.add_lobby(3)
  expect tower.free_by_floor() == [20, 20, 3, 0]
  expect tower.add_lobby(4) fails :no_such_floor(4)
}
