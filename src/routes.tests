import ./sample { SampleTower, sample_height, tower_of }
import ./shaft { Model, Stops }

test "people change cars only at the ground and at transfer lobbies" {
  var tower = tower_of(9, [(:express, [0, 5]), (:local, [5, 9]), (:local, [0, 2])])
  expect not is_reachable(tower, 9)
  expect find(tower, 5, 9) == [9]

  tower.add_lobby(5)
  expect find(tower, 9, 2) == [5, 0, 2]
}

test "of two lobbies, people use the one that isn't a detour" {
  tower = tower_of(9, [(:express, [0, 4, 9]), (:local, [4, 5, 9])], [9, 4])
  expect find(tower, 0, 5) == [4, 5]
}

test "of two lobbies that are as good, people use the same one whichever was built first" {
  shafts: List<(Model, Stops)> = [(:express, [0, 4]), (:local, [0, 5]), (:local, [4, 5, 9])]
  expect find(tower_of(9, shafts, each([4, 5], [5, 4])), 0, 9) == [4, 9]
}

// Tries every way of exactly this many rides.
fn can_get(tower: Tower, from: Floor, to: Floor, rides: Int) -> Bool {
  tower.shafts.filter(shaft => shaft.stops.has(from)).any(shaft => {
    if rides == 1 { return shaft.stops.has(to) }
    shaft.stops.any(stop => {
      stop != from
        and (stop == 0 or tower.lobbies.has(stop))
        and can_get(tower, stop, to, rides - 1)
    })
  })
}

type AnyFloor = Int where 0 <= it <= sample_height

test "a route is a real one, with the fewest rides" (
  sample: SampleTower,
  from: AnyFloor,
  to: AnyFloor,
) {
  if from == to { return }
  tower = sample.build()
  fewest = [1, 2, 3, 4, 5, 6, 7].first_where(rides => can_get(tower, from, to, rides))
  route = find(tower, from, to)
  expect route.map(found => Int(found.size)) == fewest

  var at: Floor = from
  exits = route else return
  for exit in exits {
    expect at == from or at == 0 or tower.lobbies.has(at)
    expect can_get(tower, at, exit, 1)
    at = exit
  }

  expect at == to
}

// Tries every way of exactly this many rides, and returns the fewest floors that one passes.
fn least_distance(tower: Tower, from: Floor, to: Floor, rides: Int) -> Int? {
  if rides == 1 {
    return if can_get(tower, from, to, 1) { (to - from).abs() } else { none }
  }

  ([ground] + tower.lobbies)
    .filter(stop => can_get(tower, from, stop, 1))
    .filter_map(stop => (stop - from).abs() + try least_distance(tower, stop, to, rides - 1))
    .min()
}

test "of the routes with the fewest rides, people take one with the fewest floors" (
  sample: SampleTower,
) {
  tower = sample.build()
  for from in 0..=sample_height {
    for to in 0..=sample_height {
      if from == to { continue }
      exits = find(tower, from, to) else continue

      var at: Floor = from, distance = 0
      for exit in exits { distance += (exit - replace(edit at, exit)).abs() }
      expect least_distance(tower, from, to, exits.size) == distance
    }
  }
}

test "a short last ride doesn't make up for a long first one" {
  tower = tower_of(9, [(:express, [0, 3, 9]), (:local, [3, 8, 9])], [9, 3])
  expect find(tower, 0, 8) == [3, 8]
}
