import random
import ./car { Call }
import ./plain_routes { PlainWay }
import ./sample { SampleTower, draw_tall_tower, tower_of }
import ./shaft { Model, Stops }

fn exits_of(tower: Tower, from: Floor, to: Floor) -> List<Floor>? {
  with_nobody_waiting(tower, :visitor, from, to)?.exits
}

test "people change cars only at the ground and at transfer lobbies" {
  var tower = tower_of(9, [(:express, [0, 5]), (:local, [5, 9]), (:local, [0, 2])])
  expect not is_reachable(tower, 9)
  expect exits_of(tower, 5, 9) == [9]

  tower.add_lobby(5)
  expect exits_of(tower, 9, 2) == [5, 0, 2]
}

test "of two lobbies, people use the one that isn't a detour" {
  tower = tower_of(9, [(:express, [0, 4, 9]), (:local, [4, 5, 9])], [9, 4])
  expect exits_of(tower, 0, 5) == [4, 5]
}

test "of two lobbies that are as good, people use the same one whichever was built first" {
  shafts: List<(Model, Stops)> = [(:express, [0, 4]), (:local, [0, 5]), (:local, [4, 5, 9])]
  expect exits_of(tower_of(9, shafts, each([4, 5], [5, 4])), 0, 9) == [4, 9]
}

test "of two ways as quick, the one with fewer rides wins, even if its last change is higher" {
  // From 1 to 9 is 20s + 20s + 33s by 8, and 9s + 20s + 9s + 20s + 15s by 2 and 3.
  by_8: List<(Model, Stops)> = [(:express, [1, 8, 10]), (:local, [8, 9, 25])]
  by_3: List<(Model, Stops)> = [
    (:local, [1, 2]),
    (:local, [2, 3]),
    (:express, [3, 9, 15]),
    (:express, [3, 9, 15]),
  ]
  for shafts in [by_8, by_3] {
    tower = tower_of(25, shafts, [2, 3, 8])
    expect with_nobody_waiting(tower, :visitor, 1, 9)?.seconds == 73
  }

  expect exits_of(tower_of(25, by_3 + by_8, [2, 3, 8]), 1, 9) == [8, 9]
}

test "then the lower last change wins, and then the one before" {
  hops: List<Stops> = [[0, 1], [1, 4], [4, 5], [0, 2], [2, 3], [3, 5], [5, 6]]
  tower = tower_of(6, hops.map(stops => (Model.local, stops)), [1, 2, 3, 4, 5])
  expect exits_of(tower, 0, 5) == [2, 3, 5]
  expect exits_of(tower, 0, 6) == [2, 3, 5, 6]
  expect exits_of(tower, 6, 0) == [5, 4, 1, 0]
}

test "a route is the best of all the ways, whoever is waiting" (sample: SampleTower, seed: u32) {
  compare_routes_with_model(sample.build(), seed)
}

test "so is one in a taller tower, whose cars have few stops" (seed: u32) {
  var rng = random.new(seed)
  tower = draw_tall_tower(edit rng, 14, cars: 8, most_other_stops: 2, percent_express: 50)
  compare_routes_with_model(tower, seed)
}

fn compare_routes_with_model(tower: Tower, seed: u32) {
  var rng = random.new(seed), landings = nobody_waiting(tower), waiting = List<Call>()
  for _ in 0..rng.below(8) {
    shaft = rng.choice(tower.shafts) else break
    ends = rng.sample(shaft.stops, 2)
    waiting.grow_by(rng.below(50), Call { person: 0, from: ends[0], to: ends[1], made_at: 9h })
  }

  for call in waiting { landings[call.from].join(call) }
  var reckoner = Reckoner(tower)
  for from in 0..=tower.height {
    for to in 0..=tower.height {
      if from == to { continue }

      for role in Role.all {
        found = choose(edit reckoner, landings, role, from, to)
        expect found.map(route => PlainWay { exits: route.exits, seconds: route.seconds })
          == plain_routes.choose(tower, waiting, role == :staff, from, to)
      }
    }
  }
}

test "a short last ride makes up for a long first one only if that's by express" {
  (model, change) = each((Model.local, Floor(3)), (Model.express, Floor(9)))
  tower = tower_of(9, [(model, [0, 3, 9]), (:local, [3, 8, 9])], [9, 3])
  expect exits_of(tower, 0, 8) == [change, 8]
}
