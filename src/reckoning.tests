import ./car { Call }
import ./sample { tower_of }

// Returns a landing with so many people waiting for each floor.
fn crowded(from: Floor, crowds: [(Size, Floor)]) -> Landing {
  var landing = Landing()
  for (size, to) in crowds {
    for _ in 0..size { landing.join(Call { person: 0, from, to, made_at: 9h }) }
  }

  landing
}

fn rides_from(tower: Tower, from: Floor, landing: Landing) -> List<Size?> {
  var reckoner = Reckoner(tower)
  reckoner.rides_from(from, landing)
}

test "a ride counts as its run and a share of a sweep, rounded down only at the end" {
  tower = tower_of(5, [(:local, [0, 1, 2, 3, 5]), (:local, [0, 2, 5]), (:local, [1, 2, 4])])
  expect rides_from(tower, 0, Landing())[1..] == [15, 11, 18, none, 15]
}

test "each whole load that's going the same way adds a round trip" {
  tower = tower_of(4, [(:local, [0, 2, 3, 4]), (:local, [1, 2])])
  (going_up, seconds) = each((11, 6 + 9), (12, 6 + 27), (23, 6 + 27), (24, 6 + 45))
  rides = rides_from(tower, 2, crowded(2, [(going_up, 3), (11, 0), (30, 1)]))
  expect rides[4] == seconds and rides[0] == 6 + 9
}

test "cars of different kinds share the wait, and the ride counts as the best of them" {
  tower = tower_of(20, [(:express, [0, 4, 20]), (:local, [0, 2, 4])])
  expect rides_from(tower, 0, Landing())[4] == 13
  expect rides_from(tower, 0, crowded(0, [(23, 4)]))[4] == 16
  expect rides_from(tower, 0, crowded(0, [(12, 2), (24, 20)]))[4] == 22
}

test "what's remembered follows the queue, even when its length stays the same" {
  var reckoner = Reckoner(tower_of(4, [(:local, [0, 2, 4])]))
  for (to, seconds) in [(4, 33), (4, 33), (0, 15), (4, 33)] {
    expect reckoner.rides_from(2, crowded(2, [(12, to)]))[4] == seconds
  }
}
