import ./sample { every_floor, tower_of }

test "canteens are ranked by the time to reach them, through a transfer lobby too" {
  tower = tower_of(12, [(:express, [0, 7]), (:local, [7, 8, 10, 12]), (:local, [7, 9])], [7])
  expect canteens_near(tower, 10, [12, 11, 9, 8]) == [9, 8, 12]
  expect canteens_near(tower, 12, [11, 10, 9, 8]) == [10, 8, 9]
}

test "the stairs count, both to a canteen and to the street" {
  tower = tower_of(20, [(:local, every_floor(20))])
  expect canteens_near(tower, 9, [12, 11, 10, 8, 7]) == [8, 10, 7, 11, 12]

  // The street is 21s by express, and these canteens are over 30s by car.
  expect canteens_near(tower_of(20, [(:local, every_floor(20)[1..]), (:express, [0, 9])]), 9, [
    11, 7,
  ]) == [7]

  // It's 9s by car to the canteen, and the street is 10s on foot. Then it's 10s to both.
  for (top, near) in [(2, true), (3, false)] {
    shuttle = tower_of(20, [(:local, every_floor(20)[..2] + [20]), (:local, every_floor(top)[1..])])
    expect canteens_near(shuttle, 1, [2]).has(2) == near
  }
}

test "of two canteens that are as quick, people choose the lower" {
  expect canteens_near(tower_of(12, [(:local, every_floor(12))]), 9, each([6, 12], [12, 6]))
    == [6, 12]
}

test "a full canteen sends people on to the next, and then to the street" {
  tower = tower_of(9, [(:local, every_floor(9))])
  var canteens = Canteens { tower, meals: Map.of_pairs([(5, 1), (9, 2)]) }, booked = List<Floor>()
  choices = canteens.choices_from(8)
  for _ in 0..4 { booked.push(canteens.book_lunch(choices)) }
  expect booked == [9, 9, 5, 0]
}
