import ./sample { every_floor, roll_of, tower_of }
import ./tenant { Tenant }

fn errands(people: [Person], tenant: Floor, purpose: Purpose) -> List<Errand> {
  own = people.filter(person => person.tenant == tenant)
  own.flat_map(person => person.errands).filter(errand => errand.purpose == purpose)
}

test "each tenant keeps its own hours, and has its own visitors" {
  tower = tower_of(2, [(:local, every_floor(2))])
  people = plan_day(tower, roll_of(tower, [(1, :calls), (2, :clinic)]), each(0..5))

  arrivals = errands(people, 1, :arriving)
  expect arrivals.size == 19 * 6
  expect arrivals.all(errand => 8h + 15m <= errand.not_before <= 8h + 45m)
  expect errands(people, 2, :arriving).all(errand => 7h + 40m <= errand.not_before <= 8h + 20m)
  expect errands(people, 1, :visiting).is_empty()
  expect errands(people, 2, :visiting).size == 2 * 19 * 11
  expect people.all(person => person.errands.last()?.to == ground)
}

test "lunch is in a canteen that's nearer than the street and can be reached" {
  tower = tower_of(9, [(:local, [0, 2, 4, 7, 8])])
  roll = roll_of(tower, [(2, :studio), (4, :canteen), (7, :studio), (8, :canteen), (6, :canteen)])
  people = plan_day(tower, roll, 1)
  expect Set.of(errands(people, 2, :lunch).map(errand => errand.to)).keys() == [0, 2]
  expect Set.of(errands(people, 7, :lunch).map(errand => errand.to)).keys() == [8, 7]
}

test "a full canteen sends people on to the next, and then to the street" {
  var canteens: List<Canteen> = [
    Canteen { floor: 5, meals_left: 1 },
    Canteen { floor: 9, meals_left: 2 },
  ]
  var booked = List<Floor>()
  for _ in 0..4 { booked.push(book_lunch(edit canteens, 8)) }
  expect booked == [9, 9, 5, 0]
}

test "only a tenant with several floors has meetings between them" {
  tower = tower_of(3, [(:local, every_floor(3))])
  var roll = roll_of(tower, [(1, :law)])
  roll.sign(Lease { tenant: Tenant { ..Tenant.typical("Voss", :law), floors: 2 }, floor: 2 }, tower)
  people = plan_day(tower, roll, 1)
  expect errands(people, 1, :meeting).is_empty()
  expect Set.of(errands(people, 2, :meeting).map(errand => errand.to)).keys().sorted() == [2, 3]
}

test "no meeting is held on a floor that can't be reached" {
  tower = tower_of(2, [(:express, [0, 2])])
  var roll = RentRoll()
  roll.sign(
    Lease { tenant: Tenant { ..Tenant.typical("Voss", :software), floors: 2 }, floor: 1 },
    tower,
  )
  upstairs = plan_day(tower, roll, 0).filter(person => person.errands[0].to == 2)
  expect not upstairs.is_empty() and errands(upstairs, 1, :meeting).is_empty()
}
