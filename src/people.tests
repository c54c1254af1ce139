import ./sample { every_floor, lease_of, roll_of, tower_of, two_zones }
import ./shaft { Model, Stops }
import ./tenant { FloorCount, Habits, Trade }

fn errands(people: [Person], lease_floor: Floor, purpose: Purpose) -> List<Errand> {
  own = people.filter(person => person.lease_floor == lease_floor)
  own.flat_map(person => person.errands).filter(errand => errand.purpose == purpose)
}

test "each tenant keeps its own hours, and has its own visitors" {
  tower = tower_of(2, [(:local, every_floor(2))])
  people = plan_day(tower, roll_of(tower, [lease_of(1, :calls), lease_of(2, :clinic)]), each(0..5))

  arrivals = errands(people, 1, :arriving)
  expect arrivals.size == 19 * 6
  expect arrivals.all(errand => 8h + 15m <= errand.not_before <= 8h + 45m)
  expect errands(people, 2, :arriving).all(errand => 7h + 40m <= errand.not_before <= 8h + 20m)
  expect errands(people, 1, :visiting).is_empty()
  expect errands(people, 2, :visiting).size == 2 * 19 * 11
  expect people.all(person => person.errands.last()?.to == ground)
}

test "lunch is in a canteen that's nearer than the street and can be reached" {
  tower = tower_of(9, [(:local, [0, 2, 4, 7, 8])])
  roll = roll_of(tower, [
    lease_of(2, :studio),
    lease_of(4, :canteen),
    lease_of(7, :studio),
    lease_of(8, :canteen),
    lease_of(6, :canteen),
  ])
  people = plan_day(tower, roll, 1)
  expect Set.of(errands(people, 2, :lunch).map(errand => errand.to)).keys() == [0, 2]
  expect Set.of(errands(people, 7, :lunch).map(errand => errand.to)).keys() == [8, 7]
}

test "nobody rides past the street to a canteen in another zone, but they may walk to it" {
  (canteen, lunch) = each((6, 0), (8, 8))
  tower = tower_of(9, [(:local, [0, canteen]), (:local, [0, 9])])
  people = plan_day(tower, roll_of(tower, [lease_of(canteen, :canteen), lease_of(9, :studio)]), 1)
  expect Set.of(errands(people, 9, :lunch).map(errand => Int(errand.to))).keys() == [lunch, 9]
}

test "a canteen has to be quicker than the street, however few floors away it is" {
  tower = tower_of(20, two_zones + [(:local, every_floor(16)[5..])], [16])
  (canteen, lunch) = each((13, 13), (12, 0), (5, 0))
  people = plan_day(tower, roll_of(tower, [lease_of(16, :studio), lease_of(canteen, :canteen)]), 1)
  expect Set.of(errands(people, 16, :lunch).map(errand => Int(errand.to))).keys() == [lunch, 16]
}

test "only a tenant with several floors has meetings between them" {
  tower = tower_of(3, [(:local, every_floor(3))])
  roll = roll_of(tower, [lease_of(1, :law), lease_of(2, :law, floors: 2)])
  people = plan_day(tower, roll, 1)
  expect errands(people, 1, :meeting).is_empty()
  expect Set.of(errands(people, 2, :meeting).map(errand => errand.to)).keys().sorted() == [2, 3]
}

test "no meeting is held on a floor that can't be reached" {
  tower = tower_of(2, [(:express, [0, 2])])
  roll = roll_of(tower, [lease_of(1, :software, floors: 2)])
  upstairs = plan_day(tower, roll, 0).filter(person => person.errands[0].to == 2)
  expect not upstairs.is_empty() and errands(upstairs, 1, :meeting).is_empty()
}

test "every floor's staff and visitors are filed under the lease's first floor" {
  trade = each(Trade.all)
  floors: FloorCount = each(1, 2, 3)

  // Floors 2, 3 and 4 have 17, 16 and 19 bays.
  tower = tower_of(4, [(:local, every_floor(4)), (:express, [0, 2])], [3])
  people = plan_day(tower, roll_of(tower, [lease_of(2, trade, floors)]), 1)
  expect people.all(person => person.lease_floor == 2)

  for i, bays in [17, 16, 19] {
    let_bays = if i < floors { bays } else { 0 }
    come = people.map(person => person.errands[0]).filter(errand => errand.to == 2 + i)
    expect come.count(errand => errand.purpose == :arriving) == (let_bays * trade.staff + 9) / 10
    expect come.count(errand => errand.purpose == :visiting) == let_bays * trade.visitors / 10
  }
}

// Returns the plans of a law firm on floors 1 to 3, which has 114 staff and as many visitors.
fn lawyers_with(habits: Habits) -> List<Person> {
  tower = tower_of(3, [(:local, every_floor(3))])
  var lease = lease_of(1, :law, floors: 3)
  lease.tenant.habits = habits
  plan_day(tower, roll_of(tower, [lease]), 1)
}

// No trade keeps these hours, so a plan can only get them from the tenant itself.
const odd_habits = Habits {
  arrival: Around { time: 5h, spread: 10m },
  workday: 13h,
  lunch: Around { time: 10h, spread: 25m },
  percent_out_to_lunch: 100,
}

// Checks that the times stay in a window, and reach both its first and its last quarter.
fn expect_spread(times: [Duration], from: Duration, to: Duration) {
  quarter = (to - from) / 4
  expect times.min() is some(first) and from <= first < from + quarter
  expect times.max() is some(last) and to - quarter < last <= to
}

test "staff arrive, lunch and go home at their own employer's hours" {
  days = lawyers_with(odd_habits).map(person => person.errands)
  staff = days.filter(day => day[0].purpose == :arriving)
  expect_spread(staff.map(day => day[0].not_before), 4h + 50m, 5h + 10m)
  expect_spread(staff.map(day => day[1].not_before), 9h + 35m, 10h + 25m)
  worked = staff.map(day => day[day.size - 1].not_before - day[0].not_before)
  expect_spread(worked, 12h + 40m, 13h + 20m)

  for day in staff {
    expect (day[1].purpose, day[1].to) == (:lunch, ground)
    expect day[2] == Errand { purpose: :lunch, to: day[0].to, stay: 35m }
    expect day.last()?.purpose == :leaving
  }
}

test "the share who go out to lunch is the tenant's own" {
  (percent, fewest, most) = each((0, 0, 0), (25, 19, 38), (100, 114, 114))
  people = lawyers_with(Habits { ..odd_habits, percent_out_to_lunch: percent })
  expect fewest <= errands(people, 1, :lunch).size / 2 <= most
}

test "some staff spend half an hour of the afternoon on another floor" {
  days = lawyers_with(odd_habits).map(person => person.errands).filter(day => day.size == 6)
  expect 24 <= days.size <= 44
  expect_spread(days.map(day => day[3].not_before), 14h, 16h)
  for day in days {
    expect day[3].purpose == :meeting and day[3].to != day[0].to
    expect day[4] == Errand { purpose: :meeting, to: day[0].to, stay: 30m }
  }
}

test "visitors come from nine to five, and stay for up to an hour" {
  visits = lawyers_with(odd_habits).map(person => person.errands).filter(day => day.size == 2)
  expect_spread(visits.map(day => day[0].not_before), 9h, 17h)
  expect_spread(visits.map(day => day[1].stay), 20m, 1h)
}

test "a canteen serves 20 meals for each bay, and a trip there is the diner's employer's" {
  // The expresses leave the canteen one bay. The studio on 7 can't be reached, and takes no meals.
  cramped = List.filled(9, (Model.express, Stops([9, 10])))
  tower = tower_of(10, cramped + [(:local, [0, 8, 9])])
  people = plan_day(
    tower,
    roll_of(tower, [lease_of(7, :studio), lease_of(8, :studio), lease_of(9, :canteen)]),
    1,
  )
  lunches = errands(people, 8, :lunch)
  expect lunches.count(errand => errand.to == 9) == 20
  expect lunches.any(errand => errand.to == ground)
  expect errands(people, 9, :lunch).is_empty()
}

test "two tenants with the same habits don't move in step, or change each other's plans" {
  tower = tower_of(2, [(:local, every_floor(2))])
  both = plan_day(tower, roll_of(tower, [lease_of(1, :law), lease_of(2, :law)]), 1)
  expect both.filter(person => person.lease_floor == 2)
    == plan_day(tower, roll_of(tower, [lease_of(2, :law)]), 1)
  expect errands(both, 1, :arriving)[0].not_before != errands(both, 2, :arriving)[0].not_before
}
