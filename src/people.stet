// Turns each tenant's habits into its people's plans for one day.
import random { Rng }
import ./canteens { Canteens }
import ./lease { Lease, RentRoll }
import ./routes { Role }
import ./shaft { Floor, ground }
import ./tenant { Around, Habits }
import ./tower { Tower }

pub table Purpose | title: Str       | role: Role {
  arriving        | "coming to work" | :staff
  lunch           | "lunch"          | :staff
  meeting         | "meetings"       | :staff
  visiting        | "visitors"       | :visitor
  leaving         | "going home"     | :staff
}

// A trip that a person means to make. They set off at `not_before`, or later if they haven't yet
// spent `stay` where their last trip took them.
pub data Errand { purpose: Purpose, to: Floor, not_before: Duration = 0s, stay: Duration = 0s }

// Everyone starts and ends the day on the ground. `lease_floor` is where their tenant's lease
// begins.
pub data Person { lease_floor: Floor, errands: List<Errand> }

const lunch_length = 35m
const meeting_length = 30m
const meeting_time = Around { time: 15h, spread: 1h }
const percent_in_meetings = 30
const visiting_hours = Around { time: 13h, spread: 4h }
const visit_length = Around { time: 40m, spread: 20m }

pub fn plan_day(tower: Tower, roll: RentRoll, seed: Int) -> List<Person> {
  // Everyone is filed under the tenant who rents the floor that they came for, keeps that tenant's
  // hours, and plans to leave.
  claim every person in result { is_filed_rightly(person, roll) and ends_at_home(person) }

  // No office goes untried: someone comes to every let floor that has any space.
  claim every lease in roll.leases { is_staffed(result, tower, lease, lease.tenant.floors) }

  // A floor with no way from the street draws nobody but its own people, who are turned away.
  claim every person in result { goes_only_where_open(person, tower) }

  // The lower floors go first, and so get the canteens' meals first.
  var people = List<Person>(), canteens = Canteens(tower, roll)
  leases = roll.leases.sorted_by(each => each.floor)
  for done, lease in leases {
    invariant every earlier in leases[..done] {
      is_staffed(people, tower, earlier, earlier.tenant.floors)
    }

    people.append(plan_tenant(edit canteens, tower, lease, seed))
  }

  people
}

// Returns one tenant's people, floor by floor.
fn plan_tenant(edit canteens: Canteens, tower: Tower, lease: Lease, seed: Int) -> List<Person> {
  proved require canteens.tower == tower
  claim are_well_planned(result, lease, tower)
  claim is_staffed(result, tower, lease, lease.tenant.floors)

  // With a generator each, signing one tenant doesn't change when another's people turn up.
  var rng = random.stream(seed, lease.floor), people = List<Person>()
  open_floors = lease.floors().filter(floor => routes.is_reachable(tower, floor))
  for level, floor in lease.floors() {
    invariant is_staffed(people, tower, lease, level)

    bays = tower.free_bays(floor)
    people.append(plan_staff(edit rng, edit canteens, lease, floor, bays, open_floors))
    people.append(plan_visitors(edit rng, lease, floor, bays))
  }

  people
}

// Returns the staff of one floor. `open_floors` are those of their employer's that have a way from
// the street.
fn plan_staff(
  edit rng: Rng,
  edit canteens: Canteens,
  lease: Lease,
  desk: Floor,
  bays: Int,
  open_floors: [Floor],
) -> List<Person> {
  proved require lease.covers(desk) and are_open(open_floors, canteens.tower)
  claim are_well_planned(result, lease, canteens.tower)
  claim if bays > 0 { has_someone_for(result, lease.floor, desk) }

  meeting_floors = open_floors.filter(other => other != desk)
  lunch_choices = canteens.choices_from(desk)
  var staff = List<Person>()
  for _ in 0..lease.tenant.staff_in(bays) {
    goes_out = rng.below(100) < lease.tenant.habits.percent_out_to_lunch and open_floors.has(desk)
    lunch_floor = if goes_out { some(canteens.book_lunch(lunch_choices)) } else { none }
    staff.push(worker(edit rng, lease, desk, lunch_floor, meeting_floors))
  }

  staff
}

fn worker(
  edit rng: Rng,
  lease: Lease,
  desk: Floor,
  lunch_floor: Floor?,
  meeting_floors: [Floor],
) -> Person {
  claim result.lease_floor == lease.floor and comes_for(result, desk) and ends_at_home(result)

  claim every errand in result.errands {
    errand.to == desk
      or errand.to == ground
      or lunch_floor == errand.to
      or meeting_floors.has(errand.to)
  }

  // Staff arrive and go to lunch at their own employer's hours.
  claim keeps_hours(result, lease.tenant.habits)
  claim is_near(result.errands[0].not_before, lease.tenant.habits.arrival)
  claim if lunch_floor is some(to) {
    result.errands[1].to == to and is_near(result.errands[1].not_before, lease.tenant.habits.lunch)
  }

  habits = lease.tenant.habits
  arrival = draw(edit rng, habits.arrival)
  var errands: List<Errand> = [Errand { purpose: :arriving, to: desk, not_before: arrival }]
  if lunch_floor is some(to) {
    errands.push(Errand { purpose: :lunch, to, not_before: draw(edit rng, habits.lunch) })
    errands.push(Errand { purpose: :lunch, to: desk, stay: lunch_length })
  }

  if rng.choice(meeting_floors) is some(to) and rng.below(100) < percent_in_meetings {
    errands.push(Errand { purpose: :meeting, to, not_before: draw(edit rng, meeting_time) })
    errands.push(Errand { purpose: :meeting, to: desk, stay: meeting_length })
  }

  home_time = draw(edit rng, Around { time: arrival + habits.workday, spread: 20m })
  errands.push(Errand { purpose: :leaving, to: ground, not_before: home_time })
  Person { lease_floor: lease.floor, errands }
}

fn plan_visitors(edit rng: Rng, lease: Lease, floor: Floor, bays: Int) -> List<Person> {
  proved require lease.covers(floor)
  claim every tower: Tower { are_well_planned(result, lease, tower) }

  var visitors = List<Person>()
  for _ in 0..lease.tenant.visitors_to(bays) { visitors.push(visitor(edit rng, lease, floor)) }
  visitors
}

fn visitor(edit rng: Rng, lease: Lease, floor: Floor) -> Person {
  claim result.lease_floor == lease.floor and comes_for(result, floor) and ends_at_home(result)
  claim keeps_hours(result, lease.tenant.habits)
  claim every errand in result.errands { errand.to == floor or errand.to == ground }

  up = Errand { purpose: :visiting, to: floor, not_before: draw(edit rng, visiting_hours) }
  down = Errand { purpose: :visiting, to: ground, stay: draw(edit rng, visit_length) }
  Person { lease_floor: lease.floor, errands: [up, down] }
}

// Times near the middle are the likeliest.
fn draw(edit rng: Rng, around: Around) -> Duration {
  claim is_near(result, around)

  spread = around.spread.seconds()
  around.time + 1s * (rng.between(0, spread) - rng.between(0, spread))
}

pub spec fn comes_for(person: Person, floor: Int) -> Bool {
  person.errands.size > 0 and person.errands[0].to == floor
}

spec fn is_filed_rightly(person: Person, roll: RentRoll) -> Bool {
  roll.leases.any(lease => belongs_to(person, lease))
}

spec fn belongs_to(person: Person, lease: Lease) -> Bool {
  person.errands.size > 0
    and person.lease_floor == lease.floor
    and lease.covers(person.errands[0].to)
    and keeps_hours(person, lease.tenant.habits)
}

// What `plan_day` claims of each person, for some of one tenant's people.
spec fn are_well_planned(people: [Person], lease: Lease, tower: Tower) -> Bool {
  every person in people {
    belongs_to(person, lease) and ends_at_home(person) and goes_only_where_open(person, tower)
  }
}

// Says whether the tenant has someone on each of its lowest `count` floors that has room.
pub spec fn is_staffed(people: [Person], tower: Tower, lease: Lease, count: Int) -> Bool {
  every floor: Floor {
    if lease.floor <= floor < lease.floor + count and tower.free_bays(floor) > 0 {
      has_someone_for(people, lease.floor, floor)
    }
  }
}

pub spec fn has_someone_for(people: [Person], lease_floor: Int, floor: Int) -> Bool {
  people.any(person => person.lease_floor == lease_floor and comes_for(person, floor))
}

// The trip back from lunch has no hour of its own.
spec fn keeps_hours(person: Person, habits: Habits) -> Bool {
  every errand in person.errands {
    match errand.purpose {
      :arriving => is_near(errand.not_before, habits.arrival)
      :lunch => comes_for(person, errand.to) or is_near(errand.not_before, habits.lunch)
      else => true
    }
  }
}

spec fn goes_only_where_open(person: Person, tower: Tower) -> Bool {
  every errand in person.errands {
    comes_for(person, errand.to) or routes.has_way(tower, ground, errand.to)
  }
}

spec fn are_open(floors: [Floor], tower: Tower) -> Bool {
  every floor in floors { routes.has_way(tower, ground, floor) }
}

spec fn ends_at_home(person: Person) -> Bool {
  person.errands.size > 0 and person.errands[person.errands.size - 1].to == ground
}

spec fn is_near(time: Duration, around: Around) -> Bool {
  around.time - around.spread <= time <= around.time + around.spread
}
