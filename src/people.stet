// Turns each tenant's habits into its people's plans for one day.
import random { Rng }
import ./canteens { Canteens }
import ./lease { Lease, RentRoll }
import ./routes { Role }
import ./shaft { Floor, ground }
import ./tenant { Around, Habits }
import ./tower { Tower }

pub table Purpose | title: Str       | role: Role {
  arriving        | "coming to work" | :staff
  lunch           | "lunch"          | :staff
  meeting         | "meetings"       | :staff
  visiting        | "visitors"       | :visitor
  leaving         | "going home"     | :staff
}

// A trip that a person means to make. They set off at `not_before`, or later if they haven't yet
// spent `stay` where their last trip took them.
pub data Errand { purpose: Purpose, to: Floor, not_before: Duration = 0s, stay: Duration = 0s }

// Everyone starts and ends the day on the ground. `lease_floor` is where their tenant's lease
// begins.
pub data Person { lease_floor: Floor, errands: List<Errand> }

const lunch_length = 35m
const meeting_length = 30m
const meeting_time = Around { time: 15h, spread: 1h }
const percent_in_meetings = 30
const visiting_hours = Around { time: 13h, spread: 4h }
const visit_length = Around { time: 40m, spread: 20m }

pub fn plan_day(tower: Tower, roll: RentRoll, seed: Int) -> List<Person> {
  // Everyone is filed under the tenant who rents the floor that they came for, keeps that tenant's
  // hours, and plans to leave.
  claim every person in result { is_filed_rightly(person, roll) and ends_at_home(person) }

  // No office goes untried: someone comes to every let floor that has any space.
  claim every lease in roll.leases { is_staffed(result, tower, lease, lease.tenant.floors) }

  // A floor with no way from the street draws nobody but its own people, who are turned away.
  claim every person in result { goes_only_where_open(person, tower) }

  var people = List<Person>(), canteens = Canteens(tower, roll)
  leases = roll.leases.sorted_by(each => each.floor)
  for done, lease in leases {
    invariant every earlier in leases[..done] {
      is_staffed(people, tower, earlier, earlier.tenant.floors)
    }

    // With a generator each, signing one tenant doesn't change when another's people turn up.
    var rng = random.stream(seed, lease.floor)
    open_floors = lease.floors().filter(floor => routes.is_reachable(tower, floor))
    prove are_open(open_floors, tower)
    spec before_lease = people
    for level, floor in lease.floors() {
      invariant canteens.tower == tower
      invariant before_lease.is_prefix_of(people)
      invariant is_staffed(people, tower, lease, level)

      spec before_floor = people
      prove roll.leases.has(lease) and lease.covers(floor)
      bays = tower.free_bays(floor)
      meeting_floors = open_floors.filter(other => other != floor)
      lunch_choices = canteens.choices_from(floor)
      prove are_open(meeting_floors, tower)
      for hired in 0..lease.tenant.staff_in(bays) {
        invariant every each in people { goes_only_where_open(each, tower) }
        invariant every each in people { is_filed_rightly(each, roll) and ends_at_home(each) }
        invariant canteens.tower == tower
        invariant hired == 0 or has_someone_for(people, lease.floor, floor)

        goes_out = rng.below(100) < lease.tenant.habits.percent_out_to_lunch
        lunch_floor = if goes_out and open_floors.has(floor) {
          some(canteens.book_lunch(lunch_choices))
        } else {
          none
        }

        person = worker(edit rng, lease, floor, lunch_floor, meeting_floors)
        prove goes_only_where_open(person, tower)
        prove is_filed_rightly(person, roll) and ends_at_home(person)
        people.push(person)
      }

      for _ in 0..lease.tenant.visitors_to(bays) {
        invariant every each in people { goes_only_where_open(each, tower) }
        invariant every each in people { is_filed_rightly(each, roll) and ends_at_home(each) }
        invariant before_floor.is_prefix_of(people)
        invariant bays == 0 or has_someone_for(people, lease.floor, floor)

        person = visitor(edit rng, lease, floor)
        prove is_filed_rightly(person, roll) and ends_at_home(person)
        people.push(person)
      }
    }
  }

  people
}

pub spec fn comes_for(person: Person, floor: Int) -> Bool {
  person.errands.size > 0 and person.errands[0].to == floor
}

spec fn is_filed_rightly(person: Person, roll: RentRoll) -> Bool {
  person.errands.size > 0
    and roll.leases.any(
      lease => person.lease_floor == lease.floor
        and lease.covers(person.errands[0].to)
        and keeps_hours(person, lease.tenant.habits)
    )
}

// Says whether the tenant has someone on each of its lowest `count` floors that has room.
pub spec fn is_staffed(people: [Person], tower: Tower, lease: Lease, count: Int) -> Bool {
  every floor: Floor {
    if lease.floor <= floor < lease.floor + count and tower.free_bays(floor) > 0 {
      has_someone_for(people, lease.floor, floor)
    }
  }
}

pub spec fn has_someone_for(people: [Person], lease_floor: Int, floor: Int) -> Bool {
  people.any(person => person.lease_floor == lease_floor and comes_for(person, floor))
}

// The trip back from lunch has no hour of its own.
spec fn keeps_hours(person: Person, habits: Habits) -> Bool {
  every errand in person.errands {
    match errand.purpose {
      :arriving => is_near(errand.not_before, habits.arrival)
      :lunch => comes_for(person, errand.to) or is_near(errand.not_before, habits.lunch)
      else => true
    }
  }
}

spec fn goes_only_where_open(person: Person, tower: Tower) -> Bool {
  every errand in person.errands {
    comes_for(person, errand.to) or routes.has_way(tower, ground, errand.to)
  }
}

spec fn are_open(floors: [Floor], tower: Tower) -> Bool {
  every floor in floors { routes.has_way(tower, ground, floor) }
}

spec fn ends_at_home(person: Person) -> Bool {
  person.errands.size > 0 and person.errands[person.errands.size - 1].to == ground
}

fn worker(
  edit rng: Rng,
  lease: Lease,
  desk: Floor,
  lunch_floor: Floor?,
  meeting_floors: [Floor],
) -> Person {
  claim result.lease_floor == lease.floor and comes_for(result, desk) and ends_at_home(result)

  claim every errand in result.errands {
    errand.to == desk
      or errand.to == ground
      or lunch_floor == errand.to
      or meeting_floors.has(errand.to)
  }

  // Staff arrive and go to lunch at their own employer's hours.
  claim keeps_hours(result, lease.tenant.habits)
  claim is_near(result.errands[0].not_before, lease.tenant.habits.arrival)
  claim if lunch_floor is some(to) {
    result.errands[1].to == to and is_near(result.errands[1].not_before, lease.tenant.habits.lunch)
  }

  habits = lease.tenant.habits
  arrival = draw(edit rng, habits.arrival)
  var errands: List<Errand> = [Errand { purpose: :arriving, to: desk, not_before: arrival }]
  if lunch_floor is some(to) {
    errands.push(Errand { purpose: :lunch, to, not_before: draw(edit rng, habits.lunch) })
    errands.push(Errand { purpose: :lunch, to: desk, stay: lunch_length })
  }

  if rng.choice(meeting_floors) is some(to) and rng.below(100) < percent_in_meetings {
    errands.push(Errand { purpose: :meeting, to, not_before: draw(edit rng, meeting_time) })
    errands.push(Errand { purpose: :meeting, to: desk, stay: meeting_length })
  }

  home_time = draw(edit rng, Around { time: arrival + habits.workday, spread: 20m })
  errands.push(Errand { purpose: :leaving, to: ground, not_before: home_time })
  Person { lease_floor: lease.floor, errands }
}

fn visitor(edit rng: Rng, lease: Lease, floor: Floor) -> Person {
  claim result.lease_floor == lease.floor and comes_for(result, floor) and ends_at_home(result)
  claim keeps_hours(result, lease.tenant.habits)
  claim every errand in result.errands { errand.to == floor or errand.to == ground }

  up = Errand { purpose: :visiting, to: floor, not_before: draw(edit rng, visiting_hours) }
  down = Errand { purpose: :visiting, to: ground, stay: draw(edit rng, visit_length) }
  Person { lease_floor: lease.floor, errands: [up, down] }
}

// Times near the middle are the likeliest.
fn draw(edit rng: Rng, around: Around) -> Duration {
  claim is_near(result, around)

  spread = around.spread.seconds()
  around.time + 1s * (rng.between(0, spread) - rng.between(0, spread))
}

spec fn is_near(time: Duration, around: Around) -> Bool {
  around.time - around.spread <= time <= around.time + around.spread
}
