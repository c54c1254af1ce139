// Turns each tenant's habits into its people's plans for one day.
import random { Rng }
import ./lease { Lease, RentRoll }
import ./routes
import ./shaft { Floor, ground }
import ./tenant { Around }
import ./tower { Tower }

pub table Purpose | title: Str {
  arriving        | "coming to work"
  lunch           | "lunch"
  meeting         | "meetings"
  visiting        | "visitors"
  leaving         | "going home"
}

// A trip that a person means to make. They set off at `not_before`, or later if they haven't yet
// spent `stay` where their last trip took them.
pub data Errand { purpose: Purpose, to: Floor, not_before: Duration = 0s, stay: Duration = 0s }

// Everyone starts and ends the day on the ground. `tenant` is the floor that their lease begins on.
pub data Person { tenant: Floor, errands: List<Errand> }

const lunch_length = 35m
const meeting_length = 30m
const meeting_time = Around { time: 15h, spread: 1h }
const percent_in_meetings = 30
const visiting_hours = Around { time: 13h, spread: 4h }
const visit_length = Around { time: 40m, spread: 20m }
pub const diners_per_bay = 20

pub fn plan_day(tower: Tower, roll: RentRoll, seed: Int) -> List<Person> {
  var people = List<Person>(), canteens = open_canteens(tower, roll)
  for lease in roll.leases.sorted_by(each => each.floor) {
    // With a generator each, signing one tenant doesn't change when another's people turn up.
    var rng = random.stream(seed, lease.floor)
    open_floors = lease.floors().filter(floor => routes.is_reachable(tower, floor))
    for floor in lease.floors() {
      bays = tower.free_bays(floor)
      meeting_floors = open_floors.filter(other => other != floor)
      for _ in 0..lease.tenant.staff_in(bays) {
        goes_out = rng.below(100) < lease.tenant.habits.percent_out_to_lunch
        lunch_floor = if goes_out and open_floors.has(floor) {
          some(book_lunch(edit canteens, floor))
        } else {
          none
        }

        people.push(worker(edit rng, lease, floor, lunch_floor, meeting_floors))
      }

      for _ in 0..lease.tenant.visitors_to(bays) { people.push(visitor(edit rng, lease, floor)) }
    }
  }

  people
}

fn worker(
  edit rng: Rng,
  lease: Lease,
  desk: Floor,
  lunch_floor: Floor?,
  meeting_floors: [Floor],
) -> Person {
  habits = lease.tenant.habits
  arrival = draw(edit rng, habits.arrival)
  var errands: List<Errand> = [Errand { purpose: :arriving, to: desk, not_before: arrival }]
  if lunch_floor is some(to) {
    errands.push(Errand { purpose: :lunch, to, not_before: draw(edit rng, habits.lunch) })
    errands.push(Errand { purpose: :lunch, to: desk, stay: lunch_length })
  }

  if rng.choice(meeting_floors) is some(to) and rng.below(100) < percent_in_meetings {
    errands.push(Errand { purpose: :meeting, to, not_before: draw(edit rng, meeting_time) })
    errands.push(Errand { purpose: :meeting, to: desk, stay: meeting_length })
  }

  home_time = draw(edit rng, Around { time: arrival + habits.workday, spread: 20m })
  errands.push(Errand { purpose: :leaving, to: ground, not_before: home_time })
  Person { tenant: lease.floor, errands }
}

fn visitor(edit rng: Rng, lease: Lease, floor: Floor) -> Person {
  up = Errand { purpose: :visiting, to: floor, not_before: draw(edit rng, visiting_hours) }
  down = Errand { purpose: :visiting, to: ground, stay: draw(edit rng, visit_length) }
  Person { tenant: lease.floor, errands: [up, down] }
}

// Times near the middle are the likeliest.
fn draw(edit rng: Rng, around: Around) -> Duration {
  spread = around.spread.seconds()
  around.time + 1s * (rng.between(0, spread) - rng.between(0, spread))
}

data Canteen { floor: Floor, meals_left: Int }

fn open_canteens(tower: Tower, roll: RentRoll) -> List<Canteen> {
  roll.leases
    .filter(lease => lease.tenant.trade == :canteen and routes.is_reachable(tower, lease.floor))
    .map(lease => Canteen {
      floor: lease.floor,
      meals_left: diners_per_bay * tower.free_bays(lease.floor),
    })
}

// People eat in the nearest canteen that has a meal left, unless the street is as near.
fn book_lunch(edit canteens: List<Canteen>, desk: Floor) -> Floor {
  edit nearest = canteens.min_by(
    each => (each.meals_left == 0, (each.floor - desk).abs(), each.floor)
  ) else return ground
  if nearest.meals_left == 0 or (nearest.floor - desk).abs() >= desk { return ground }
  nearest.meals_left -= 1
  nearest.floor
}
