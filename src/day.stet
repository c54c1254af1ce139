// Plays people's plans through a day, and records every trip.
import ./car { Call }
import ./dispatch { Dispatcher, Ride }
import ./people { Person, Purpose }
import ./routes
import ./shaft { Floor, ground }
import ./tower { Tower }

// The time that it takes to walk from one car to the next.
const change_time = 5s

pub type Rides = List<Ride> where it.size >= 1
pub type Outcome = made(Rides) | no_way

// `tenant` is the floor that the lease begins on.
pub data Trip { tenant: Floor, purpose: Purpose, to: Floor, outcome: Outcome }

// Returns the time from pressing the first button to stepping out of the last car.
pub fn door_to_door(rides: Rides) -> Duration {
  rides[rides.size - 1].arrived_at - rides[0].call.made_at
}

pub fn all_rides(trips: [Trip]) -> List<Ride> {
  var all = List<Ride>()
  for trip in trips {
    if trip.outcome is :made(rides) { all.extend(rides) }
  }

  all
}

// Returns the trips in the order that they ended. The day goes on until everyone is home.
pub fn play(tower: Tower, people: [Person]) -> List<Trip> {
  // Every ride was in a car that serves both its ends, and is filed under its rider's own tenant.
  claim every trip in result { is_true_record(trip, tower, people) }

  // Anyone who has no way to the floor that they came for is recorded as turned away.
  claim every person in people { gets_in_or_is_recorded(person, tower, result) }

  var day = Day { tower, travelers: people.map(person => Traveler { person }) }
  var dispatcher = Dispatcher(tower), now = 0s
  for index in 0..people.size {
    invariant every person in people[..index] { gets_in_or_is_recorded(person, tower, day.trips) }

    day.start_errand(index, now)
  }

  while earlier(day.calls.peek()?.made_at, dispatcher.next_event(now)) is some(next) {
    invariant day.tower == tower and day.people() == people
    invariant dispatcher.shafts() == tower.shafts

    now = next
    while day.calls.peek()?.made_at == now {
      dispatcher.add_call(day.calls.pop(is_sooner) else panic("a call was just seen"))
    }

    for ride in dispatcher.advance(now) { day.end_ride(ride) }
  }

  if day.travelers.any(traveler => not traveler.exits.is_empty()) {
    panic("the cars stopped while someone was waiting")
  }

  take day.trips
}

pub spec fn is_true_record(trip: Trip, tower: Tower, people: [Person]) -> Bool {
  :made(rides) = trip.outcome else return true
  every ride in rides {
    dispatch.is_possible(ride, tower.shafts)
      and ride.call.person < people.size
      and people[ride.call.person].tenant == trip.tenant
  }
}

pub spec fn gets_in_or_is_recorded(person: Person, tower: Tower, trips: [Trip]) -> Bool {
  person.errands.size == 0
    or routes.has_way(tower, ground, person.errands[0].to)
    or trips.any(trip => trip.tenant == person.tenant and trip.outcome is :no_way)
}

fn earlier(a: Duration?, b: Duration?) -> Duration? {
  if a is some(first) and b is some(second) { min(first, second) } else { a else b }
}

fn is_sooner(a: Call, b: Call) -> Bool { (a.made_at, a.person) < (b.made_at, b.person) }

type Traveler {
  person: Person,
  floor: Floor = ground,
  errands_done: Size = 0,
  exits: List<Floor> = [],  // where they have yet to get out, on this trip
  rides: List<Ride> = [],   // the rides that they've had on it
}

type Day {
  tower: Tower,
  travelers: List<Traveler>,
  calls: Heap<Call> = Heap(),  // those that haven't been made yet
  known_routes: Map<(Floor, Floor), List<Floor>?> = Map(),
  trips: List<Trip> = [],
}
  claim every trip in @trips {
    is_true_record(trip, @tower, @travelers.map(traveler => traveler.person))
  }
  claim every index, traveler in @travelers {
    every ride in traveler.rides {
      ride.call.person == index and dispatch.is_possible(ride, @tower.shafts)
    }
  }
  // No route is remembered that isn't there.
  claim every (from, to), route in @known_routes {
    (route is not none) == routes.has_way(@tower, from, to)
  }

spec fn Day.people(self) -> [Person] { @travelers.map(traveler => traveler.person) }

spec fn Traveler.is_at_the_door(self) -> Bool { @floor == ground and @errands_done == 0 }

fn Day.start_errand(edit self, index: Size, now: Duration) {
  claim @tower == old @tower and @people() == (old self).people()
  claim (old @trips).is_prefix_of(@trips)
  claim every i in 0..@travelers.size { i == index or @travelers[i] == (old @travelers)[i] }
  claim if (old @travelers)[index].is_at_the_door() {
    gets_in_or_is_recorded(@travelers[index].person, @tower, @trips)
  }

  edit traveler = @travelers[index]
  errand = traveler.person.errands.get(traveler.errands_done) else return
  from = traveler.floor
  route =
    @known_routes.get_or_insert_by((from, errand.to), () => routes.find(@tower, from, errand.to))
  exits = route else {
    if traveler.errands_done > 0 { panic("someone who got in plans only trips that have a way") }

    // Someone who can't get to their floor goes home, and makes none of their other trips.
    @trips.push(traveler.trip(:no_way))
    return
  }

  traveler.exits = exits
  @calls.push(traveler.next_call(index, max(errand.not_before, now + errand.stay)), is_sooner)
}

fn Day.end_ride(edit self, ride: Ride) {
  proved require dispatch.is_possible(ride, @tower.shafts)
  claim @tower == old @tower and @people() == (old self).people()
  claim (old @trips).is_prefix_of(@trips)

  index = ride.call.person
  edit traveler = @travelers[index]
  traveler.floor = traveler.exits.remove(0)
  traveler.rides.push(ride)
  if not traveler.exits.is_empty() {
    @calls.push(traveler.next_call(index, ride.arrived_at + change_time), is_sooner)
    return
  }

  @trips.push(traveler.trip(:made(traveler.rides)))
  traveler.rides.clear()
  traveler.errands_done += 1
  @start_errand(index, ride.arrived_at)
}

fn Traveler.next_call(self, index: Size, made_at: Duration) -> Call {
  Call { person: index, from: @floor, to: @exits[0], made_at }
}

fn Traveler.trip(self, take outcome: Outcome) -> Trip {
  errand = @person.errands[@errands_done]
  Trip { tenant: @person.tenant, purpose: errand.purpose, to: errand.to, outcome }
}
