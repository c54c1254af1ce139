// Plays people's plans through a day, and records every trip.
import ./car { Call }
import ./dispatch { Dispatcher, Ride }
import ./landing { Landing }
import ./people { Errand, Person, Purpose }
import ./reckoning { Reckoner }
import ./routes { Route }
import ./shaft { Floor, ground }
import ./tower { Tower }

// The time that it takes to walk from one car to the next.
const change_time = 5s

pub type Rides = List<Ride> where it.size >= 1
pub data Walk { person: Size, from: Floor, began_at: Duration, arrived_at: Duration }
pub type Outcome = rode(Rides) | walked(Walk) | no_way

// `lease_floor` says whose trip it was, by the floor where that tenant's lease begins.
pub data Trip { lease_floor: Floor, purpose: Purpose, to: Floor, outcome: Outcome }

// Returns the time from setting off to reaching the floor, or none if the trip wasn't made.
pub fn Trip.door_to_door(self) -> Duration? {
  match @outcome {
    :rode(rides) => rides[rides.size - 1].arrived_at - rides[0].call.made_at
    :walked(walk) => walk.arrived_at - walk.began_at
    :no_way => none
  }
}

pub fn all_rides(trips: [Trip]) -> List<Ride> {
  var all = List<Ride>()
  for trip in trips {
    if trip.outcome is :rode(rides) { all.extend(rides) }
  }

  all
}

// Returns the trips in the order that they ended, or for a walk, began. The day goes on until
// everyone is home.
pub fn play(tower: Tower, people: [Person]) -> List<Trip> {
  // Every ride was in a car that serves both its ends, and every trip is filed under the tenant
  // whose person made it.
  claim every trip in result { is_true_record(trip, tower, people) }

  // Anyone who has no way to the floor that they came for is recorded as turned away.
  claim every person in people { gets_in_or_is_recorded(person, tower, result) }

  var day = Day {
    tower,
    reckoner: Reckoner(tower),
    travelers: people.map(person => Traveler { person }),
  }

  var dispatcher = Dispatcher(tower), now = 0s
  for index in 0..people.size {
    // Those who are turned away are all recorded here, before any car moves.
    invariant every person in people[..index] { gets_in_or_is_recorded(person, tower, day.trips) }

    day.admit(index)
  }

  while earlier(day.turns.peek()?.time, dispatcher.next_event(now)) is some(next) {
    invariant day.tower == tower and day.people() == people

    // Each ride that the dispatcher gives is in one of this tower's cars.
    invariant dispatcher.shafts() == tower.shafts

    now = next
    while day.turns.peek()?.time == now {
      turn = day.turns.pop(is_sooner) else panic("a turn was just seen")
      if day.take_turn(turn, dispatcher.landings) is some(call) { dispatcher.add_call(call) }
    }

    for ride in dispatcher.advance(now) { day.end_ride(ride) }
  }

  if day.travelers.any(traveler => not traveler.exits.is_empty()) {
    panic("the cars stopped while someone was waiting")
  }

  take day.trips
}

pub spec fn is_true_record(trip: Trip, tower: Tower, people: [Person]) -> Bool {
  match trip.outcome {
    :rode(rides) => every ride in rides {
      dispatch.is_possible(ride, tower.shafts)
        and ride.call.person < people.size
        and people[ride.call.person].lease_floor == trip.lease_floor
    }
    :walked(walk) =>
      walk.person < people.size and people[walk.person].lease_floor == trip.lease_floor
    :no_way => true
  }
}

pub spec fn gets_in_or_is_recorded(person: Person, tower: Tower, trips: [Trip]) -> Bool {
  person.errands.size == 0
    or routes.has_way(tower, ground, person.errands[0].to)
    or trips.any(trip => trip.lease_floor == person.lease_floor and trip.outcome is :no_way)
}

fn earlier(a: Duration?, b: Duration?) -> Duration? {
  if a is some(first) and b is some(second) { min(first, second) } else { a else b }
}

// The moment when a person sets off, or gets to the next car of their trip.
data Turn { time: Duration, person: Size }

fn is_sooner(a: Turn, b: Turn) -> Bool { (a.time, a.person) < (b.time, b.person) }

type Traveler {
  person: Person,
  floor: Floor = ground,
  errands_done: Size = 0,
  exits: List<Floor> = [],  // where they have yet to get out, on this trip
  rides: List<Ride> = [],   // the rides that they've had on it
}

type Day {
  tower: Tower,
  reckoner: Reckoner,
  travelers: List<Traveler>,
  turns: Heap<Turn> = Heap(),  // those that are still to come
  is_reachable: Map<Floor, Bool> = Map(),
  trips: List<Trip> = [],
}
  claim every trip in @trips {
    is_true_record(trip, @tower, @travelers.map(traveler => traveler.person))
  }
  claim every index, traveler in @travelers {
    every ride in traveler.rides {
      ride.call.person == index and dispatch.is_possible(ride, @tower.shafts)
    }
  }
  claim @reckoner.tower == @tower
  // No route is remembered that isn't there.
  claim every floor, known in @is_reachable { known == routes.has_way(@tower, ground, floor) }

spec fn Day.people(self) -> [Person] { @travelers.map(traveler => traveler.person) }

// Someone who can't get to their floor goes home, and makes none of their other trips.
fn Day.admit(edit self, index: Size) {
  claim @tower == old @tower and @travelers == old @travelers
  claim (old @trips).is_prefix_of(@trips)
  claim gets_in_or_is_recorded(@travelers[index].person, @tower, @trips)

  floor = @travelers[index].person.errands.first()?.to else return
  if @is_reachable.get_or_insert_by(floor, () => routes.is_reachable(@tower, floor)) {
    @await_errand(index, 0s)
  } else {
    @trips.push(@travelers[index].trip(:no_way))
  }
}

// Books the turn on which someone who has just arrived will next set off.
fn Day.await_errand(edit self, index: Size, arrived_at: Duration) {
  traveler = @travelers[index]
  errand = traveler.person.errands.get(traveler.errands_done) else return
  time = max(errand.not_before, arrived_at + errand.stay)
  @turns.push(Turn { time, person: index }, is_sooner)
}

// Returns the call that the person makes, or none if they walk.
fn Day.take_turn(edit self, turn: Turn, landings: [Landing]) -> Call? {
  claim @tower == old @tower and @people() == (old self).people()
  claim (old @trips).is_prefix_of(@trips)

  // Someone who is setting off takes the best way for these queues. Anyone else keeps to theirs.
  spec before = (old @travelers)[turn.person]
  claim if before.exits.size > 0 {
    @travelers[turn.person] == before
  } else {
    before.person.errands.get(before.errands_done) is some(plan) and any way: Route {
      way.exits == @travelers[turn.person].exits
        and routes.is_best_choice(@tower, landings, plan.purpose.role, before.floor, plan.to, way)
    }
  }

  claim result?.to == @travelers[turn.person].exits.first()

  Turn { time, person } = turn
  edit traveler = @travelers[person]
  from = traveler.floor
  if traveler.exits.is_empty() {
    errand = traveler.errand()
    route = routes.choose(edit @reckoner, landings, errand.purpose.role, from, errand.to)
      else panic("someone who got in plans only trips that have a way")
    if route.is_walk() {
      // Nothing can hold up a walk, so it's settled at once.
      walk = Walk { person, from, began_at: time, arrived_at: time + 1s * route.seconds }
      traveler.floor = errand.to
      @end_trip(person, traveler.trip(:walked(walk)), walk.arrived_at)
      return none
    }

    traveler.exits = route.exits
  }

  Call { person, from, to: traveler.exits[0], made_at: time }
}

fn Day.end_ride(edit self, ride: Ride) {
  proved require dispatch.is_possible(ride, @tower.shafts)
  claim @tower == old @tower and @people() == (old self).people()
  claim (old @trips).is_prefix_of(@trips)

  index = ride.call.person
  edit traveler = @travelers[index]
  traveler.floor = traveler.exits.remove(0)
  traveler.rides.push(ride)
  if not traveler.exits.is_empty() {
    @turns.push(Turn { time: ride.arrived_at + change_time, person: index }, is_sooner)
    return
  }

  rides = replace(edit traveler.rides, [])
  @end_trip(index, traveler.trip(:rode(rides)), ride.arrived_at)
}

fn Day.end_trip(edit self, index: Size, take trip: Trip, arrived_at: Duration) {
  proved require is_true_record(trip, @tower, @people())

  @trips.push(trip)
  @travelers[index].errands_done += 1
  @await_errand(index, arrived_at)
}

fn Traveler.errand(self) -> Errand { @person.errands[@errands_done] }

fn Traveler.trip(self, take outcome: Outcome) -> Trip {
  errand = @errand()
  Trip { lease_floor: @person.lease_floor, purpose: errand.purpose, to: errand.to, outcome }
}
