// Runs the cars. Each sweeps up and then down, picks up the people who are going its way, and
// leaves alone the calls that another car is about to answer. The lines that are marked as
// shortcuts only save time.
part dispatch_shortcuts

import ./car { Call, Car, Rider }
import ./landing { Direction, Landing, nobody_waiting }
import ./shaft { Floor, Shaft }
import ./tower { Tower }

const door_time = 3s

// A car leaves a call to another one that will be there no more than this much later than it could.
const claim_margin = 10s

// Until this time of day, a car with nothing to do goes back to its lowest stop.
const morning_ends = 11h

// A ride that has ended. `shaft` is the shaft's number.
pub data Ride { shaft: Size, call: Call, boarded_at: Duration, arrived_at: Duration }

pub fn Ride.wait(self) -> Duration { @boarded_at - @call.made_at }

// Says whether the ride was in one of these shafts, between two floors that it serves.
pub spec fn is_possible(ride: Ride, shafts: [Shaft]) -> Bool {
  shafts.any(shaft => shaft.number == ride.shaft and serves(shaft, ride.call))
}

spec fn serves(shaft: Shaft, call: Call) -> Bool {
  shaft.stops.has(call.from) and shaft.stops.has(call.to)
}

// `heading` is the way that the car means to leave that floor.
data Stop { floor: Floor, heading: Direction }

type Elevator {
  car: Car,
  heading: Direction = :up,
  busy_until: Duration = 0s,
  has_doors_open: Bool = false,
  is_parked: Bool = false,  // shortcut
}

pub type Dispatcher {
  elevators: List<Elevator>,
  pub readonly landings: List<Landing>,  // by floor
}

pub spec fn Dispatcher.shafts(self) -> [Shaft] { @elevators.map(elevator => elevator.car.shaft) }

// Counts how often this call is in a queue or aboard a car.
pub spec fn Dispatcher.holds(self, call: Call) -> Int {
  @landings.sum(landing => landing.queue.count(each => each == call))
    + @elevators.sum(elevator => elevator.holds(call))
}

spec fn Elevator.holds(self, call: Call) -> Int { @car.riders.count(rider => rider.call == call) }

pub fn Dispatcher.new(tower: Tower) -> Dispatcher {
  claim result.shafts() == tower.shafts
  claim every call: Call { result.holds(call) == 0 }

  Dispatcher {
    elevators: tower.shafts.map(shaft => Elevator { car: Car(shaft) }),
    landings: nobody_waiting(tower),
  }
}

pub fn Dispatcher.add_call(edit self, call: Call) {
  claim @shafts() == (old self).shafts()
  claim every each: Call {
    @holds(each) == (old self).holds(each) + if each == call { 1 } else { 0 }
  }

  @landings[call.from].join(call)
  @unpark_cars_for(call)  // shortcut
}

// Returns when a car will next finish what it's doing, or none if they're all idle.
pub fn Dispatcher.next_event(self, now: Duration) -> Duration? {
  var next: Duration? = none
  for elevator in @elevators {
    if elevator.busy_until > now {
      next = min(next else elevator.busy_until, elevator.busy_until)
    }
  }

  next
}

// Gives each car that's free its next thing to do, and returns the rides that end now.
pub fn Dispatcher.advance(edit self, now: Duration) -> List<Ride> {
  claim @shafts() == (old self).shafts()
  claim every ride in result { is_possible(ride, @shafts()) and ride.arrived_at == now }

  // Nobody vanishes or is carried twice: a call is held until it ends in just one ride.
  claim every call: Call {
    @holds(call) + result.count(ride => ride.call == call) == (old self).holds(call)
  }

  var rides = List<Ride>()
  var free = @free_cars(now)
  while not free.is_empty() {
    invariant every ride in rides { is_possible(ride, @shafts()) and ride.arrived_at == now }

    // Each car's turn only moves calls along, from a queue to a car and from a car to a ride.
    invariant every call: Call {
      @holds(call) + rides.count(ride => ride.call == call) == (old self).holds(call)
    }

    index = free.remove(free.find_where(each => @goes_first(@elevators[each], now)) else 0)
    number = @elevators[index].car.shaft.number
    leaving = @operate(index, now)
    @park_if_idle(index)  // shortcut
    spec before = rides
    for done, rider in leaving {
      invariant every call: Call {
        rides.count(ride => ride.call == call)
          == before.count(ride => ride.call == call)
            + leaving[..done].count(each => each.call == call)
      }

      rides.push(Ride {
        shaft: number,
        call: rider.call,
        boarded_at: rider.boarded_at,
        arrived_at: now,
      })
    }
  }

  rides
}

fn Dispatcher.free_cars(self, now: Duration) -> List<Size> {
  var free = List<Size>()
  for index, elevator in @elevators {
    if elevator.is_parked { continue }  // shortcut
    if elevator.busy_until <= now { free.push(index) }
  }

  free
}

// A car that's stopping where someone is waiting has its turn before the rest, so that no other
// sets off for a person whom it takes. That goes for one that's only there to let someone out, too.
fn Dispatcher.goes_first(self, elevator: Elevator, now: Duration) -> Bool {
  floor = elevator.car.floor
  if @landings[floor].queue.is_empty() { return false }
  if @has_no_business_on(elevator.car, floor) { return false }  // shortcut

  @next_stop(elevator, now)?.floor == floor
}

// Gives the car one turn, in which people get out and in, and it's given its next thing to do.
// Returns those who got out.
fn Dispatcher.operate(edit self, index: Size, now: Duration) -> List<Rider> {
  claim @shafts() == (old self).shafts()
  claim every rider in result { serves(@shafts()[index], rider.call) }
  claim every call: Call {
    @holds(call) + result.count(rider => rider.call == call) == (old self).holds(call)
  }

  leaving = @elevators[index].car.let_out()
  next = @next_stop(@elevators[index], now)
  edit elevator = @elevators[index]
  boarded = if next is some(stop) and stop.floor == elevator.car.floor {
    elevator.load(edit @landings[stop.floor], stop.heading, now)
  } else {
    0
  }

  elevator.carry_on(leaving.size + boarded, next, now)
  leaving
}

// Turns the car this way, and takes in those who are going its way. Returns how many got in.
fn Elevator.load(edit self, edit landing: Landing, heading: Direction, now: Duration) -> Size {
  claim @car.shaft == old @car.shaft
  claim every call: Call {
    @holds(call) + landing.queue.count(each => each == call)
      == (old self).holds(call) + (old landing).queue.count(each => each == call)
  }

  @heading = heading
  var left = Landing()
  for call in landing.queue {
    if not (@heading.leads(call.from, call.to) and @car.board(call, now)) { left.join(call) }
  }

  boarded = landing.queue.size - left.queue.size
  landing = left
  boarded
}

// `people` is how many have just got in or out.
fn Elevator.carry_on(edit self, people: Size, next: Stop?, now: Duration) {
  proved require if next is some(stop) { @car.shaft.stops.has(stop.floor) }

  if people > 0 {
    @hold_doors(people, now)
  } else if next is some(stop) {
    @depart(stop, now)
  } else {
    @rest(now)
  }
}

fn Elevator.hold_doors(edit self, people: Size, now: Duration) {
  doors = if @has_doors_open { 0s } else { door_time }
  @busy_until = now + doors + @car.shaft.model.per_person * people
  @has_doors_open = true
}

fn Elevator.depart(edit self, stop: Stop, now: Duration) {
  proved require @car.shaft.stops.has(stop.floor)

  @busy_until = now + @car.shaft.model.run_time(@car.floor, stop.floor)
  @car.move_to(stop.floor)
  @heading = stop.heading
  @has_doors_open = false
}

fn Elevator.rest(edit self, now: Duration) {
  @has_doors_open = false
  bottom = @car.shaft.bottom()
  if now < morning_ends and @car.floor != bottom {
    @depart(Stop { floor: bottom, heading: :up }, now)
  }
}

// Returns the first stop where the car has something to do, which may be the floor that it's on. It
// goes on ahead, then all the way back, and then returns to where it is.
fn Dispatcher.next_stop(self, elevator: Elevator, now: Duration) -> Stop? {
  claim if result is some(stop) { elevator.car.shaft.stops.has(stop.floor) }

  stops = elevator.car.shaft.stops
  here = stops.find(elevator.car.floor) else panic("a car is always at one of its stops")

  // A round trip leaves each stop but the top going up, and then each but the bottom going down.
  top = stops.size - 1
  round_trip = 2 * top
  start = if elevator.heading == :up { here } else { round_trip - here }
  for step in 0..round_trip {
    place = (start + step) % round_trip
    stop = if place < top {
      Stop { floor: stops[place], heading: :up }
    } else {
      Stop { floor: stops[round_trip - place], heading: :down }
    }

    if elevator.car.has_rider_for(stop.floor) { return stop }
    if not elevator.car.is_full() and @has_open_call(elevator, stop, now) { return stop }
  }

  none
}

// Says whether someone at the stop could use this car, and won't fit in one that's on its way.
fn Dispatcher.has_open_call(self, elevator: Elevator, stop: Stop, now: Duration) -> Bool {
  if @has_no_caller(elevator.car, stop) { return false }  // shortcut

  var coming = @cars_coming(elevator, stop, now)
  var dead_ends = DeadEnds(@landings.size)  // shortcut
  for call in @landings[stop.floor].queue {
    if dead_ends.has(call.to) { continue }  // shortcut
    if not stop.heading.leads(call.from, call.to) or @take_seat(edit coming, call) { continue }
    if elevator.car.shaft.stops.has(call.to) { return true }
    dead_ends.add(call.to)  // shortcut
  }

  false
}

// Counts the caller into the first of these cars that can take them. Returns false if none can.
fn Dispatcher.take_seat(self, edit coming: List<Coming>, call: Call) -> Bool {
  first = coming.find_where(
    each => each.room > 0 and @elevators[each.index].car.shaft.stops.has(call.to)
  ) else return false
  coming[first].room -= 1
  true
}

data Coming { index: Size, room: Int }

// Returns the other cars that this one should leave the stop's calls to. Nobody on its own floor is
// made to wait for another car.
fn Dispatcher.cars_coming(self, elevator: Elevator, stop: Stop, now: Duration) -> List<Coming> {
  var coming = List<Coming>()
  if stop.floor == elevator.car.floor { return coming }

  latest = now + elevator.car.shaft.model.run_time(elevator.car.floor, stop.floor) + claim_margin
  for index, other in @elevators {
    if now < other.busy_until <= latest and @will_answer(other, stop) {
      coming.push(Coming { index, room: other.car.room() })
    }
  }

  coming
}

// Says whether the car is at the stop or on its way there, and will leave it the right way.
fn Dispatcher.will_answer(self, elevator: Elevator, stop: Stop) -> Bool {
  elevator.car.floor == stop.floor
    and (elevator.heading == stop.heading or @can_turn_round(elevator.car))
}

// A car with nobody to carry further turns round for a lone caller. With several waiting, another
// call could draw it on.
fn Dispatcher.can_turn_round(self, car: Car) -> Bool { car.is_emptying() and @has_lone_caller() }

// Says whether just one person is waiting in the whole tower.
fn Dispatcher.has_lone_caller(self) -> Bool { @landings.sum(landing => landing.queue.size) == 1 }
