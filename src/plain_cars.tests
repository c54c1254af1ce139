// A slow, plain model of the cars. Every free car has a turn at every moment, and looks at every
// call.
import ./car { Call, Rider }
import ./dispatch { Ride }
import ./shaft { Floor, Shaft }
import ./tower { Tower }

data PlainCar {
  shaft: Shaft,
  floor: Floor,
  is_going_up: Bool = true,
  riders: List<Rider> = [],
  busy_until: Duration = 0s,
  has_doors_open: Bool = false,
}

// `waiting` has everyone who is waiting anywhere in the tower, longest wait first.
data Cars { cars: List<PlainCar>, waiting: List<Call> = [], now: Duration = 0s }

// Makes the calls, which are in order of time, and runs the cars until they're all idle.
pub fn answer(tower: Tower, calls: [Call]) -> List<Ride> {
  var all = Cars { cars: tower.shafts.map(shaft => PlainCar { shaft, floor: shaft.bottom() }) }
  var rides = List<Ride>()
  loop {
    times = calls.map(call => call.made_at) + all.cars.map(car => car.busy_until)
    all.now = times.filter(time => time > all.now).min() else return rides
    all.waiting += calls.filter(call => call.made_at == all.now)

    var free = List.filled_by(all.cars.size, index => index)
    free.retain(index => all.cars[index].busy_until <= all.now)
    while not free.is_empty() {
      first = free.find_where(index => all.stops_here(all.cars[index])) else 0
      rides += all.take_turn(free.remove(first))
    }
  }
}

fn Cars.stops_here(self, car: PlainCar) -> Bool {
  @waiting.any(call => call.from == car.floor) and @next_stop(car)?.0 == car.floor
}

fn Cars.take_turn(edit self, index: Size) -> List<Ride> {
  var car = copy @cars[index]
  rides = car.riders.filter(rider => rider.call.to == car.floor).map(rider => Ride {
    shaft: car.shaft.number,
    call: rider.call,
    boarded_at: rider.boarded_at,
    arrived_at: @now,
  })

  car.riders.retain(rider => rider.call.to != car.floor)

  var stop = @next_stop(car), moved = rides.size
  if stop is some((floor, is_up)) and floor == car.floor {
    car.is_going_up = is_up
    for call in copy @waiting {
      has_room = car.riders.size < car.shaft.model.capacity
      if has_room and is_at(call, floor, is_up) and car.shaft.stops.has(call.to) {
        car.riders.push(Rider { call, boarded_at: @now })
        _ = @waiting.remove(@waiting.find(call) else panic("they were waiting"))
        moved += 1
      }
    }
  }

  if stop is none and @now < 11h and car.floor != car.shaft.bottom() {
    stop = (car.shaft.bottom(), true)
  }

  if moved > 0 {
    doors = if car.has_doors_open { 0s } else { 3s }
    car.busy_until = @now + doors + car.shaft.model.per_person * moved
  } else if stop is some((floor, is_up)) {
    car.busy_until = @now + car.shaft.model.run_time(car.floor, floor)
    (car.floor, car.is_going_up) = (floor, is_up)
  }

  car.has_doors_open = moved > 0
  @cars[index] = car
  rides
}

fn is_at(call: Call, floor: Floor, is_up: Bool) -> Bool {
  call.from == floor and (call.to > floor) == is_up
}

// Returns a floor, and whether the car will leave it going up.
fn Cars.next_stop(self, car: PlainCar) -> (Floor, Bool)? {
  stops = car.shaft.stops
  sweep = stops[..stops.size - 1].map(floor => (floor, true))
    + stops[1..].reversed().map(floor => (floor, false))
  here = sweep.find((car.floor, car.is_going_up)) else panic("a car is somewhere on its sweep")
  for (floor, is_up) in sweep[here..] + sweep[..here] {
    has_room = car.riders.size < car.shaft.model.capacity
    if car.riders.any(rider => rider.call.to == floor)
        or (has_room and @is_needed(car, floor, is_up)) {
      return (floor, is_up)
    }
  }

  none
}

// Seats the queue in the cars that are coming, and says whether anyone is left for this one.
fn Cars.is_needed(self, car: PlainCar, floor: Floor, is_up: Bool) -> Bool {
  latest = @now + car.shaft.model.run_time(car.floor, floor) + 10s
  var seats = List<Shaft>()
  for other in @cars {
    staying = other.riders.count(rider => rider.call.to != floor)
    goes_either_way = staying == 0 and @waiting.size == 1
    is_coming = other.floor == floor and (other.is_going_up == is_up or goes_either_way)
    if is_coming and floor != car.floor and @now < other.busy_until <= latest {
      seats.grow_by(other.shaft.model.capacity - staying, other.shaft)
    }
  }

  for call in @waiting.filter(each => is_at(each, floor, is_up)) {
    if seats.find_where(shaft => shaft.stops.has(call.to)) is some(seat) {
      _ = seats.remove(seat)
    } else if car.shaft.stops.has(call.to) {
      return true
    }
  }

  false
}
