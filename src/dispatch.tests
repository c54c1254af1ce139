import random
import ./audit { audit_rides }
import ./plain_cars
import ./sample { SampleTower, every_floor, sample_height, tower_of }
import ./shaft { Model, Stops }

// Makes the calls, which are in order of time, and runs the cars until they're all idle.
fn answer(tower: Tower, calls: [Call]) -> List<Ride> {
  answer_watching(tower, calls, (_, _) => {})
}

// Shows `watch` the dispatcher before and after each moment.
fn answer_watching(tower: Tower, calls: [Call], watch: fn(Dispatcher, Dispatcher)) -> List<Ride> {
  var dispatcher = Dispatcher(tower), rides = List<Ride>(), made = 0, now = 0s
  loop {
    times = [calls.get(made)?.made_at, dispatcher.next_event(now)].filter_map(time => time)
    now = times.min() else return rides
    while calls.get(made) is some(call) and call.made_at == now {
      dispatcher.add_call(call)
      made += 1
    }

    before = copy dispatcher
    rides += dispatcher.advance(now)
    watch(before, dispatcher)
  }
}

fn call(from: Floor, to: Floor, made_at: Duration) -> Call { Call { person: 0, from, to, made_at } }

test "one ride takes the doors, the step in and the run" {
  rides = answer(tower_of(4, [(:local, [0, 2, 4])]), [call(0, 4, 9h)])
  expect rides.map(ride => (ride.wait(), ride.arrived_at)) == [(0s, 9h + 3s + 1s + 3s + 6s)]
}

test "the thirteenth person waits for the car to come back" {
  rides = answer(tower_of(4, [(:local, [0, 4])]), List.filled(13, call(0, 4, 9h)))
  expect rides.map(ride => ride.wait()) == List.filled(12, 0s) + [15s + 9s + 15s + 9s]
}

test "a car passes someone who is going the other way, and collects them on its way back" {
  tower = tower_of(6, [(:local, [0, 3, 6])])
  rides = answer(tower, [call(0, 6, 9h), call(3, 0, 9h)])
  expect rides.map(ride => ride.call.to) == [6, 0]
  expect rides[1].boarded_at > rides[0].arrived_at
}

test "one call brings one car, and a crowd brings two" {
  tower = tower_of(6, [(:local, [0, 6]), (:local, [0, 6])])
  var dispatcher = Dispatcher(tower)
  dispatcher.add_call(call(6, 0, 17h))
  _ = dispatcher.advance(17h)
  expect dispatcher.elevators.map(elevator => elevator.car.floor) == [6, 0]

  expect answer(tower, List.filled(20, call(6, 0, 17h))).all(ride => ride.wait() == 12s)
}

test "an idle car waits at the bottom in the morning, and where it is later" {
  tower = tower_of(6, [(:local, [0, 6])])
  expect answer(tower, [call(0, 6, 9h), call(0, 6, 10h)])[1].wait() == 0s
  expect answer(tower, [call(0, 6, 14h), call(0, 6, 15h)])[1].wait() == 12s
}

test "a stop takes time for those who get out and for those who get in" {
  rides = answer(tower_of(4, [(:local, [0, 2, 4])]), [call(0, 2, 14h), call(2, 4, 14h)])
  expect rides.map(ride => ride.arrived_at - 14h) == [4s + 6s, 4s + 6s + 5s + 6s]
}

test "the doors open once for a latecomer, but again after the car has stood idle" {
  calls = [call(0, 4, 14h), call(0, 4, 14h + 2s), call(4, 0, 15h)]
  rides = answer(tower_of(4, [(:local, [0, 4])]), calls)
  expect rides.map(ride => ride.arrived_at) == [14h + 5s + 9s, 14h + 5s + 9s, 15h + 4s + 9s]
}

test "a car on its way down collects those below it before it goes back up" {
  calls = [call(2, 0, 14h), call(4, 0, 14h), call(6, 0, 14h), call(6, 0, 14h + 20s)]
  rides = answer(tower_of(6, [(:local, [0, 2, 4, 6])]), calls)
  expect rides.map(ride => (ride.call.from, ride.boarded_at - 14h))
    == [(6, 12s), (4, 22s), (2, 32s), (6, 32s + 4s + 6s + 6s + 12s)]
}

// Returns the floor that each car sets off for, or stays on, when these calls are made at 17:00.
fn first_moves(tower: Tower, calls: [Call]) -> List<Floor> {
  var dispatcher = Dispatcher(tower)
  for each in calls { dispatcher.add_call(each) }
  _ = dispatcher.advance(17h)
  dispatcher.elevators.map(elevator => elevator.car.floor)
}

test "a second car comes for anyone whom the first has no room for, or isn't going to" {
  tower = tower_of(6, [(:local, [0, 3, 6]), (:local, [0, 3, 6])])
  expect first_moves(tower, List.filled(12, call(6, 0, 17h))) == [6, 0]
  expect first_moves(tower, List.filled(13, call(6, 0, 17h))) == [6, 6]
  expect first_moves(tower, [call(6, 0, 17h), call(3, 0, 17h)]) == [6, 3]
}

test "a call isn't left to a car that would be much later" {
  (top, second_car) = each((7, 6), (8, 8))
  tower = tower_of(top, [(:local, [0, top - 1, top]), (:local, [top - 1, top])])
  expect first_moves(tower, [call(top, top - 1, 17h)]) == [top, second_car]
}

test "nobody waits for a busy car while an idle one is on their floor" {
  tower = tower_of(6, [(:local, [0, 6]), (:local, [0, 6])])
  expect answer(tower, [call(0, 6, 9h), call(0, 6, 9h + 2s)]).all(ride => ride.wait() == 0s)
}

const tall_pair: List<(Model, Stops)> = [(:local, [0, 1, 20]), (:local, [0, 1, 20])]

test "a car isn't called away to a floor where another is standing" {
  calls = [call(0, 20, 14h), call(0, 1, 15h), call(20, 0, 15h + 1s)]
  expect answer(tower_of(20, tall_pair), calls).map(ride => ride.wait()) == [0s, 0s, 0s]
}

test "a car isn't called away to a floor at the moment that another gets there" {
  calls = [call(0, 1, 14h), call(20, 0, 14h + 1s), call(1, 0, 14h + 35s)]
  rides = answer(tower_of(20, tall_pair), calls)
  expect rides.first_where(ride => ride.call.from == 1)?.wait() == 0s
}

test "a call at the end of a shaft is left to a car that's about to bring someone there" {
  calls = [
    call(0, 20, 14h),
    call(0, 20, 14h + 10s),
    call(20, 0, 15h),
    call(0, 1, 15h + 30s),
    call(20, 0, 15h + 31s),
  ]
  expect answer(tower_of(20, tall_pair), calls).map(ride => ride.wait()) == [0s, 0s, 0s, 7s, 0s]
}

test "a lone caller is left to a car that's emptying on their floor, or on its way to" {
  (called_at, to) = each((15h + 10s, 0), (15h + 6s, 0), (15h + 10s, 20), (15h + 6s, 20))
  calls = [call(0, 20, 14h), call(0, 1, 15h), call(1, to, called_at), call(20, 0, 15h + 14s)]
  rides = answer(tower_of(20, tall_pair), calls).sorted_by(ride => ride.call.made_at)
  expect rides.map(ride => (Int(ride.shaft), ride.wait())) == [(0, 0s), (1, 0s), (1, 2.5s), (0, 0s)]
}

test "a second car still comes for them if it would be over 10 seconds sooner" {
  // A gets to floor 1 after 19.5s, and takes 15s to empty. B is 4.5s away.
  (called_after, shaft, wait) = each((19.9s, 1, 4.5s), (20s, 0, 14.5s))
  calls = List.filled(12, call(0, 1, 14h)) + [call(1, 0, 14h + called_after)]
  ride = answer(tower_of(20, tall_pair), calls)[12]
  expect ride.shaft == shaft and ride.wait() == wait
}

type AnyFloor = Int where 0 <= it <= sample_height
type Headcount = Int where 1 <= it <= 30
data Crowd { from: AnyFloor, to: AnyFloor, size: Headcount, seconds_later: u8 }

test "crowds that call at once are all carried, within the rules" (
  sample: SampleTower,
  crowds: List<Crowd>,
) {
  tower = sample.build()
  var calls = List<Call>(), now = morning_ends - 5m
  for crowd in crowds {
    if crowd.from == crowd.to { continue }
    if not tower.shafts.any(shaft => shaft.joins(crowd.from, crowd.to)) { continue }

    now += 1s * Int(crowd.seconds_later)
    for _ in 0..crowd.size {
      calls.push(Call { person: calls.size, from: crowd.from, to: crowd.to, made_at: now })
    }
  }

  rides = answer(tower, calls)
  expect rides.map(ride => ride.call).sorted_by(each => each.person) == calls
  audit_rides(tower, rides)
}

test "a second car sets off for a lone caller only if it would be over 10 seconds sooner" (
  sample: SampleTower,
  seed: u8,
) {
  tower = sample.build()
  var calls = List<Call>(), now = 14h, rng = random.new(seed)
  for _ in 0..60 {
    shaft = rng.choice(tower.shafts) else return
    floors = rng.sample(shaft.stops, 2)
    now += 1s * rng.below(30)
    calls.push(call(floors[0], floors[1], now))
  }

  _ = answer_watching(tower, calls, (before, after) => expect_no_wasted_run(before, after))
}

fn expect_no_wasted_run(before: Dispatcher, after: Dispatcher) {
  waiting = before.landings.flat_map(landing => landing.queue)
  [caller] = waiting else return
  for index, sent in after.elevators {
    if sent.car.floor == before.elevators[index].car.floor { continue }
    if sent.car.riders.any(rider => rider.call.to == sent.car.floor) { continue }

    expect after.landings[sent.car.floor].queue == [caller]
    for other in before.elevators.filter(each => is_there_for(each.car, caller)) {
      expect sent.busy_until + 10s < other.busy_until
    }
  }
}

// The car is at the caller's floor or on its way there, and nothing stops it from taking them.
fn is_there_for(car: Car, caller: Call) -> Bool {
  further = car.riders.filter(rider => rider.call.to != car.floor)
  car.floor == caller.from
    and car.shaft.stops.has(caller.to)
    and further.size < car.shaft.model.capacity
    and further.all(rider => (rider.call.to > car.floor) == (caller.to > car.floor))
}

test "the cars make just the rides that a plain model does, in a jam or a lull" (
  sample: SampleTower,
  seed: u32,
) {
  compare_rides_with_model(sample.build(), seed)
}

test "so do cars that share most of their stops, and often leave calls to each other" (seed: u32) {
  var rng = random.new(seed), shafts = List<(Model, Stops)>()
  for _ in 0..rng.between(2, 6) {
    shafts.push((Model.all[rng.below(2)], rng.sample(every_floor(5), rng.between(4, 6)).sorted()))
  }

  compare_rides_with_model(tower_of(5, shafts), seed)
}

fn compare_rides_with_model(tower: Tower, seed: u32) {
  var calls = List<Call>(), now = morning_ends - 3m, rng = random.new(seed)
  (largest_crowd, longest_gap) = each((30, 8), (3, 5), (1, 30))
  for _ in 0..30 {
    shaft = rng.choice(tower.shafts) else return
    floors = rng.sample(shaft.stops, 2)
    now += 500ms * rng.below(2 * longest_gap)
    for _ in 0..rng.between(1, largest_crowd) {
      calls.push(Call { person: calls.size, from: floors[0], to: floors[1], made_at: now })
    }
  }

  expect answer(tower, calls) == plain_cars.answer(tower, calls)
}
