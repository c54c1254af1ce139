import random
import ./audit { audit_rides }
import ./lease { Lease, RentRoll }
import ./people { plan_day }
import ./plain_routes
import ./sample {
  SampleTower, Upstairs, draw_tall_tower, every_floor, lease_of, person_for, roll_of, sample_height,
  tower_of, two_zones,
}
import ./shaft { Model, Stops }
import ./tenant { FloorCount, Trade }

test "a trip by a transfer lobby is timed from the first button to the last door" {
  tower = tower_of(12, [(:express, [0, 10]), (:local, [10, 12])], [10])
  trips = play(tower, [person_for(12, 1h)])
  :rode(rides) = trips[0].outcome else panic("there's a way")
  expect rides.map(ride => (ride.shaft, ride.call.to)) == [(0, 10), (1, 12)]
  expect trips[0].door_to_door() == (3.5s + 11s) + 5s + (4s + 6s)

  // The stay begins when they really arrive.
  expect all_rides(trips)[2].call.made_at == rides[1].arrived_at + 1h
}

test "someone with no way up makes no other trip" {
  trips = play(tower_of(3, [(:local, [0, 2])]), [person_for(3, 1h)])
  expect trips == [Trip { lease_floor: 3, purpose: :arriving, to: 3, outcome: :no_way }]
}

test "an empty tower has a day with no trips" { expect play(Tower(3), []).is_empty() }

test "forty people who set off together each see those before them in the queues" {
  tower = tower_of(20, two_zones, [16])
  people = List.filled(40, person_for(20, 8h))
  trips = play(tower, people).filter(trip => trip.purpose == :arriving)
  first_rides = all_rides(trips).filter(ride => ride.call.from == ground)
  expect first_rides
      .sorted_by(ride => ride.call.person)
      .map(ride => (Int(ride.shaft), Int(ride.call.to)))
    == List.filled(24, (2, 16)) + List.filled(12, (5, 20)) + List.filled(4, (2, 16))
  check_day(tower, people)
}

test "staff walk once there's a whole load ahead of them, and a visitor rides all the same" {
  tower = tower_of(4, [(:local, every_floor(4))])
  people = List.filled(14, person_for(1, 8h)) + [person_for(1, 1h, :visitor)]
  trips = play(tower, people).filter(trip => trip.to == 1).sorted_by(trip => start_of(trip).0)
  expect trips.map(trip => trip.outcome is :walked(_))
    == List.filled(12, false) + [true, true, false]
  for person in [12, 13] {
    expect trips[person].outcome
      == :walked(Walk { person, from: 0, began_at: 9h, arrived_at: 9h + 15s })
  }

  check_day(tower, people)
}

test "the stairs don't lead to a floor that no car serves" {
  floor: Floor = each(1, 2)
  expect play(tower_of(3, [(:local, [0, 3])]), [person_for(floor, 1h)]).map(trip => trip.outcome)
    == [:no_way]
}

test "people on the stairs make no difference to how the cars move" (seed: u32) {
  // The car to floor 1 is so slow that everyone walks there.
  upstairs: List<(Model, Stops)> = [
    (:local, [0, 4, 8, 12]),
    (:local, [0, 4, 8]),
    (:express, [0, 8, 12]),
  ]
  tower = tower_of(12, upstairs + [(:local, [0, 1, 12])], [8])
  var rng = random.new(seed), people = List<Person>()
  for index in 0..160 {
    var person = person_for(if index < 80 { 4 * rng.between(1, 3) } else { 1 }, 1s * rng.below(200))
    person.errands[0].not_before = 10h + 57m + 1s * rng.below(300)
    people.push(person)
  }

  expect all_rides(play(tower, people)) == all_rides(play(tower, people[..80]))
}

// Floods the tower from the ground.
fn floors_with_a_way(tower: Tower) -> Set<Floor> {
  var found = Set.of([ground])
  for _ in tower.shafts {
    for shaft in tower.shafts {
      if shaft.stops.any(stop => found.has(stop) and (stop == 0 or tower.lobbies.has(stop))) {
        found.extend(shaft.stops)
      }
    }
  }

  found
}

// Leaves out each lease that would go through the roof, or share a floor with an earlier one.
fn those_that_fit(leases: [Lease]) -> List<Lease> {
  var kept = List<Lease>()
  for lease in leases.filter(each => each.top() <= sample_height) {
    if kept.all(other => other.top() < lease.floor or lease.top() < other.floor) {
      kept.push(lease)
    }
  }

  kept
}

test "everyone with a way to their floor makes each of their own trips, and gets home" (
  sample: SampleTower,
  tenants: List<(Upstairs, Trade, FloorCount)>,
  seed: u8,
) {
  tower = sample.build()
  leases = tenants.map(((floor, trade, floors)) => lease_of(floor, trade, floors))
  check_day(tower, plan_day(tower, roll_of(tower, those_that_fit(leases)), seed))
}

test "so does everyone in a full, tall tower with many cars and lobbies" (seed: u32) {
  var rng = random.new(seed)
  cars = rng.between(4, 17)
  tower = draw_tall_tower(edit rng, 24, cars, most_other_stops: 7, percent_express: 25)
  leases = every_floor(24)[1..]
    .filter(floor => tower.free_bays(floor) > 0)
    .map(floor => lease_of(floor, Trade.all[rng.below(Trade.all.size)]))
  check_day(tower, plan_day(tower, roll_of(tower, leases), seed))
}

fn check_day(tower: Tower, people: [Person]) {
  trips = play(tower, people)
  audit_rides(tower, all_rides(trips))
  check_choices(tower, trips)

  var made = List.filled(people.size, List<Trip>()), turned_away = List<(Floor, Floor)>()
  for trip in trips {
    match trip.outcome {
      :rode(rides) => made[rides[0].call.person].push(trip)
      :walked(walk) => made[walk.person].push(trip)
      :no_way => turned_away.push((trip.lease_floor, trip.to))
    }
  }

  reachable = floors_with_a_way(tower)
  shut_out = people.filter(person => not reachable.has(person.errands[0].to))
  expect turned_away == shut_out.map(person => (person.lease_floor, person.errands[0].to))
  for index, person in people {
    if reachable.has(person.errands[0].to) { follow(index, person, made[index]) }
  }
}

// Returns who set off on a trip, from where and when.
fn start_of(trip: Trip) -> (Size, Floor, Duration) {
  match trip.outcome {
    :rode(rides) => (rides[0].call.person, rides[0].call.from, rides[0].call.made_at)
    :walked(walk) => (walk.person, walk.from, walk.began_at)
    :no_way => panic("the trip was made")
  }
}

type Event = sets_off(Trip) | calls(Ride)

// Works out from the record alone who was waiting as each trip began, and checks that it went the
// best way for those queues.
fn check_choices(tower: Tower, trips: [Trip]) {
  var events = List<(Duration, Size, Event)>(), got_out = Set<(Duration, Size)>()
  for trip in trips.filter(each => each.outcome is not :no_way) {
    (person, _, time) = start_of(trip)
    events.push((time, person, :sets_off(trip)))
  }

  for ride in all_rides(trips) {
    events.push((ride.call.made_at, ride.call.person, :calls(ride)))
    got_out.add((ride.arrived_at, ride.call.person))
  }

  // At each moment, people go in turn, the cars act, and then those who have just got out go.
  events.sort_by(((time, person, _)) => (time, got_out.has((time, person)), person))
  var waiting = List<Ride>()
  for (now, person, event) in events {
    cars_have_acted = got_out.has((now, person))
    waiting.retain(ride => if cars_have_acted {
      ride.boarded_at > now
    } else {
      ride.boarded_at >= now
    })

    match event {
      :calls(ride) => waiting.push(ride)
      :sets_off(trip) => {
        queues = waiting.map(ride => ride.call)
        best = plain_routes.choose(
          tower,
          queues,
          trip.purpose != :visiting,
          start_of(trip).1,
          trip.to,
        ) else panic("the trip had a way")
        expect best.exits == all_rides([trip]).map(ride => ride.call.to)
        if best.exits.is_empty() { expect trip.door_to_door() == 1s * best.seconds }
      }
    }
  }
}

// Checks that a person's rides and walks join up into the day that they planned.
fn follow(index: Size, person: Person, trips: [Trip]) {
  expect trips.size == person.errands.size
  var floor = ground, time = 0s
  for i, trip in trips {
    errand = person.errands[i]
    expect (trip.lease_floor, trip.purpose) == (person.lease_floor, errand.purpose)
    expect start_of(trip) == (index, floor, max(errand.not_before, time + errand.stay))
    expect trip.to == errand.to
    if trip.outcome is :walked(walk) {
      floor = trip.to
      time = walk.arrived_at
    }

    for ride in all_rides([trip]) {
      expect ride.call.person == index and ride.call.from == floor and ride.call.made_at >= time
      floor = ride.call.to
      time = ride.arrived_at
    }

    expect floor == errand.to
  }

  expect floor == ground
}

test "a trip to a canteen always reckons quicker than the same person's trip to the street" (
  sample: SampleTower,
  canteens: (Upstairs, Upstairs),
) {
  tower = sample.build()
  var leases: List<Lease> = [lease_of(canteens.0, :canteen), lease_of(canteens.1, :canteen)]
  for floor in 1..=sample_height { leases.push(lease_of(floor, :studio)) }

  for trip in play(tower, plan_day(tower, roll_of(tower, those_that_fit(leases)), 1)) {
    if trip.purpose != :lunch or trip.to == ground or trip.to == trip.lease_floor { continue }

    [to_canteen, to_street] = [trip.to, ground].filter_map(
      to => plain_routes.choose(tower, [], true, trip.lease_floor, to)
    ) else panic("there's a way to both")
    expect to_canteen.seconds < to_street.seconds
  }
}

// Returns all that happened to these tenants' people, but for their numbers, which count everyone.
fn days_of(roll: RentRoll, trips: [Trip]) -> List<Trip> {
  var own = trips.filter(trip => roll.on_floor(trip.lease_floor) is not none)
  for edit trip in own {
    if edit trip.outcome is :walked(walk) { walk.person = 0 }
    if edit trip.outcome is :rode(rides) {
      rides = rides.map(ride => Ride { ..ride, call: Call { ..ride.call, person: 0 } })
    }
  }

  own
}

test "a tenant with no floor that can be reached makes no difference to anyone else's day" (
  seed: u32,
) {
  // Cars with few stops, and few lobbies, leave floors that are joined to others but not to G.
  var rng = random.new(seed), shafts = List<(Model, Stops)>()
  floors = every_floor(sample_height)
  for _ in 0..3 {
    shafts.push((:local, rng.sample(floors, rng.between(2, 4)).sorted()))
  }

  tower = tower_of(sample_height, shafts, rng.sample(floors[1..], rng.below(2)))

  var leases = List<Lease>()
  for floor in 1..=sample_height {
    trade = Trade.all[rng.below(Trade.all.size)]
    leases.push(
      if rng.below(3) == 0 {
        lease_of(floor, :canteen)
      } else {
        lease_of(floor, trade, rng.between(1, 2))
      }
    )
  }

  everyone = roll_of(tower, those_that_fit(leases))
  reachable = floors_with_a_way(tower)
  var others = copy everyone
  for lease in everyone.leases {
    if not lease.floors().any(floor => reachable.has(floor)) { _ = others.end(lease.floor) }
  }

  expect days_of(others, play(tower, plan_day(tower, everyone, seed)))
    == days_of(others, play(tower, plan_day(tower, others, seed)))
}
