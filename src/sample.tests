// Towers, tenants and trips for tests.
import random { Rng }
import ./car { Call }
import ./day { Trip, Walk }
import ./dispatch { Ride }
import ./lease { Lease, RentRoll }
import ./people { Errand, Person }
import ./routes { Role }
import ./shaft { Floor, Model, Shaft, Stops, ground }
import ./tenant { FloorCount, Tenant, Trade }
import ./tower { Tower }

pub fn tower_of(height: Floor, shafts: [(Model, Stops)], lobbies: [Floor] = []) -> Tower {
  var tower = Tower(height)
  for (model, stops) in shafts {
    tower.add_shaft(Shaft { number: tower.unused_number(), model, stops })
  }

  for floor in lobbies { tower.add_lobby(floor) }
  tower
}

pub fn every_floor(top: Floor) -> Stops { List.filled_by(top + 1, floor => Floor(floor)) }

// With a lobby on 16, the floors above it can be reached by express and local, or by the last car.
pub const two_zones: List<(Model, Stops)> = [
  (:local, [0, 1, 2, 3, 4]),
  (:local, [0, 1, 2, 3, 4]),
  (:express, [0, 16]),
  (:local, [16, 17, 18, 19, 20]),
  (:local, [16, 17, 18, 19, 20]),
  (:local, [0, 17, 18, 19, 20]),
]

// Returns the lease of a firm that's typical of its trade, but for any terms that are given. It's
// named as a real one would be, such as "Voss Legal".
pub fn lease_of(
  floor: Floor,
  trade: Trade,
  floors: FloorCount = 1,
  rate: Size? = none,
  patience: Duration? = none,
) -> Lease {
  usual = Tenant.typical("Voss {trade.title}", trade)
  tenant = Tenant {
    ..usual,
    floors,
    rate: rate else usual.rate,
    patience: patience else usual.patience,
  }

  Lease { tenant, floor }
}

pub fn roll_of(tower: Tower, leases: [Lease]) -> RentRoll {
  var roll = RentRoll()
  for lease in leases { roll.sign(lease, tower) }
  roll
}

// Returns someone who goes up at nine, stays this long and comes down.
pub fn person_for(floor: Floor, stay: Duration, role: Role = :staff) -> Person {
  is_staff = role == :staff
  up = Errand { purpose: if is_staff { :arriving } else { :visiting }, to: floor, not_before: 9h }
  down = Errand { purpose: if is_staff { :leaving } else { :visiting }, to: ground, stay }
  Person { lease_floor: floor, errands: [up, down] }
}

pub fn trips_of(floor: Floor, count: Size, time: Duration) -> List<Trip> {
  call = Call { person: 0, from: 0, to: floor, made_at: 9h }
  ride = Ride { shaft: 0, call, boarded_at: 9h, arrived_at: 9h + time }
  trip = Trip { lease_floor: floor, purpose: :arriving, to: floor, outcome: :rode([ride]) }
  List.filled(count, trip)
}

pub fn walks_of(floor: Floor, count: Size, time: Duration) -> List<Trip> {
  walk = Walk { person: 0, from: 0, began_at: 9h, arrived_at: 9h + time }
  trip = Trip { lease_floor: floor, purpose: :arriving, to: floor, outcome: :walked(walk) }
  List.filled(count, trip)
}

// Draws a tower with four lobbies. Each car stops at two floors where people can change, and at up
// to `most_other_stops` more. One that doesn't fit is left out.
pub fn draw_tall_tower(
  edit rng: Rng,
  height: Floor,
  cars: Size,
  most_other_stops: Size,
  percent_express: Size,
) -> Tower {
  lobbies = rng.sample(every_floor(height)[1..], 4)
  var tower = tower_of(height, [], lobbies)
  for number in 0..cars {
    changes = rng.sample([ground] + lobbies, 2)
    others = rng.sample(every_floor(height), rng.between(0, most_other_stops))
    stops = Stops(Set.of(changes + others).keys().sorted())
    model: Model = if rng.below(100) < percent_express { :express } else { :local }
    tower.add_shaft(Shaft { number, model, stops }) catch :no_room(_) {}
  }

  tower
}

// Other generated towers are low, so that their shafts often meet.
pub const sample_height = 7

pub type Upstairs = Int where 1 <= it <= sample_height

// Each bit of `stops` stands for a floor.
pub data SampleShaft { model: Model, stops: u8 }
pub type SampleShafts = List<SampleShaft> where it.size <= 8
pub data SampleTower { shafts: SampleShafts, lobbies: List<Upstairs> }

pub fn SampleTower.build(self) -> Tower {
  shafts = @shafts.filter_map(shaft => (shaft.model, try Stops.of(floors_in(shaft.stops))))
  tower_of(sample_height, shafts, Set.of(@lobbies.map(floor => Floor(floor))).keys())
}

fn floors_in(bits: u8) -> List<Floor> {
  var floors = List<Floor>()
  for floor in 0..=sample_height {
    if ((bits >> floor) & 1) == 1 { floors.push(floor) }
  }

  floors
}
