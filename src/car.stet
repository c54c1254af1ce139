// An elevator car. Only this module can move one or put people in it, so its rules hold however the
// cars are dispatched.
import ./shaft { Floor, Shaft }

// A person who has pressed the button, and wants one ride.
pub data Call { person: Size, from: Floor, to: Floor, made_at: Duration }

pub data Rider { call: Call, boarded_at: Duration }

pub type Car {
  pub readonly shaft: Shaft,
  pub readonly floor: Floor,  // where it has stopped, or is about to
  pub readonly riders: List<Rider>,
}
  // A car never carries more people than its capacity.
  claim @riders.size <= @shaft.model.capacity
  // A car never stops at a floor that it doesn't serve.
  claim @shaft.stops.has(@floor)
  // Nobody is trapped in a car that can't let them out where they're going.
  claim every rider in @riders { @shaft.stops.has(rider.call.to) }
  // Nobody got in where it doesn't stop.
  claim every rider in @riders { @shaft.stops.has(rider.call.from) }

pub fn Car.new(shaft: Shaft) -> Car {
  claim result.shaft == shaft and result.riders.is_empty()

  Car { shaft, floor: shaft.bottom(), riders: [] }
}

pub fn Car.is_full(self) -> Bool { @riders.size >= @shaft.model.capacity }

pub fn Car.has_rider_for(self, floor: Floor) -> Bool {
  @riders.any(rider => rider.call.to == floor)
}

// Says whether it has nobody to carry beyond this floor.
pub fn Car.is_emptying(self) -> Bool { @riders.all(rider => rider.call.to == @floor) }

// Returns the places that will be free once the people for this floor have got out.
pub fn Car.room(self) -> Int {
  @shaft.model.capacity - @riders.count(rider => rider.call.to != @floor)
}

pub fn Car.move_to(edit self, floor: Floor) {
  proved require @shaft.stops.has(floor)
  claim self == Car { ..old self, floor }

  @floor = floor
}

// Returns false if the person has to go on waiting.
pub fn Car.board(edit self, call: Call, now: Duration) -> Bool {
  // Anyone on this floor gets in if there's room and the car goes their way, and nobody else does.
  claim result
    == (call.from == @floor
      and @shaft.stops.has(call.to)
      and (old @riders).size < @shaft.model.capacity)
  claim @riders
    == if result { old @riders + [Rider { call, boarded_at: now }] } else { old @riders }
  claim @shaft == old @shaft and @floor == old @floor

  if @is_full() or call.from != @floor or not @shaft.stops.has(call.to) { return false }
  @riders.push(Rider { call, boarded_at: now })
  true
}

pub fn Car.let_out(edit self) -> List<Rider> {
  // People get out at their own floor and no other, and nobody vanishes.
  claim result == (old @riders).filter(rider => rider.call.to == @floor)
  claim @riders == (old @riders).filter(rider => rider.call.to != @floor)
  claim @shaft == old @shaft and @floor == old @floor

  leaving = @riders.filter(rider => rider.call.to == @floor)
  @riders.retain(rider => rider.call.to != @floor)
  leaving
}
