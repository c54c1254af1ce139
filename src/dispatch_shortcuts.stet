// Saves the dispatcher time in a jam, where a queue holds thousands and most cars can help none of
// them. Nothing here decides where a car goes: delete the lines of dispatch.stet that are marked as
// shortcuts, and every ride is the same. The tests hold the cars to plain_cars, which has none.
part of dispatch

// Says whether nobody at this stop can use the car. It goes by the tally, and not along the queue.
fn Dispatcher.has_no_caller(self, car: Car, stop: Stop) -> Bool {
  not @landings[stop.floor].has_caller_for(car.shaft, stop.floor, stop.heading)
}

// Says whether nobody could get in or out on this floor. Then it isn't the car's next stop, which
// is slow to find.
fn Dispatcher.has_no_business_on(self, car: Car, floor: Floor) -> Bool {
  @has_no_caller(car, Stop { floor, heading: :up })
    and @has_no_caller(car, Stop { floor, heading: :down })
    and not car.has_rider_for(floor)
}

// A car that has shut its doors and has no business anywhere would do nothing with a turn, so it
// gets none until someone calls it.
fn Dispatcher.park_if_idle(edit self, index: Size) {
  claim @shafts() == (old self).shafts()
  claim every call: Call { @holds(call) == (old self).holds(call) }

  elevator = @elevators[index]
  car = elevator.car
  if elevator.has_doors_open or not car.riders.is_empty() { return }

  @elevators[index].is_parked = car.shaft.stops.all(floor => @has_no_business_on(car, floor))
}

fn Dispatcher.unpark_cars_for(edit self, call: Call) {
  for edit elevator in @elevators {
    if elevator.is_parked and elevator.car.shaft.joins(call.from, call.to) {
      elevator.is_parked = false
    }
  }
}

// The floors that someone in a queue wanted, and found no seat to in this car or any that's coming.
// Seats only run out, so nobody further back would find one either, and they needn't look.
type DeadEnds { by_floor: List<Bool> }

fn DeadEnds.new(floors: Size) -> DeadEnds { DeadEnds { by_floor: List.filled(floors, false) } }

fn DeadEnds.has(self, floor: Floor) -> Bool { @by_floor[floor] }

fn DeadEnds.add(edit self, floor: Floor) { @by_floor[floor] = true }
