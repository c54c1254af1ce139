// How long a person expects a ride to take, in whole seconds. It only guides their choice of way.
import ./landing { Direction, Landing, Tally }
import ./shaft { Floor, Shaft }
import ./tower { Tower }

// Most queues don't change between one person's choice and the next, so this remembers the rides
// from each floor, and the tally that they were worked out for.
pub type Reckoner { pub readonly tower: Tower, known: List<Known?> }
  claim every from, entry in @known {
    if entry is some(known) { are_rides(known.rides, @tower, known.tally, from) }
  }

data Known { tally: Tally, rides: List<Size?> }

pub fn Reckoner.new(tower: Tower) -> Reckoner {
  Reckoner { tower, known: List.filled(tower.height + 1, none) }
}

// Returns what a ride from this landing to each floor counts as, or none where no car goes.
pub fn Reckoner.rides_from(edit self, from: Floor, landing: Landing) -> List<Size?> {
  claim @tower == old @tower and are_rides(result, @tower, landing.tally, from)

  if @known[from] is some(known) and known.tally == landing.tally { return known.rides }

  rides = work_out_rides(@tower, from, landing.tally)
  @known[from] = Known { tally: landing.tally, rides }
  rides
}

fn work_out_rides(tower: Tower, from: Floor, tally: Tally) -> List<Size?> {
  claim are_rides(result, tower, tally, from)

  cars_to = cars_from(tower, from)
  var rides: List<Size?> = List.filled(tower.height + 1, none)
  for done, shaft in tower.shafts {
    invariant every to, ride in rides {
      ride == least_sum(tower.shafts[..done], cars_to[to], tally, from, to)
    }

    if not shaft.stops.has(from) { continue }

    wait_up = lone_wait_ms(shaft, from, tally, :up)
    wait_down = lone_wait_ms(shaft, from, tally, :down)
    for i, stop in shaft.stops {
      invariant every to, ride in rides {
        counted = if shaft.stops[..i].has(to) { done + 1 } else { done }
        ride == least_sum(tower.shafts[..counted], cars_to[to], tally, from, to)
      }

      prove not shaft.stops[..i].has(stop)
      wait = if stop > from { wait_up } else { wait_down }
      seconds = (shaft.model.run_time(from, stop).ms() + wait / cars_to[stop]) / 1000
      prove seconds == run_and_wait(shaft, cars_to[stop], tally, from, stop)
      rides[stop] = min(rides[stop] else seconds, seconds)
      prove rides[stop] == least_sum(tower.shafts[..done + 1], cars_to[stop], tally, from, stop)
    }
  }

  rides
}

// Returns how many cars stop both here and at each floor.
fn cars_from(tower: Tower, from: Floor) -> List<Size> {
  claim result.size == tower.height + 1
  claim every to, cars in result { cars == tower.shafts.count(shaft => shaft.joins(from, to)) }

  var cars_to = List.filled(tower.height + 1, Size(0))
  for done, shaft in tower.shafts {
    invariant every to, cars in cars_to {
      cars == tower.shafts[..done].count(each => each.joins(from, to))
    }

    if not shaft.stops.has(from) { continue }

    spec before = cars_to
    for i, stop in shaft.stops {
      invariant every to, cars in cars_to {
        cars == before[to] + if shaft.stops[..i].has(to) { 1 } else { 0 }
      }

      prove not shaft.stops[..i].has(stop)
      cars_to[stop] += 1
    }
  }

  cars_to
}

// Returns the wait for this car if it were the only one: a run from end to end, and a round trip
// for each whole load that's ahead in the queue.
fn lone_wait_ms(shaft: Shaft, from: Floor, tally: Tally, heading: Direction) -> Size {
  loads = tally.waiting_for(shaft, from, heading) / shaft.model.capacity
  shaft.model.run_time(shaft.bottom(), shaft.top()).ms() * (1 + 2 * loads)
}

pub spec fn are_rides(rides: [Size?], tower: Tower, tally: Tally, from: Floor) -> Bool {
  rides.size == tower.height + 1
    and every to, ride in rides { ride == ride_seconds(tower, tally, from, to) }
}

// What the `rules` command promises. The tally is of those who are waiting where the ride begins.
pub spec fn ride_seconds(tower: Tower, tally: Tally, from: Floor, to: Floor) -> Int? {
  claim (result is not none) == tower.shafts.any(shaft => shaft.joins(from, to))
  claim if result is some(seconds) { seconds >= 0 }

  least_sum(tower.shafts, tower.shafts.count(shaft => shaft.joins(from, to)), tally, from, to)
}

// `cars` is how many stop at both ends, in the whole tower.
spec fn least_sum(shafts: [Shaft], cars: Int, tally: Tally, from: Floor, to: Floor) -> Int? {
  claim (result is not none) == shafts.any(each => each.joins(from, to))
  claim if result is some(least) { least >= 0 }

  shaft = try shafts.last()
  others = least_sum(shafts[..shafts.size - 1], cars, tally, from, to)
  if not shaft.joins(from, to) { return others }

  seconds = run_and_wait(shaft, cars, tally, from, to)
  min(others else seconds, seconds)
}

spec fn run_and_wait(shaft: Shaft, cars: Int, tally: Tally, from: Floor, to: Floor) -> Int {
  opaque

  claim result >= 0

  if cars <= 0 { return 0 }

  loads = tally.ahead(shaft.stops, from, if to > from { :up } else { :down }) / shaft.model.capacity
  sweep = shaft.model.run_time(shaft.bottom(), shaft.top()).ms()
  (shaft.model.run_time(from, to).ms() + sweep * (1 + 2 * loads) / cars) / 1000
}
