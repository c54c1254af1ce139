// How long a person expects a ride to take, in whole seconds. It only guides their choice of way.
import ./car { Call }
import ./landing { Direction, Landing }
import ./shaft { Floor, Shaft }
import ./tower { Tower }

// Returns what a ride from this landing to each floor counts as, or none where no car goes.
pub fn rides_from(tower: Tower, from: Floor, landing: Landing) -> List<Size?> {
  claim result.size == tower.height + 1
  claim every to in 0..result.size { result[to] == ride_seconds(tower, landing.queue, from, to) }

  var cars_to = List.filled(tower.height + 1, Size(0))
  for shaft in tower.shafts {
    if not shaft.stops.has(from) { continue }
    for to in shaft.stops { cars_to[to] += 1 }
  }

  var rides: List<Size?> = List.filled(tower.height + 1, none)
  for shaft in tower.shafts {
    if not shaft.stops.has(from) { continue }

    wait_up = lone_wait_ms(shaft, from, landing, :up)
    wait_down = lone_wait_ms(shaft, from, landing, :down)
    for to in shaft.stops {
      wait = if to > from { wait_up } else { wait_down }
      seconds = (shaft.model.run_time(from, to).ms() + wait / cars_to[to]) / 1000
      rides[to] = min(rides[to] else seconds, seconds)
    }
  }

  rides
}

// Returns the wait for this car if it were the only one: a run from end to end, and a round trip
// for each whole load that's ahead in the queue.
fn lone_wait_ms(shaft: Shaft, from: Floor, landing: Landing, heading: Direction) -> Size {
  loads = landing.waiting_for(shaft, from, heading) / shaft.model.capacity
  shaft.model.run_time(shaft.bottom(), shaft.top()).ms() * (1 + 2 * loads)
}

// What the `rules` command promises. `queue` is everyone who is waiting where the ride begins.
pub spec fn ride_seconds(tower: Tower, queue: [Call], from: Floor, to: Floor) -> Int? {
  least_sum(tower.shafts, tower.shafts.count(shaft => shaft.joins(from, to)), queue, from, to)
}

// Returns the least run and wait among these shafts, when `cars` cars stop at both ends.
spec fn least_sum(shafts: [Shaft], cars: Int, queue: [Call], from: Floor, to: Floor) -> Int? {
  shaft = try shafts.last()
  others = least_sum(shafts[..shafts.size - 1], cars, queue, from, to)
  if cars <= 0 or not shaft.joins(from, to) { return others }

  heading: Direction = if to > from { :up } else { :down }
  waiting = queue.count(call => heading.leads(from, call.to) and shaft.stops.has(call.to))
  sweep = shaft.model.run_time(shaft.bottom(), shaft.top()).ms()
  wait = sweep * (1 + 2 * (waiting / shaft.model.capacity)) / cars
  seconds = (shaft.model.run_time(from, to).ms() + wait) / 1000
  min(others else seconds, seconds)
}
