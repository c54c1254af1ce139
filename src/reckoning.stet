// How long a person expects a ride to take, in whole seconds. It only guides their choice of way.
import ./car { Call }
import ./landing { Direction, Landing, Tally }
import ./shaft { Floor, Shaft }
import ./tower { Tower }

// Most queues don't change between one person's choice and the next, so this remembers the rides
// from each floor, and the tally that they were worked out for.
pub type Reckoner { pub readonly tower: Tower, known: List<Known?> }

data Known { tally: Tally, rides: List<Size?> }

pub fn Reckoner.new(tower: Tower) -> Reckoner {
  Reckoner { tower, known: List.filled(tower.height + 1, none) }
}

// Returns what a ride from this landing to each floor counts as, or none where no car goes.
pub fn Reckoner.rides_from(edit self, from: Floor, landing: Landing) -> List<Size?> {
  claim @tower == old @tower and result.size == @tower.height + 1
  claim every to in 0..result.size { result[to] == ride_seconds(@tower, landing.queue, from, to) }

  if @known[from] is some(known) and known.tally == landing.tally { return known.rides }

  rides = work_out_rides(@tower, from, landing.tally)
  @known[from] = Known { tally: landing.tally, rides }
  rides
}

fn work_out_rides(tower: Tower, from: Floor, tally: Tally) -> List<Size?> {
  var cars_to = List.filled(tower.height + 1, Size(0))
  for shaft in tower.shafts {
    if not shaft.stops.has(from) { continue }
    for to in shaft.stops { cars_to[to] += 1 }
  }

  var rides: List<Size?> = List.filled(tower.height + 1, none)
  for shaft in tower.shafts {
    if not shaft.stops.has(from) { continue }

    wait_up = lone_wait_ms(shaft, from, tally, :up)
    wait_down = lone_wait_ms(shaft, from, tally, :down)
    for to in shaft.stops {
      wait = if to > from { wait_up } else { wait_down }
      seconds = (shaft.model.run_time(from, to).ms() + wait / cars_to[to]) / 1000
      rides[to] = min(rides[to] else seconds, seconds)
    }
  }

  rides
}

// Returns the wait for this car if it were the only one: a run from end to end, and a round trip
// for each whole load that's ahead in the queue.
fn lone_wait_ms(shaft: Shaft, from: Floor, tally: Tally, heading: Direction) -> Size {
  loads = tally.waiting_for(shaft, from, heading) / shaft.model.capacity
  shaft.model.run_time(shaft.bottom(), shaft.top()).ms() * (1 + 2 * loads)
}

// What the `rules` command promises. `queue` is everyone who is waiting where the ride begins.
pub spec fn ride_seconds(tower: Tower, queue: [Call], from: Floor, to: Floor) -> Int? {
  least_sum(tower.shafts, tower.shafts.count(shaft => shaft.joins(from, to)), queue, from, to)
}

// Returns the least run and wait among these shafts, when `cars` cars stop at both ends.
spec fn least_sum(shafts: [Shaft], cars: Int, queue: [Call], from: Floor, to: Floor) -> Int? {
  shaft = try shafts.last()
  others = least_sum(shafts[..shafts.size - 1], cars, queue, from, to)
  if cars <= 0 or not shaft.joins(from, to) { return others }

  heading: Direction = if to > from { :up } else { :down }
  waiting = queue.count(call => heading.leads(from, call.to) and shaft.stops.has(call.to))
  sweep = shaft.model.run_time(shaft.bottom(), shaft.top()).ms()
  wait = sweep * (1 + 2 * (waiting / shaft.model.capacity)) / cars
  seconds = (shaft.model.run_time(from, to).ms() + wait) / 1000
  min(others else seconds, seconds)
}
