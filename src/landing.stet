// The people who are waiting for a car on one floor.
import ./car { Call }
import ./shaft { Floor, Shaft }
import ./tower { Tower }

pub type Direction = up | down

pub fn Direction.leads(self, from: Floor, to: Floor) -> Bool {
  if self == :up { to > from } else { to < from }
}

// How many people want each floor, as far as the highest that anyone wants.
pub data Tally { by_floor: List<Size> = [] }

fn Tally.bound_for(self, floor: Floor) -> Size { @by_floor.get(floor) else 0 }

// Counts the people on floor `from` who want to ride this way, to where the car stops.
pub fn Tally.waiting_for(self, shaft: Shaft, from: Floor, heading: Direction) -> Size {
  claim result == @ahead(shaft.stops, from, heading)

  shaft.stops.sum(stop => if heading.leads(from, stop) { @bound_for(stop) } else { 0 })
}

pub spec fn Tally.ahead(self, stops: [Floor], from: Floor, heading: Direction) -> Int {
  stops.sum(stop => if heading.leads(from, stop) { @bound_for(stop) } else { 0 })
}

// Everyone who sets off sizes up the queues, and a jammed one holds thousands, so it keeps a tally.
pub type Landing {
  pub readonly queue: List<Call>,  // longest wait first
  pub readonly tally: Tally,
}
  claim every floor: Floor {
    @tally.bound_for(floor) == @queue.count(call => call.to == floor)
  }

pub fn Landing.new() -> Landing { Landing { queue: [], tally: Tally {} } }

// Returns a landing for each floor.
pub fn nobody_waiting(tower: Tower) -> List<Landing> { List.filled(tower.height + 1, Landing()) }

pub fn Landing.join(edit self, call: Call) {
  claim @queue == old @queue + [call]

  @queue.push(call)
  @tally.by_floor.grow_to(call.to + 1, 0)
  @tally.by_floor[call.to] += 1
}

// Says whether anyone here, on floor `from`, wants to ride this way to where the car stops.
pub fn Landing.has_caller_for(self, shaft: Shaft, from: Floor, heading: Direction) -> Bool {
  not @queue.is_empty()
    and shaft.stops.any(stop => heading.leads(from, stop) and @tally.bound_for(stop) > 0)
}

// The tally gives the same count as going along the queue would.
pub proof fn tally_is_the_queue(landing: Landing, stops: [Floor], from: Floor, heading: Direction) {
  require every i in 1..stops.size { stops[i - 1] < stops[i] }
  claim landing.tally.ahead(stops, from, heading)
    == landing.queue.count(call => heading.leads(from, call.to) and stops.has(call.to))

  top = stops.last() else return
  below = stops[..stops.size - 1]
  tally_is_the_queue(landing, below, from, heading)
  prove not below.has(top)
}

test "a car's queue is those going its way, to floors where it stops" {
  var landing = Landing()
  for to in [0, 5, 1, 5, 6, 0, 4] { landing.join(Call { person: 0, from: 3, to, made_at: 9h }) }

  shaft = Shaft { number: 0, model: :local, stops: [0, 3, 5, 6, 9] }
  expect landing.tally.waiting_for(shaft, 3, :up) == 3
  expect landing.tally.waiting_for(shaft, 3, :down) == 2
}
