// The people who are waiting for a car on one floor.
import ./car { Call }
import ./shaft { Floor, Shaft }
import ./tower { Tower }

pub type Direction = up | down

pub fn Direction.leads(self, from: Floor, to: Floor) -> Bool {
  if self == :up { to > from } else { to < from }
}

// Everyone who sets off sizes up the queues, and a jammed one holds thousands, so it keeps a tally.
pub type Landing {
  pub readonly queue: List<Call>,  // longest wait first
  tally: List<Size>,               // by the floor that they want, as far as the highest
}
  claim every floor: Floor {
    (@tally.get(floor) else 0) == @queue.count(call => call.to == floor)
  }

pub fn Landing.new() -> Landing { Landing { queue: [], tally: [] } }

// Returns a landing for each floor.
pub fn nobody_waiting(tower: Tower) -> List<Landing> { List.filled(tower.height + 1, Landing()) }

pub fn Landing.join(edit self, call: Call) {
  claim @queue == old @queue + [call]

  @queue.push(call)
  @tally.grow_to(call.to + 1, 0)
  @tally[call.to] += 1
}

// Counts the people who want to ride this way from this landing, `from`, to where the car stops.
pub fn Landing.waiting_for(self, shaft: Shaft, from: Floor, heading: Direction) -> Size {
  claim result == @queue.count(call => heading.leads(from, call.to) and shaft.stops.has(call.to))

  shaft.stops.sum(stop => if heading.leads(from, stop) { @tally.get(stop) else 0 } else { 0 })
}

test "a car's queue is those going its way, to floors where it stops" {
  var landing = Landing()
  for to in [0, 5, 1, 5, 6, 0, 4] { landing.join(Call { person: 0, from: 3, to, made_at: 9h }) }

  shaft = Shaft { number: 0, model: :local, stops: [0, 3, 5, 6, 9] }
  expect landing.waiting_for(shaft, 3, :up) == 3
  expect landing.waiting_for(shaft, 3, :down) == 2
}
