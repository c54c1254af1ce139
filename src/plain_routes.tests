// A slow, plain model of how people choose, which tries every way.
import ./car { Call }
import ./shaft { Floor }
import ./tower { Tower }

// `waiting` has everyone who is waiting anywhere in the tower.
fn ride(tower: Tower, waiting: [Call], from: Floor, to: Floor) -> Int? {
  cars = tower.shafts.filter(car => car.stops.has(from) and car.stops.has(to))
  ahead = waiting.filter(call => call.from == from and (call.to > from) == (to > from))
  sums = cars.map(car => {
    // These times are in half seconds.
    (holds, start, per_floor) = if car.model == :local { (12, 6, 3) } else { (24, 12, 1) }
    loads = ahead.count(call => car.stops.has(call.to)) / holds
    run = start + per_floor * (to - from).abs()
    sweep = start + per_floor * (car.top() - car.bottom())
    (run * cars.size + sweep * (1 + 2 * loads)) / (2 * cars.size)
  })

  sums.min()
}

pub data PlainWay { exits: List<Floor>, seconds: Int }

// Returns every way that changes only on these floors, and on none of them twice.
fn ways(tower: Tower, waiting: [Call], from: Floor, to: Floor, changes: [Floor]) -> List<PlainWay> {
  var found = List<PlainWay>()
  if ride(tower, waiting, from, to) is some(seconds) {
    found.push(PlainWay { exits: [to], seconds })
  }

  for change in changes {
    first = ride(tower, waiting, from, change) else continue
    for rest in ways(tower, waiting, change, to, changes.filter(floor => floor != change)) {
      found.push(PlainWay { exits: [change] + rest.exits, seconds: first + 20 + rest.seconds })
    }
  }

  found
}

fn by_car(tower: Tower, waiting: [Call], from: Floor, to: Floor) -> PlainWay? {
  changes = ([Floor(0)] + tower.lobbies).filter(floor => floor != from and floor != to)
  ways(tower, waiting, from, to, changes)
    .min_by(way => (way.seconds, way.exits.size, way.exits.reversed()))
}

// A walk has no exits.
pub fn choose(tower: Tower, waiting: [Call], is_staff: Bool, from: Floor, to: Floor) -> PlainWay? {
  riding = try by_car(tower, waiting, from, to)
  if not is_staff { return riding }

  seconds = match to - from {
    1 => 15
    2 => 30
    -1 => 10
    -2 => 20
    else => return riding
  }

  if riding.seconds < seconds { riding } else { PlainWay { exits: [], seconds } }
}
