// How people find their way from one floor to another.
import ./shaft { Floor, ground }
import ./tower { Tower }

// Returns the floors where a person gets out of a car, ending with `to`, or none if there's no way.
// People take the fewest rides, and of such ways the one that passes the fewest floors.
pub fn find(tower: Tower, from: Floor, to: Floor) -> List<Floor>? {
  require from != to
  claim if result is some(exits) {
    is_route(tower, from, exits, to) and is_within(tower, from, to, exits.size)
  }

  // If there's any way at all, one is found, and it has no more rides than that.
  claim every rides: Size {
    if is_within(tower, from, to, rides) { result is some(exits) and exits.size <= rides }
  }

  var unreached = ([to, ground] + tower.lobbies).filter(floor => floor != from)
  var ways: List<Way> = [Way { end: from, exits: [], distance: 0 }]
  spec var taken = 0

  // Each time around, the ways are one ride longer.
  while not ways.is_empty() {
    invariant every floor in unreached { floor == to or can_change_on(tower, floor) }
    invariant every way in ways { can_go_on(tower, from, way) and way.exits.size == taken }
    invariant every way in ways { is_within(tower, from, way.end, taken) }
    invariant taken >= 0 and unreached.has(to) and not unreached.has(from)
    invariant every floor in unreached { not is_within(tower, from, floor, taken) }
    invariant is_frontier(tower, from, ways, unreached)

    spec shorter = ways
    ways = unreached.filter_map(floor => shortest_extension(tower, ways, floor))
    prove every floor in unreached {
      if shorter.any(way => has_car(tower, way.end, floor)) { ways.any(way => way.end == floor) }
    }

    prove every floor in unreached {
      if is_within(tower, from, floor, taken + 1) { ways.any(way => way.end == floor) }
    }

    prove every rides: Size {
      if rides <= taken { not is_within(tower, from, to, rides) }
    }

    spec taken += 1
    if ways.first_where(way => way.end == to) is some(way) { return way.exits }
    unreached.retain(floor => ways.all(way => way.end != floor))
  }

  prove every rides: Size { not is_within(tower, from, to, rides) } by {
    stays_unreached(tower, from, unreached, rides)
  }

  none
}

pub spec fn has_way(tower: Tower, from: Floor, to: Floor) -> Bool {
  any rides: Size { is_within(tower, from, to, rides) }
}

// Says whether a person could get there in this many rides or fewer.
pub spec fn is_within(tower: Tower, from: Floor, to: Floor, rides: Int) -> Bool {
  if rides <= 0 { return from == to }
  is_within(tower, from, to, rides - 1) or any via: Floor {
    (via == from or can_change_on(tower, via))
      and has_car(tower, via, to)
      and is_within(tower, from, via, rides - 1)
  }
}

// Any ride from a floor that has been reached to one that hasn't begins at the end of a way.
spec fn is_frontier(tower: Tower, from: Floor, ways: [Way], unreached: [Floor]) -> Bool {
  every via: Floor {
    every floor in unreached {
      if (via == from or can_change_on(tower, via)) and has_car(tower, via, floor) {
        unreached.has(via) or ways.any(way => way.end == via)
      }
    }
  }
}

proof fn stays_unreached(tower: Tower, from: Floor, unreached: [Floor], rides: Int) {
  require not unreached.has(from) and is_frontier(tower, from, [], unreached)
  claim every floor in unreached { not is_within(tower, from, floor, rides) }

  if rides > 0 { stays_unreached(tower, from, unreached, rides - 1) }
}

// Each ride is in a car that stops at both its ends, and each change is on a floor that allows one.
pub spec fn is_route(tower: Tower, from: Floor, exits: [Floor], to: Floor) -> Bool {
  exits.size > 0
    and exits[exits.size - 1] == to
    and has_car(tower, from, exits[0])
    and every i in 1..exits.size {
      can_change_on(tower, exits[i - 1]) and has_car(tower, exits[i - 1], exits[i])
    }
}

spec fn has_car(tower: Tower, from: Floor, to: Floor) -> Bool {
  tower.shafts.any(shaft => shaft.stops.has(from) and shaft.stops.has(to))
}

spec fn can_change_on(tower: Tower, floor: Floor) -> Bool { floor == 0 or tower.lobbies.has(floor) }

spec fn can_go_on(tower: Tower, from: Floor, way: Way) -> Bool {
  if way.exits.size == 0 { return way.end == from }
  is_route(tower, from, way.exits, way.end) and can_change_on(tower, way.end)
}

pub fn is_reachable(tower: Tower, floor: Floor) -> Bool {
  claim result == has_way(tower, ground, floor)

  floor == ground or find(tower, ground, floor) is not none
}

// Returns how many floors a person rides to get there, or none if there's no way.
pub fn floors_between(tower: Tower, from: Floor, to: Floor) -> Int? {
  var at = from, floors = 0
  for exit in try find(tower, from, to) {
    floors += (exit - at).abs()
    at = exit
  }

  floors
}

type Way { end: Floor, exits: List<Floor>, distance: Int }

fn shortest_extension(tower: Tower, ways: [Way], floor: Floor) -> Way? {
  claim if result is some(longer) {
    longer.end == floor and any way in ways {
      has_car(tower, way.end, floor) and longer.exits == way.exits + [floor]
    }
  }

  ways
    .filter(way => tower.shafts.any(shaft => shaft.joins(way.end, floor)))
    .map(way => way.extended(floor))
    .min_by(way => way.distance)
}

fn Way.extended(self, floor: Floor) -> Way {
  Way { end: floor, exits: @exits + [floor], distance: @distance + (floor - @end).abs() }
}
