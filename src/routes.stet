// How people find their way from one floor to another.
part proofs/routes

import ./landing { Landing, nobody_waiting }
import ./reckoning { Reckoner, ride_seconds }
import ./shaft { Floor, ground }
import ./tower { Tower }

// What a change of cars counts as, which is more than it takes.
pub const change_seconds = 20

// The most floors that anyone walks, and the seconds that each takes.
pub const longest_walk = 2
pub const seconds_up = 15
pub const seconds_down = 10

// `exits` are the floors where a person gets out of a car, and `seconds` is what they reckon on.
pub data Route { exits: List<Floor>, seconds: Size }

pub fn Route.is_walk(self) -> Bool { @exits.is_empty() }

pub type Role = staff | visitor

// Returns the way that a person takes with these queues, or none if there's no way by car.
pub fn choose(
  edit reckoner: Reckoner,
  landings: [Landing],
  role: Role,
  from: Floor,
  to: Floor,
) -> Route? {
  require from != to
  claim reckoner.tower == old reckoner.tower
  claim (result is not none) == has_way(reckoner.tower, from, to)
  claim if result is some(route) {
    is_best_choice(reckoner.tower, landings, role, from, to, route)
  }

  by_car = try find(edit reckoner, landings, from, to)
  floors = (to - from).abs()
  if role == :visitor or floors > longest_walk { return by_car }

  seconds = floors * if to > from { seconds_up } else { seconds_down }
  if seconds <= by_car.seconds { Route { exits: [], seconds } } else { by_car }
}

// Returns the way by car that reckons quickest with these queues, or none if there's no way.
fn find(edit reckoner: Reckoner, landings: [Landing], from: Floor, to: Floor) -> Route? {
  require from != to
  claim reckoner.tower == old reckoner.tower
  claim (result is not none) == has_way(reckoner.tower, from, to)
  claim if result is some(route) {
    is_by_car(reckoner.tower, landings, from, to, route)
      and no_ride_beats(reckoner.tower, landings, from, to, route.seconds)
  }

  // This is Dijkstra's search. `best` has the best route so far to each floor, and `open` has the
  // floors whose onward rides are yet to be tried. A route that stops short of `to` already counts
  // the change that it needs, which ends the search sooner.
  places = [to, ground] + reckoner.tower.lobbies
  var best: List<Route?> = List.filled(reckoner.tower.height + 1, none), open: List<Floor> = [from]
  best[from] = Route { exits: [], seconds: 0 }
  spec tower = reckoner.tower
  while open.find_min_by(floor => route_to(best, floor).seconds) is some(index) {
    invariant reckoner.tower == tower and are_real(tower, landings, from, to, best)
    invariant every each in 0..best.size {
      open.has(each) or is_tried(tower, landings, to, best, each, places)
    }

    // No open floor is reached sooner, so none of them can lead to a quicker way to this one.
    prove every each in open {
      route_to(best, open[index]).seconds <= route_to(best, each).seconds
    }

    floor = open.swap_remove(index)
    route = copy route_to(best, floor)
    if floor == to {
      prove is_searched(tower, landings, to, best, places, route.seconds)
      prove every exits: List<Floor> {
        if is_route(tower, from, exits, to) {
          route.seconds <= reckon(tower, landings, from, exits)
        }
      } by {
        none_is_missed(tower, landings, from, to, best, places, route.seconds, exits, to)
      }

      return route
    }

    rides = reckoner.rides_from(floor, landings[floor])
    for done, next in places {
      invariant are_real(tower, landings, from, to, best) and best[floor] == route
      invariant every each in 0..best.size {
        each == floor or open.has(each) or is_tried(tower, landings, to, best, each, places)
      }

      invariant is_tried(tower, landings, to, best, floor, places[..done])

      ride = rides[next] else continue
      seconds = route.seconds + ride + if next == to { 0 } else { change_seconds }
      if best[next] is some(rival) and rival.rank() <= (seconds, route.exits.size + 1, floor) {
        continue
      }

      proof one_more_ride(tower, landings, from, to, floor, route, next, ride)
      best[next] = Route { exits: route.exits + [next], seconds }
      open.push_unique(next)
    }
  }

  prove every exits: List<Floor> { not is_route(tower, from, exits, to) } by {
    if is_route(tower, from, exits, to) {
      none_is_missed(
        tower,
        landings,
        from,
        to,
        best,
        places,
        reckon(tower, landings, from, exits) + 1,
        exits,
        to,
      )
    }
  }

  none
}

fn route_to(best: [Route?], floor: Floor) -> read Route {
  best[floor] else panic("an open floor has been reached")
}

// The least rank wins, so ties go to the fewest rides and then to the lower last change. The
// changes before that were settled in the same way, when the route to the last one was chosen.
fn Route.rank(self) -> (Int, Int, Floor) {
  (@seconds, @exits.size, if @exits.size > 1 { @exits[@exits.size - 2] } else { ground })
}

// The way is open to this person, and no other that's open to them reckons quicker. A walk wins a
// tie. The figures are written out again, so that a slip in those above can't change them too.
pub spec fn is_best_choice(
  tower: Tower,
  landings: [Landing],
  role: Role,
  from: Floor,
  to: Floor,
  route: Route,
) -> Bool {
  can_walk = role == :staff and from - 2 <= to <= from + 2
  on_foot = if to > from { 15 * (to - from) } else { 10 * (from - to) }
  no_ride_beats(tower, landings, from, to, route.seconds)
    and if route.exits.size == 0 {
      can_walk and route.seconds == on_foot
    } else {
      is_by_car(tower, landings, from, to, route) and (not can_walk or route.seconds < on_foot)
    }
}

spec fn is_by_car(tower: Tower, landings: [Landing], from: Floor, to: Floor, route: Route) -> Bool {
  is_route(tower, from, route.exits, to)
    and route.seconds == reckon(tower, landings, from, route.exits)
}

spec fn no_ride_beats(
  tower: Tower,
  landings: [Landing],
  from: Floor,
  to: Floor,
  seconds: Int,
) -> Bool {
  every exits: List<Floor> {
    if is_route(tower, from, exits, to) { seconds <= reckon(tower, landings, from, exits) }
  }
}

pub spec fn has_way(tower: Tower, from: Floor, to: Floor) -> Bool {
  from == to or any exits: List<Floor> { is_route(tower, from, exits, to) }
}

// Each ride is in a car that stops at both its ends, and each change is on a floor that allows one.
pub spec fn is_route(tower: Tower, from: Floor, exits: [Floor], to: Floor) -> Bool {
  exits.size > 0
    and exits[exits.size - 1] == to
    and has_car(tower, from, exits[0])
    and every i in 1..exits.size {
      can_change_on(tower, exits[i - 1]) and has_car(tower, exits[i - 1], exits[i])
    }
}

spec fn has_car(tower: Tower, from: Floor, to: Floor) -> Bool {
  tower.shafts.any(shaft => shaft.stops.has(from) and shaft.stops.has(to))
}

spec fn can_change_on(tower: Tower, floor: Floor) -> Bool { floor == 0 or tower.lobbies.has(floor) }

// A route counts as its rides, each by the queue where it begins, and 20 seconds for each change.
pub spec fn reckon(tower: Tower, landings: [Landing], from: Floor, exits: [Floor]) -> Int {
  claim result >= 0

  to = exits.last() else return 0
  earlier = exits[..exits.size - 1]
  start = earlier.last() else from
  ride = ride_between(tower, landings, start, to) else 0
  if earlier.size == 0 { ride } else { reckon(tower, landings, from, earlier) + 20 + ride }
}

spec fn ride_between(tower: Tower, landings: [Landing], from: Floor, to: Floor) -> Int? {
  ride_seconds(tower, (try landings.get(from)).tally, from, to)
}

pub fn with_nobody_waiting(tower: Tower, role: Role, from: Floor, to: Floor) -> Route? {
  require from != to
  claim (result is not none) == has_way(tower, from, to)

  var reckoner = Reckoner(tower)
  choose(edit reckoner, nobody_waiting(tower), role, from, to)
}

pub fn is_reachable(tower: Tower, floor: Floor) -> Bool {
  claim result == has_way(tower, ground, floor)

  floor == ground or with_nobody_waiting(tower, :visitor, ground, floor) is not none
}
