// Why the search finds the quickest way. `best` and `places` are as in `find`.
part of routes

spec fn change_on(floor: Floor, to: Floor) -> Int {
  if floor == to { 0 } else { 20 }
}

// The exits lead to `end`, and the time is right for getting there and being ready to go on.
spec fn is_real(
  tower: Tower,
  landings: [Landing],
  from: Floor,
  to: Floor,
  end: Floor,
  exits: [Floor],
  seconds: Int,
) -> Bool {
  if end == from { return exits.size == 0 and seconds == 0 }
  is_route(tower, from, exits, end)
    and (end == to or can_change_on(tower, end))
    and seconds == reckon(tower, landings, from, exits) + change_on(end, to)
}

spec fn are_real(
  tower: Tower,
  landings: [Landing],
  from: Floor,
  to: Floor,
  best: [Route?],
) -> Bool {
  from < best.size and best[from] is not none and every end, entry in best {
    if entry is some(route) {
      is_real(tower, landings, from, to, end, route.exits, route.seconds)
    }
  }
}

spec fn is_within(best: [Route?], floor: Floor, seconds: Int) -> Bool {
  floor < best.size and best[floor] is some(route) and route.seconds <= seconds
}

// No ride from this floor would get to one of these places any sooner.
spec fn is_tried(
  tower: Tower,
  landings: [Landing],
  to: Floor,
  best: [Route?],
  floor: Floor,
  places: [Floor],
) -> Bool {
  some(some(route)) = best.get(floor) else return true
  floor != to and floor < landings.size and every next in places {
    if ride_between(tower, landings, floor, next) is some(ride) {
      is_within(best, next, route.seconds + ride + change_on(next, to))
    }
  }
}

// Every floor that's been reached in less than `limit` has been tried.
spec fn is_searched(
  tower: Tower,
  landings: [Landing],
  to: Floor,
  best: [Route?],
  places: [Floor],
  limit: Int,
) -> Bool {
  every floor in 0..best.size {
    if is_within(best, floor, limit - 1) { is_tried(tower, landings, to, best, floor, places) }
  }
}

proof fn one_more_ride(
  tower: Tower,
  landings: [Landing],
  from: Floor,
  to: Floor,
  floor: Floor,
  route: Route,
  next: Floor,
  ride: Int,
) {
  require floor != to and next != from and (next == to or can_change_on(tower, next))
  require is_real(tower, landings, from, to, floor, route.exits, route.seconds)
  require ride_between(tower, landings, floor, next) == ride
  claim is_real(
    tower,
    landings,
    from,
    to,
    next,
    route.exits + [next],
    route.seconds + ride + change_on(next, to),
  )
}

// The search has matched any route that takes less than `limit`.
proof fn none_is_missed(
  tower: Tower,
  landings: [Landing],
  from: Floor,
  to: Floor,
  best: [Route?],
  places: [Floor],
  limit: Int,
  exits: [Floor],
  end: Floor,
) {
  require is_within(best, from, 0) and is_searched(tower, landings, to, best, places, limit)
  require every floor: Floor {
    if can_change_on(tower, floor) { places.has(floor) }
  }

  require is_route(tower, from, exits, end) and places.has(end)

  spec seconds = reckon(tower, landings, from, exits) + change_on(end, to)
  claim seconds >= limit or is_within(best, end, seconds)

  earlier = exits[..exits.size - 1]
  start = earlier.last() else from
  if earlier.size > 0 {
    none_is_missed(tower, landings, from, to, best, places, limit, earlier, start)
  }
}
