// How people find their way from one floor to another.
import ./shaft { Floor, ground }
import ./tower { Tower }

// Returns the floors where a person gets out of a car, ending with `to`, or none if there's no way.
// People take the fewest rides, and of such ways the one that passes the fewest floors.
pub fn find(tower: Tower, from: Floor, to: Floor) -> List<Floor>? {
  require from != to

  var unreached = ([to, ground] + tower.lobbies).filter(floor => floor != from)
  var ways: List<Way> = [Way { end: from, exits: [], distance: 0 }]

  // Each time around, the ways are one ride longer.
  while not ways.is_empty() {
    ways = unreached.filter_map(floor => shortest_extension(tower, ways, floor))
    if ways.first_where(way => way.end == to) is some(way) { return way.exits }
    unreached.retain(floor => ways.all(way => way.end != floor))
  }

  none
}

pub fn is_reachable(tower: Tower, floor: Floor) -> Bool {
  floor == ground or find(tower, ground, floor) is not none
}

type Way { end: Floor, exits: List<Floor>, distance: Int }

fn shortest_extension(tower: Tower, ways: [Way], floor: Floor) -> Way? {
  ways
    .filter(way => tower.shafts.any(shaft => shaft.joins(way.end, floor)))
    .map(way => way.extended(floor))
    .min_by(way => way.distance)
}

fn Way.extended(self, floor: Floor) -> Way {
  Way { end: floor, exits: @exits + [floor], distance: @distance + (floor - @end).abs() }
}
