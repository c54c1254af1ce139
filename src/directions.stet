// Tells the player which way people would go, with nobody waiting.
import ./routes { Route, with_nobody_waiting }
import ./shaft { Floor, floor_name }
import ./times
import ./tower { Tower }

pub fn write(tower: Tower, from: Floor, to: Floor) -> Text {
  require from != to

  trip = "{floor_name(from)} to {floor_name(to)}"
  route = with_nobody_waiting(tower, :visitor, from, to) else return "There's no way from {trip}.\n"
  var text = "{trip} in {length(route)}: {rides(tower, from, route).join(", ")}.\n"
  if with_nobody_waiting(tower, :staff, from, to) is some(other) and other.is_walk() {
    text.add("Staff walk, in {length(other)}.\n")
  }

  text
}

fn length(route: Route) -> Text { times.span(1s * route.seconds) }

fn rides(tower: Tower, from: Floor, route: Route) -> List<Text> {
  var found = List<Text>(), at = from
  for exit in route.exits {
    cars = tower.shafts.filter(shaft => shaft.joins(at, exit)).map(shaft => shaft.name())
    found.push("ride {cars.join(",")} to {floor_name(exit)}")
    at = exit
  }

  found
}
