// Shows one tenant's trips, so that the player can see what it's judging.
import unicode
import ./day { Rides, Trip }
import ./dispatch { Ride }
import ./people { Purpose }
import ./report
import ./shaft { Floor, floor_name }
import ./statement { Statement }
import ./times
import ./tower { Tower }
import ./verdict

pub fn write(statement: Statement, floor: Floor) -> Text {
  account = statement.account_for(floor) else return "Nobody rented that floor on that day.\n"
  lease = account.lease
  own = statement.trips.filter(trip => trip.lease_floor == lease.floor)
  patience = times.span(lease.tenant.patience)
  var text = "{lease.tenant.name} ({lease.address()}) expects trips within {patience}.\n"
  if account.experience.turned_away > 0 {
    text.add("{account.experience.turned_away} of its people had no way to get upstairs.\n")
  }

  made = own.filter(trip => trip.outcome is not :no_way)
  slowest = made.max_by(trip => time_taken(trip)) else return text
  var rows: List<List<Text>> = [
    ["", "Trips", "Walked", "Changed", "Slow", "Avg wait", "Door to door"],
  ]
  for purpose in Purpose.all {
    trips = made.filter(trip => trip.purpose == purpose)
    if trips.is_empty() { continue }

    by_car = rides_of(trips)
    waits = by_car.map(rides => Duration.from_ms(rides.sum(ride => ride.wait().ms())))
    rows.push([
      purpose.title,
      "{trips.size}",
      "{trips.count(trip => trip.outcome is :walked(_))}",
      "{by_car.count(rides => rides.size > 1)}",
      report.slow_share(verdict.experience_of(lease, trips)),
      if waits.is_empty() { "-" } else { times.span(times.mean(waits)) },
      times.span(times.mean(trips.map(trip => time_taken(trip)))),
    ])
  }

  text
    + unicode.format_table(rows, [:left, :right, :right, :right, :right, :right, :right])
    + story(statement.tower, slowest)
}

fn time_taken(trip: Trip) -> Duration { trip.door_to_door() else panic("the trip was made") }

fn rides_of(trips: [Trip]) -> List<Rides> {
  trips.filter_map(trip => if trip.outcome is :rode(rides) { some(rides) } else { none })
}

fn story(tower: Tower, trip: Trip) -> Text {
  took = times.span(time_taken(trip))
  (start, legs) = match trip.outcome {
    :rode(rides) => (rides[0].call.made_at, rides.map(ride => leg(tower, ride)).join(""))
    :walked(walk) =>
      (walk.began_at, "  walked from {floor_name(walk.from)} to {floor_name(trip.to)} in {took}\n")
    :no_way => panic("the trip was made")
  }

  "The slowest began at {times.clock(start)}, and took {took}:\n{legs}"
}

fn leg(tower: Tower, ride: Ride) -> Text {
  shaft = tower.shafts.first_where(each => each.number == ride.shaft)
    else panic("rides are in this tower")
  aboard = times.span(ride.arrived_at - ride.boarded_at)
  "  waited {times.span(ride.wait())} on {floor_name(ride.call.from)}, "
    + "rode {shaft.name()} to {floor_name(ride.call.to)} in {aboard}\n"
}
