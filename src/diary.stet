// Shows one tenant's trips, so that the player can see what it's judging.
import unicode
import ./day { Rides, Trip, door_to_door }
import ./people { Purpose }
import ./report
import ./shaft { Floor, floor_name }
import ./statement { Statement }
import ./times
import ./tower { Tower }
import ./verdict

pub fn write(statement: Statement, floor: Floor) -> Text {
  account = statement.accounts.first_where(each => each.lease.covers(floor))
    else return "Nobody rented that floor on that day.\n"
  lease = account.lease
  own = statement.trips.filter(trip => trip.tenant == lease.floor)
  patience = times.span(lease.tenant.patience)
  var text = "{lease.tenant.name} ({lease.address()}) expects trips within {patience}.\n"
  if account.experience.turned_away > 0 {
    text.add("{account.experience.turned_away} of its people had no way to get upstairs.\n")
  }

  slowest = rides_of(own).max_by(rides => door_to_door(rides)) else return text
  var rows: List<List<Text>> = [["", "Trips", "Slow", "Avg wait", "Door to door"]]
  for purpose in Purpose.all {
    trips = own.filter(trip => trip.purpose == purpose)
    made = rides_of(trips)
    if made.is_empty() { continue }

    waits = made.map(rides => Duration.from_ms(rides.sum(ride => ride.wait().ms())))
    rows.push([
      purpose.title,
      "{made.size}",
      report.slow_share(verdict.experience_of(lease, trips)),
      times.span(times.mean(waits)),
      times.span(times.mean(made.map(rides => door_to_door(rides)))),
    ])
  }

  text
    + unicode.format_table(rows, [:left, :right, :right, :right, :right])
    + story(statement.tower, slowest)
}

fn rides_of(trips: [Trip]) -> List<Rides> {
  trips.filter_map(trip => if trip.outcome is :made(rides) { some(rides) } else { none })
}

fn story(tower: Tower, rides: Rides) -> Text {
  start = times.clock(rides[0].call.made_at)
  var text = "The slowest began at {start}, and took {times.span(door_to_door(rides))}:\n"
  for ride in rides {
    shaft = tower.shafts.first_where(each => each.number == ride.shaft)
      else panic("rides are in this tower")
    aboard = times.span(ride.arrived_at - ride.boarded_at)
    text.add("  waited {times.span(ride.wait())} on {floor_name(ride.call.from)}, ")
    text.add("rode {shaft.name()} to {floor_name(ride.call.to)} in {aboard}\n")
  }

  text
}
