// Writes a statement for the player.
import unicode
import ./day
import ./dispatch { Ride }
import ./prices { dollars }
import ./shaft { Floor, Shaft, floor_name, in_order_shown }
import ./statement { Statement }
import ./times
import ./verdict { Account, Experience, Verdict }

pub fn write(statement: Statement) -> Text {
  rides = day.all_rides(statement.trips)
  [
    floors(statement, rides),
    shafts(statement.tower.shafts, rides) + stairs(statement),
    departures(statement),
    totals(statement),
  ]
    .filter(part => not part.is_empty())
    .join("\n")
}

// A wait is counted on the floor where it was spent, whoever did the waiting.
fn floors(statement: Statement, rides: [Ride]) -> Text {
  var rows: List<List<Text>> = [
    ["Floor", "Calls", "Avg wait", "Longest", "Tenant", "Slow trips", "Rent", "Mood"],
  ]
  for floor in reverse 0..statement.tower.height + 1 {
    here = rides.filter(ride => ride.call.from == floor)
    rows.push([floor_name(floor)] + waits(here) + tenancy(statement, floor))
  }

  unicode.format_table(rows, [:right, :right, :right, :right, :left, :right, :right])
}

fn waits(rides: [Ride]) -> List<Text> {
  lengths = rides.map(ride => ride.wait())
  longest = lengths.max() else return ["0", "-", "-"]
  ["{rides.size}", times.span(times.mean(lengths)), times.span(longest)]
}

// A tenant's figures go beside its top floor.
fn tenancy(statement: Statement, floor: Floor) -> List<Text> {
  if floor == shaft.ground { return [] }

  account = statement.account_for(floor) else return ["(vacant)"]
  if floor != account.lease.top() { return ["  \""] }
  [
    account.lease.tenant.name,
    slow_share(account.experience),
    dollars(account.rent),
    mood(account.verdict),
  ]
}

// It's rounded up, so that a share which is over a threshold is never shown as being on it.
pub fn slow_share(experience: Experience) -> Text {
  if experience.made == 0 { "-" } else { "{(experience.slow * 100).ceil_div(experience.made)}%" }
}

table mood(verdict: Verdict) -> Text {
  :content   => "content"
  :grumbling => "grumbling"
  :fed_up    => "FED UP"
  :disgusted => "DISGUSTED"
  :shut_out  => "SHUT OUT"
}

fn shafts(all: [Shaft], rides: [Ride]) -> Text {
  if all.is_empty() { return "" }

  var rows: List<List<Text>> = [["Shaft", "Car", "Stops", "Riders", "Avg wait", "Longest"]]
  for shaft in in_order_shown(all) {
    carried = rides.filter(ride => ride.shaft == shaft.number)
    rows.push([shaft.name(), shaft.model.name, shaft.stop_list()] + waits(carried))
  }

  unicode.format_table(rows, [:right, :left, :left, :right, :right, :right])
}

fn stairs(statement: Statement) -> Text {
  walks = statement.trips.count(trip => trip.outcome is :walked(_))
  if walks == 0 { "" } else { "Trips by the stairs: {walks}\n" }
}

fn departures(statement: Statement) -> Text {
  leaving = statement.accounts.filter(account => account.verdict.leaves)
  if leaving.is_empty() { return "Nobody is leaving.\n" }

  var text = "Leaving in disgust:\n"
  for account in leaving.sorted_by(each => -each.lease.floor) {
    text.add("  {account.lease.tenant.name} ({account.lease.address()}): {complaint(account)}\n")
  }

  text
}

fn complaint(account: Account) -> Text {
  experience = account.experience
  if account.verdict == :shut_out {
    return "\"{experience.turned_away} of our people had no way to get upstairs.\""
  }

  patience = times.span(account.lease.tenant.patience)
  again = if account.verdict == :fed_up { " We told you last year." } else { "" }
  "\"{experience.slow} of our {experience.made} trips took over {patience}.{again}\""
}

fn totals(statement: Statement) -> Text {
  rows: List<List<Text>> = [
    ["Rent collected", dollars(statement.rent)],
    ["Upkeep", dollars(-statement.upkeep)],
    ["Profit", dollars(statement.rent - statement.upkeep)],
  ]
  unicode.format_table(rows, [:left, :right])
}
