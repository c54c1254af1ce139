// Lists the tenants, and the firms that would like to be.
import unicode
import ./game { Game }
import ./prices { dollars }
import ./tenant { Around, Tenant }
import ./times
import ./tower { floor_bays }

pub fn offers(game: Game) -> Text {
  if game.offers.is_empty() { return "Nobody else wants space this year.\n" }

  var rows: List<List<Text>> = [["Offer", "Firm", "Floors", "Per bay"] + habit_headings]
  for number, tenant in game.offers {
    terms: List<Text> = ["{number}", tenant.name, "{tenant.floors}", dollars(tenant.rate)]
    rows.push(terms + habits(tenant, [floor_bays]))
  }

  as_table(rows) + "Staff and visitors are for each floor, before shafts take their share.\n"
}

pub fn tenants(game: Game) -> Text {
  if game.roll.leases.is_empty() { return "You have no tenants.\n" }

  var rows: List<List<Text>> = [["Floor", "Tenant", "Full rent", "Per bay"] + habit_headings]
  for lease in game.roll.leases.sorted_by(each => -each.floor) {
    rent = dollars(lease.full_rent(game.tower))
    terms: List<Text> = [lease.address(), lease.tenant.name, rent, dollars(lease.tenant.rate)]
    rows.push(
      terms + habits(lease.tenant, lease.floors().map(floor => game.tower.free_bays(floor)))
    )
  }

  as_table(rows)
}

fn as_table(rows: [List<Text>]) -> Text {
  unicode.format_table(rows, [:right, :left, :right, :right, :right, :right, :right, :left, :left])
}

const habit_headings: List<Text> = ["Patience", "Staff", "Visitors", "Arrive", "Out to lunch"]

// The headcounts are the totals for floors with these bays. Each floor is rounded by itself.
fn habits(tenant: Tenant, bays_by_floor: [Int]) -> List<Text> {
  percent = tenant.habits.percent_out_to_lunch
  [
    times.span(tenant.patience),
    "{bays_by_floor.sum(bays => tenant.staff_in(bays))}",
    "{bays_by_floor.sum(bays => tenant.visitors_to(bays))}",
    window(tenant.habits.arrival),
    if percent == 0 {
      "feeds others"
    } else {
      "{percent}% near {times.clock(tenant.habits.lunch.time)}"
    },
  ]
}

fn window(around: Around) -> Text {
  "{times.clock(around.time - around.spread)}-{times.clock(around.time + around.spread)}"
}
