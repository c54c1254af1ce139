// Draws the tower from the side.
import unicode
import ./lease { RentRoll }
import ./routes
import ./shaft { Floor, Shaft, floor_name, ground, in_order_shown }
import ./tower { Tower }

pub fn draw(tower: Tower, roll: RentRoll) -> Text {
  lanes = stack_in_lanes(tower.shafts)
  var rows: List<List<Text>> = [["Floor", "Shafts", "Rentable bays", ""]]
  for floor in reverse 0..tower.height + 1 {
    shafts = lanes.map(lane => draw_lane(lane, floor)).join(" ")
    rows.push([floor_name(floor), shafts] + offices(tower, roll, floor))
  }

  unicode.format_table(rows, [:right, :left, :left, :right])
}

fn offices(tower: Tower, roll: RentRoll, floor: Floor) -> List<Text> {
  if floor == ground { return ["street"] }

  bays = tower.free_bays(floor)
  name = roll.on_floor(floor)?.tenant.name
  mark = if name is none { "." } else { "#" }
  [mark.repeat(bays), "{bays}", remarks(tower, floor, name else "vacant")]
}

fn remarks(tower: Tower, floor: Floor, occupant: Str) -> Text {
  var found: List<Text> = [occupant]
  if tower.lobbies.has(floor) { found.push("transfer lobby") }
  if not routes.is_reachable(tower, floor) { found.push("NO WAY HERE") }
  found.join(", ")
}

// Shafts that share no floor are drawn one above the other.
fn stack_in_lanes(shafts: [Shaft]) -> List<List<Shaft>> {
  var lanes = List<List<Shaft>>()
  for shaft in in_order_shown(shafts) {
    match lanes.find_where(lane => lane.all(below => below.top() < shaft.bottom())) {
      some(index) => lanes[index].push(shaft)
      none => lanes.push([shaft])
    }
  }

  lanes
}

// A shaft shows its name where it stops, and a bar where it only passes. An express is twice as
// wide.
fn draw_lane(lane: [Shaft], floor: Floor) -> Text {
  width = lane.map(shaft => label(shaft).size).max() else panic("a lane has a shaft")
  shaft = lane.first_where(each => each.passes(floor)) else return " ".repeat(width)
  mark = if shaft.stops.has(floor) { label(shaft) } else { "|".repeat(shaft.model.bays) }
  mark.pad_end(width)
}

fn label(shaft: Shaft) -> Text {
  match shaft.model {
    :local => shaft.name()
    :express => "{shaft.name()}*"
  }
}
