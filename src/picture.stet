// Draws the tower from the side.
import unicode
import ./routes
import ./shaft { Floor, Shaft, floor_name, ground }
import ./tower { Tower }

pub fn draw(tower: Tower) -> Text {
  lanes = stack_in_lanes(tower.shafts)
  var rows: List<List<Text>> = [["Floor", "Shafts", "Bays to let", ""]]
  for floor in reverse 0..tower.height + 1 {
    shafts = lanes.map(lane => draw_lane(lane, floor)).join(" ")
    bays = tower.free_bays(floor)
    space: List<Text> = if floor == ground { ["street"] } else { ["#".repeat(bays), "{bays}"] }
    rows.push([floor_name(floor), shafts] + space + [remarks(tower, floor)])
  }

  unicode.format_table(rows, [:right, :left, :left, :right])
}

fn remarks(tower: Tower, floor: Floor) -> Text {
  var found = List<Text>()
  if tower.lobbies.has(floor) { found.push("transfer lobby") }
  if not routes.is_reachable(tower, floor) { found.push("NO WAY HERE") }
  found.join(", ")
}

// Shafts that share no floor are drawn one above the other.
fn stack_in_lanes(shafts: [Shaft]) -> List<List<Shaft>> {
  var lanes = List<List<Shaft>>()
  for shaft in shafts.sorted_by(each => (each.bottom(), each.top(), each.number)) {
    match lanes.find_where(lane => lane.all(below => below.top() < shaft.bottom())) {
      some(index) => lanes[index].push(shaft)
      none => lanes.push([shaft])
    }
  }

  lanes
}

// A shaft shows its name where it stops, and a bar where it only passes. An express is twice as
// wide.
fn draw_lane(lane: [Shaft], floor: Floor) -> Text {
  width = lane.map(shaft => label(shaft).size).max() else panic("a lane has a shaft")
  shaft = lane.first_where(each => each.passes(floor)) else return " ".repeat(width)
  mark = if shaft.stops.has(floor) { label(shaft) } else { "|".repeat(shaft.model.bays) }
  mark.pad_end(width)
}

fn label(shaft: Shaft) -> Text {
  match shaft.model {
    :local => shaft.name()
    :express => "{shaft.name()}*"
  }
}
