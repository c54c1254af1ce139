// An elevator shaft, which holds one car.

// Floors are counted from the ground, which is 0.
pub type Floor = Size

pub const ground: Floor = 0

pub fn floor_name(floor: Floor) -> Text {
  if floor == ground { "G" } else { "{floor}" }
}

// Space is measured in bays. `start` is the time that a run loses to speeding up and braking, and
// `per_person` is the time to step in or out.
pub table Model | bays: Size | capacity: Size | start: Duration | per_floor: Duration
    | per_person: Duration {
  local   | 1 | 12 | 3s | 1.5s  | 1s
  express | 2 | 24 | 6s | 500ms | 500ms
}

pub fn Model.run_time(self, from: Floor, to: Floor) -> Duration {
  @start + @per_floor * (to - from).abs()
}

// The floors that a car serves, from the bottom up.
pub type Stops = List<Floor> where it.size >= 2 and every i in 1..it.size { it[i - 1] < it[i] }

pub data Shaft { number: Size, model: Model, stops: Stops }

pub fn Shaft.bottom(self) -> Floor { @stops[0] }

pub fn Shaft.top(self) -> Floor { @stops[@stops.size - 1] }

pub fn Shaft.floors_passed(self) -> Int { @top() - @bottom() + 1 }

pub fn Shaft.passes(self, floor: Floor) -> Bool { @bottom() <= floor <= @top() }

pub fn Shaft.joins(self, from: Floor, to: Floor) -> Bool { @stops.has(from) and @stops.has(to) }

pub fn Shaft.bays_on(self, floor: Floor) -> Size {
  if @passes(floor) { @model.bays } else { 0 }
}

// The picture and the statement both show shafts in this order, so that a bank of like cars stays
// together.
pub fn in_order_shown(shafts: [Shaft]) -> List<Shaft> {
  shafts.sorted_by(shaft => (shaft.bottom(), shaft.top(), shaft.number))
}

// Writes the stops as the player would type them.
pub fn Shaft.stop_list(self) -> Text {
  var text = ""
  for i, stop in @stops {
    starts_run = i == 0 or @stops[i - 1] + 1 < stop
    ends_run = i == @stops.size - 1 or stop + 1 < @stops[i + 1]
    if starts_run { text.add(",{floor_name(stop)}") } else if ends_run { text.add("-{stop}") }
  }

  text.trim_prefix(",")
}

expect Shaft { number: 0, model: :local, stops: [0, 3, 4, 5, 7, 9, 10] }.stop_list()
  == "G,3-5,7,9-10"

// Shafts are named like the columns of a spreadsheet: A to Z, then AA.
pub fn Shaft.name(self) -> Text { letters(@number) }

fn letters(number: Size) -> Text {
  last = "{Char(u8(number % 26) + 'A')}"
  if number < 26 { last } else { letters(number / 26 - 1) + last }
}

expect [0, 25, 26, 27, 702].map(number => letters(number)) == ["A", "Z", "AA", "AB", "AAA"]
