// The firms that want offices, and their habits.
import random { Rng }

// What's usual in each trade. `rate` is dollars a bay, and `staff` and `visitors` are per 10 bays.
pub table Trade | title: Str | rate: Size | staff: Size | visitors: Size | floors: Size
    | patience: Duration {
  law      | "Legal"     | 15_000 | 20 | 20  | 2 | 100s
  trading  | "Capital"   | 18_000 | 30 | 3   | 2 | 90s
  clinic   | "Clinic"    | 13_000 | 15 | 110 | 1 | 120s
  software | "Software"  | 12_000 | 35 | 4   | 3 | 135s
  insurer  | "Mutual"    | 11_000 | 40 | 10  | 3 | 150s
  calls    | "Telesales" | 12_000 | 60 | 0   | 2 | 175s
  studio   | "Studio"    | 9_000  | 25 | 15  | 1 | 185s
  canteen  | "Canteen"   | 6_000  | 8  | 5   | 1 | 210s
}

// A time of day, as the time since midnight, give or take `spread`.
pub data Around { time: Duration, spread: Duration }

pub data Habits { arrival: Around, workday: Duration, lunch: Around, percent_out_to_lunch: Size }

table usual_habits(trade: Trade) -> Habits {
  :law      => habits(9h, 45m, 10h, 13h, 40m, 70)
  :trading  => habits(7h + 30m, 15m, 9h, 12h + 30m, 30m, 10)
  :clinic   => habits(8h, 20m, 9h, 12h + 30m, 60m, 30)
  :software => habits(9h + 45m, 60m, 9h, 12h + 30m, 20m, 80)
  :insurer  => habits(8h + 45m, 25m, 8h, 12h + 15m, 30m, 60)
  :calls    => habits(8h + 30m, 15m, 8h + 30m, 12h + 30m, 75m, 40)
  :studio   => habits(10h, 60m, 8h, 13h + 15m, 45m, 90)
  :canteen  => habits(7h, 20m, 8h, 12h, 0m, 0)
}

fn habits(
  arrival: Duration,
  arrival_spread: Duration,
  workday: Duration,
  lunch: Duration,
  lunch_spread: Duration,
  percent_out_to_lunch: Size,
) -> Habits {
  Habits {
    arrival: Around { time: arrival, spread: arrival_spread },
    workday,
    lunch: Around { time: lunch, spread: lunch_spread },
    percent_out_to_lunch,
  }
}

pub type FloorCount = Int where 1 <= it <= 3

pub data Tenant {
  name: Text,
  trade: Trade,
  floors: FloorCount,
  rate: Size,          // dollars a year for a bay, before the premium for height
  patience: Duration,  // the longest trip, door to door, that they think fair
  habits: Habits,
}

pub fn Tenant.staff_in(self, bays: Int) -> Int { (bays * @trade.staff).ceil_div(10) }

pub fn Tenant.visitors_to(self, bays: Int) -> Int { bays * @trade.visitors / 10 }

pub fn Tenant.typical(name: Str, trade: Trade) -> Tenant {
  Tenant {
    name,
    trade,
    floors: 1,
    rate: trade.rate,
    patience: trade.patience,
    habits: usual_habits(trade),
  }
}

const surnames: List<Text> = """
  Abara Ashby Bellweather Birch Castellan Cho Crane Dacosta Dunmore Eklund Farrow Fujita Garland
  Gupta Halloran Hask Ibarra Ives Jansen Juno Kessler Kwan Larkin Lindqvist Marlow Mensah Nakai
  Novak Oakes Okafor Pell Petrov Quill Rasmus Rook Sandoval Sterne Thackeray Tran Underhill Vance
  Voss Whitlock Wren Yarrow Yilmaz Zeller Zhou
  """.words()
  .map(name => Text(name))

pub fn applicants(edit rng: Rng, count: Size) -> List<Tenant> {
  // No rate is so low that rounding to the dollar could hide the premium for a floor.
  claim every tenant in result { tenant.rate >= 100 }

  rng.sample(surnames, count).map(surname => applicant(edit rng, surname))
}

// No two firms in a trade are quite alike. One that pays more than usual also expects more.
fn applicant(edit rng: Rng, surname: Str) -> Tenant {
  trade = rng.choice(Trade.all) else panic("there are trades")
  var tenant = Tenant.typical("{surname} {trade.title}", trade)
  fussiness = rng.between(-2, 2)
  tenant.rate += 500 * fussiness
  tenant.patience -= 5s * fussiness
  tenant.floors = rng.between(1, trade.floors)
  tenant.habits.arrival.time += 15m * rng.between(-2, 2)
  tenant.habits.lunch.time += 15m * rng.between(-1, 1)
  tenant
}

test "applicants have different names, and hours of their own" {
  var rng = random.new(1)
  found = applicants(edit rng, 40)
  expect Set.of(found.map(tenant => tenant.name)).size == 40

  lawyers = found.filter(tenant => tenant.trade == :law)
  expect lawyers.any(tenant => tenant.habits.arrival != lawyers[0].habits.arrival)
  expect lawyers.any(tenant => tenant.habits.lunch != lawyers[0].habits.lunch)
}
