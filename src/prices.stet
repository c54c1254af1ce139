// What things cost, in whole dollars.
import ./shaft { Floor, Model, Shaft }
import ./tower { Tower }

pub const starting_cash = 2_500_000
pub const lobby_cost = 250_000
pub const fit_out_per_floor = 60_000
pub const moving_per_floor = 100_000
pub const buyout_per_floor = 120_000

pub fn dollars(amount: Int) -> Text {
  if amount < 0 { "-${(-amount).with_commas()}" } else { "${amount.with_commas()}" }
}

// Each floor costs more than the one beneath it.
pub fn floor_cost(floor: Floor) -> Size { 400_000 + 20_000 * floor }

pub table car_cost(model: Model) -> Size {
  :local   => 150_000
  :express => 400_000
}

pub const cost_per_bay_cut = 12_000

pub fn shaft_cost(shaft: Shaft) -> Size {
  car_cost(shaft.model) + cost_per_bay_cut * shaft.model.bays * shaft.floors_passed()
}

// New stops are free. Only the floors that the shaft didn't pass before are paid for.
pub fn rework_cost(before: Shaft, after: Shaft) -> Size {
  shared = max(min(before.top(), after.top()) - max(before.bottom(), after.bottom()) + 1, 0)
  cost_per_bay_cut * after.model.bays * (after.floors_passed() - shared)
}

pub const floor_upkeep = 60_000

pub table car_upkeep(model: Model) -> Size {
  :local   => 25_000
  :express => 60_000
}

// Returns a year's running costs, which are the same whether the floors are let or not.
pub fn upkeep(tower: Tower) -> Size {
  claim result == advertised_upkeep(tower)

  floor_upkeep * tower.height + tower.shafts.sum(shaft => car_upkeep(shaft.model))
}

// The figures are written out again, so that a slip in those above can't change them too.
pub spec fn advertised_upkeep(tower: Tower) -> Int {
  60_000 * tower.height
    + 25_000 * tower.shafts.count(shaft => shaft.model == :local)
    + 60_000 * tower.shafts.count(shaft => shaft.model == :express)
}

// A buyer pays this many years of the profit from the tenants who are staying.
pub const years_of_profit = 5

expect [0, 1500, -1500].map(amount => dollars(amount)) == ["$0", "$1,500", "-$1,500"]
