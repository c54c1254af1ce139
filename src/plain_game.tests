// A slow, plain model of the player's orders. It's written from the rules, with its own figures,
// and has to stay apart from the code that it checks.
import random { Rng }
import ./game { Game, Order }
import ./sample
import ./shaft { Floor, Model, Stops }
import ./tenant { Tenant }

data PlainShaft { model: Model, stops: Stops }

pub data PlainGame {
  cash: Int,
  height: Floor,
  shafts: Map<Text, PlainShaft>,
  lobbies: Set<Floor>,
  tenants: Map<Floor, Tenant>,  // by their lowest floor
  offers: Map<Size, Tenant>,
}

pub fn PlainGame.of(game: Game) -> PlainGame {
  PlainGame {
    cash: game.cash,
    height: game.tower.height,
    shafts: Map.of(
      game.tower.shafts,
      each => (each.name(), PlainShaft { model: each.model, stops: each.stops }),
    ),
    lobbies: Set.of(game.tower.lobbies),
    tenants: Map.of(game.roll.leases, lease => (lease.floor, lease.tenant)),
    offers: game.offers,
  }
}

fn PlainShaft.bays_on(self, floor: Floor) -> Int {
  if @stops.all(stop => stop < floor) or @stops.all(stop => stop > floor) { return 0 }
  if @model == :local { 1 } else { 2 }
}

pub fn PlainGame.free_bays(self, floor: Floor) -> Int {
  20 - @shafts.values().sum(each => each.bays_on(floor)) - if @lobbies.has(floor) { 3 } else { 0 }
}

pub fn PlainGame.after(self, order: Order) -> PlainGame? {
  if @squeezed_by(order) is none { @attempt(order) } else { none }
}

// Returns the lowest let floor that the order leaves with no bays, and its tenant's name, if
// nothing else is wrong with the order.
pub fn PlainGame.squeezed_by(self, order: Order) -> (Floor, Text)? {
  next = try @attempt(order)
  for floor in 0..=next.height {
    if next.occupants(floor) is [lowest] and next.free_bays(floor) == 0 {
      return (floor, next.tenants[lowest].name)
    }
  }

  none
}

// Carries the order out regardless, and then returns none if it has left anything impossible.
fn PlainGame.attempt(self, order: Order) -> PlainGame? {
  var next = copy self
  if not next.carry_out(order) or next.cash < 0 { return none }

  for floor in 0..highest_floor + 3 {
    occupants = next.occupants(floor).size
    if next.free_bays(floor) < 0 or occupants > 1 { return none }
    if floor == 0 and (occupants > 0 or next.lobbies.has(floor)) { return none }
    if floor > next.height and (occupants > 0 or next.free_bays(floor) < 20) { return none }
  }

  next
}

// Returns false if the order names something that isn't there, or a lobby or a lease that already
// is.
fn PlainGame.carry_out(edit self, order: Order) -> Bool {
  match order {
    :build(floors) => for _ in 0..floors {
      @height += 1
      @cash -= 500_000 + 20_000 * (@height - 5)
    }
    :add_shaft(model, stops) => {
      name =
        shaft_names.first_where(each => not @shafts.has(each)) else panic("there are enough names")
      @cash -= if model == :local { 150_000 } else { 400_000 }
      @cut_shaft(name, PlainShaft { model, stops })
    }
    :serve(names, stops) => for name in names {
      model = @shafts.get(name)?.model else return false
      @cut_shaft(name, PlainShaft { model, stops })
    }
    :remove(names) => for name in names {
      if @shafts.swap_remove(name) is none { return false }
    }
    :add_lobby(floor) => {
      @cash -= 250_000
      return @lobbies.add(floor)
    }
    :remove_lobby(floor) => return @lobbies.swap_remove(floor)
    :sign(offer, floor) => {
      tenant = @offers.swap_remove(offer) else return false
      if @tenants.has(floor) { return false }
      @cash -= 60_000 * tenant.floors
      @tenants[floor] = tenant
    }
    :move(from, to) => {
      [lowest] = @occupants(from) else return false
      if @tenants.has(to) { return false }
      tenant = @tenants.swap_remove(lowest) else panic("it's an occupant")
      @cash -= 100_000 * tenant.floors
      @tenants[to] = tenant
    }
    :evict(floor) => {
      [lowest] = @occupants(floor) else return false
      @cash -= 120_000 * @tenants[lowest].floors
      @tenants.swap_remove(lowest)
    }
  }

  true
}

// Pays for the bays on each floor that the shaft didn't pass before.
fn PlainGame.cut_shaft(edit self, name: Str, take wanted: PlainShaft) {
  for floor in 0..=highest_floor {
    is_cut = @shafts.get(name) is some(before) and before.bays_on(floor) > 0
    if not is_cut { @cash -= 12_000 * wanted.bays_on(floor) }
  }

  @shafts[name] = wanted
}

fn PlainGame.occupants(self, floor: Floor) -> List<Floor> {
  @tenants.keys().filter(lowest => lowest <= floor < lowest + @tenants[lowest].floors)
}

const letters: List<Text> = "ABCDEFGHIJKLMNOPQRSTUVWXYZ".char_list().map(letter => "{letter}")

const shaft_names: List<Text> =
  letters + letters.flat_map(first => letters.map(second => first + second))

// Orders keep to a few floors and shafts, so that they often meet.
const highest_floor = 8

pub fn any_order(edit rng: Rng) -> Order {
  floor = Floor(rng.between(0, highest_floor))
  names = rng.sample(shaft_names[..5], rng.between(1, 2))
  stops = Stops(rng.sample(sample.every_floor(highest_floor), rng.between(2, 3)).sorted())
  match rng.below(14) {
    0 => :build(rng.between(1, 3))
    1 => :serve(names, stops)
    2 => :remove(names)
    3 => :add_lobby(floor)
    4 => :remove_lobby(floor)
    5 => :evict(floor)
    6 | 7 => :sign(rng.between(0, 6), floor)
    8 | 9 => :add_shaft(:local, stops)
    10 | 11 => :move(floor, rng.between(0, highest_floor))
    else => :add_shaft(:express, stops)
  }
}
