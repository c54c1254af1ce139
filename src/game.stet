// The player's business, and the orders that change it.
import ./prices
import ./shaft { Floor, Model, Shaft, Stops }
import ./tower { Tower }

pub type Order =
  | build(floors: Size)
  | add_shaft(Model, Stops)
  | serve(shafts: List<Text>, Stops)
  | remove(shafts: List<Text>)
  | add_lobby(Floor)
  | remove_lobby(Floor)

pub type Refusal = too_costly(cash: Int) | no_such_shaft(Text)

pub Refusal is Shown {
  fn text(self) -> Text {
    match self {
      :too_costly(cash) => "That costs more than the {prices.dollars(cash)} you have."
      :no_such_shaft(name) => "There's no shaft {name}."
    }
  }
}

pub type Game { pub readonly cash: Int, pub readonly tower: Tower }

pub fn Game.new() -> Game {
  var tower = Tower(4)
  tower.add_shaft(Shaft { number: 0, model: :local, stops: [0, 1, 2, 3, 4] }) catch _ {
    panic("an empty tower has room for a shaft")
  }

  Game { cash: prices.starting_cash, tower }
}

// Returns the game as the order leaves it. Working on a copy means that an order which is refused
// halfway changes nothing.
pub fn Game.after(self, order: Order) -> Game {
  // No order makes money, or spends any that the player doesn't have.
  claim if succeeds and @cash >= 0 { 0 <= result.cash <= @cash }

  var game = copy self
  cost = game.carry_out(order)
  if cost > @cash { fail Refusal.too_costly(@cash) }
  game.cash = @cash - cost
  game
}

// Returns the cost, which it leaves to the caller to pay.
fn Game.carry_out(edit self, order: Order) -> Size {
  match order {
    :build(floors) => @build(floors)
    :add_shaft(model, stops) => @add_shaft(model, stops)
    :serve(names, stops) => {
      var cost: Size = 0
      for name in names { cost += @serve(name, stops) }
      cost
    }
    :remove(names) => {
      for name in names { _ = @remove_shaft(name) }
      0
    }
    :add_lobby(floor) => {
      @tower.add_lobby(floor)
      prices.lobby_cost
    }
    :remove_lobby(floor) => {
      @tower.remove_lobby(floor)
      0
    }
  }
}

fn Game.build(edit self, floors: Size) -> Size {
  var cost: Size = 0
  for _ in 0..floors {
    @tower.add_floors(1)
    cost += prices.floor_cost(@tower.height)

    // The player can ask for any number of floors, so stop as soon as the money runs out.
    if cost > @cash { fail Refusal.too_costly(@cash) }
  }

  cost
}

fn Game.add_shaft(edit self, model: Model, stops: Stops) -> Size {
  shaft = Shaft { number: @tower.unused_number(), model, stops }
  @tower.add_shaft(shaft)
  prices.shaft_cost(shaft)
}

fn Game.serve(edit self, name: Str, stops: Stops) -> Size {
  before = @remove_shaft(name)
  after = Shaft { ..before, stops }
  @tower.add_shaft(after)
  prices.rework_cost(before, after)
}

fn Game.remove_shaft(edit self, name: Str) -> Shaft {
  found = @tower.shafts.find_where(shaft => shaft.name() == name)
  index = found else fail Refusal.no_such_shaft(name)
  @tower.remove_shaft(index)
}
