import ./day { Trip }
import ./plain_game { PlainGame, any_order }
import ./report
import ./sample { every_floor, lease_of, roll_of }

fn new_game(last_year: Years = 20) -> Game { Game(1, last_year) }

// Puts tenants in the starting tower.
fn game_with(leases: [Lease], last_year: Years = 20) -> Game {
  var game = new_game(last_year)
  game.roll = roll_of(game.tower, leases)
  game
}

fn Game.cost_of(self, order: Order) -> Int { @cash - @after(order).cash }

test "floors cost more as they go up" {
  expect new_game().cost_of(:build(2)) == 500_000 + 520_000
  expect new_game().after(:build(2)).tower.height == 6
  expect new_game().after(:build(each(5, 1 << 56))) fails Refusal.too_costly(2_500_000)
}

test "a shaft is paid for by the floors that it passes" {
  expect new_game().cost_of(:add_shaft(:local, [0, 4])) == 150_000 + 5 * 12_000
  expect new_game().cost_of(:add_shaft(:express, [2, 4])) == 400_000 + 3 * 24_000
}

test "changing a shaft's stops costs only the floors that it newly passes" {
  game = new_game().after(:build(3))
  expect game.cost_of(:serve(["A"], [0, 3])) == 0
  expect game.cost_of(:serve(["A"], [0, 6])) == 2 * 12_000
  expect game.cost_of(:serve(["A"], [6, 7])) == 2 * 12_000
}

test "an order that names a missing shaft is refused" {
  expect new_game().after(:remove(["A", "B"])) fails Refusal.no_such_shaft("B")
  expect new_game().after(:remove(["A"])).tower.shafts.is_empty()
}

test "an offer can be signed once, and the others keep their numbers" {
  game = new_game()
  floors = game.offers[2].floors
  expect game.cost_of(:sign(2, 1)) == 60_000 * floors

  signed = game.after(:sign(2, 1))
  expect signed.offers.keys() == [1, 3, 4, 5]
  expect signed.after(:sign(2, 4)) fails Refusal.no_such_offer(2)
  expect signed.cost_of(:evict(floors)) == 120_000 * floors
  expect signed.after(:evict(floors)).roll.leases.is_empty()
}

test "a good year pays the rent less the upkeep, and brings more offers" {
  var game = game_with([lease_of(1, :studio)])
  _ = game.close_year()
  expect game.cash == 2_500_000 + 19 * 9_360 - 4 * 60_000 - 25_000
  expect (game.year, game.reputation, game.offers.size, game.roll.leases.size) == (2, 4, 6, 1)
  expect game.ending() is none
}

test "upkeep is charged for each floor and each kind of car, and not for a lobby" {
  var game = new_game().after(:build(1)).after(:add_shaft(:express, [0, 5])).after(:add_lobby(5))
  cash = game.cash
  expect game.close_year().upkeep == 5 * 60_000 + 25_000 + 60_000
  expect game.cash == cash - 385_000
}

test "a trial is never the day that's judged, and no two years or games share a day" (seed: u32) {
  var days = List<List<Trip>>()
  for other in 0..2 {
    var game = Game(seed +% u32(other), 20)
    game.roll = roll_of(game.tower, [lease_of(1, :studio)])
    for _ in 0..3 {
      days.push(game.trial().trips)
      days.push(game.close_year().trips)
    }
  }

  for i, day in days { expect not days[..i].has(day) }
}

test "a tenant who is cut off pays nothing, leaves and costs a star" {
  var game = game_with([lease_of(1, :studio), lease_of(4, :law)]).after(:serve(["A"], [0, 1]))
  expect game.close_year().rent == 19 * 9_360
  expect game.roll.leases.map(lease => lease.floor) == [1]
  expect (game.reputation, game.offers.size) == (2, 4)
}

test "one car can't cope with four floors of telesales, but three can" {
  var crowded = new_game().after(:build(1)).after(:serve(["A"], every_floor(5)))
  crowded.roll = roll_of(crowded.tower, [
    lease_of(1, :calls),
    lease_of(3, :calls),
    lease_of(4, :calls),
    lease_of(5, :calls),
  ])
  var game = copy crowded

  // Only those on floor 1 can walk past the queue.
  verdicts = game.close_year().accounts.map(account => account.verdict)
  expect verdicts == [:content, :disgusted, :grumbling, :disgusted]
  expect game.roll.leases.map(lease => (lease.floor, lease.is_grumbling)) == [(1, false), (4, true)]
  expect game.reputation == 1

  // With the car nearly to itself, the one that grumbled forgives.
  _ = game.close_year()
  expect game.roll.leases.map(lease => lease.is_grumbling) == [false, false]

  game = crowded.after(:add_shaft(:local, every_floor(5))).after(:add_shaft(:local, every_floor(5)))
  expect game.close_year().accounts.all(account => account.verdict == :content)
}

// Returns a game whose only tenant finds about a sixth of its trips slow.
fn game_with_a_grumbler(patience: Duration = 29s) -> Game {
  game_with([lease_of(4, :calls, patience: patience)])
}

test "a tenant who grumbles costs no star, until it grumbles again and leaves" {
  var game = game_with_a_grumbler()
  expect game.close_year().accounts.map(account => account.verdict) == [:grumbling]
  expect (game.roll.leases.size, game.reputation) == (1, 3)

  second = game.close_year()
  expect (second.accounts[0].verdict, second.rent) == (:fed_up, 19 * 13_920 * 9 / 10)
  expect (game.roll.leases.size, game.reputation) == (0, 2)
}

// Returns the game after the grumbler's second year, which it spends a floor lower, and its
// account.
fn after_moving_a_grumbler(patience: Duration) -> (Game, Account) {
  var game = game_with_a_grumbler(patience)
  expect game.close_year().accounts[0].verdict == :grumbling
  game = game.after(:move(4, 3))
  account = game.close_year().accounts[0]
  (game, account)
}

test "a tenant who grumbled, is moved and grumbles again is fed up" {
  (game, account) = after_moving_a_grumbler(28s)
  expect report.slow_share(account.experience) == "15%"
  expect (account.verdict, account.rent) == (:fed_up, 19 * 13_440 * 9 / 10)
  expect game.roll.leases.is_empty()
}

test "a tenant who grumbled, is moved and is then served well pays its new rent in full" {
  (game, account) = after_moving_a_grumbler(32s)
  expect report.slow_share(account.experience) == "5%"
  expect (account.verdict, account.rent) == (:content, 19 * 13_440)
  expect game.roll.leases.map(lease => (lease.floor, lease.is_grumbling)) == [(3, false)]
}

test "a moved canteen serves lunch on its new floor" {
  game = game_with([lease_of(2, :canteen), lease_of(4, :studio)])
  (played, canteen) = each((game, 2), (game.after(:move(2, 3)), 3))
  lunches = played.trial().trips.filter(trip => trip.purpose == :lunch)
  expect Set.of(lunches.map(trip => Int(trip.to))).keys() == [canteen, 4]
}

test "the tower is sold after the last year, for what its remaining tenants bring in" {
  var game = game_with([lease_of(1, :studio), lease_of(2, :studio)], 1)
  _ = game.close_year()
  expect game.ending() == :sold(5 * (19 * 9_360 + 19 * 9_720 - 265_000))
}

test "a tenant who is holding back rent adds only what it pays to the sale" {
  var game = game_with([lease_of(4, :calls, rate: 20_000, patience: 29s)], 1)
  expect game.close_year().accounts.map(account => account.verdict) == [:grumbling]
  expect game.ending() == :sold(5 * (19 * 23_200 * 9 / 10 - 265_000))
}

test "the price follows from the last statement, whatever the tenants' moods" (seed: u32) {
  var game = Game(seed, 2), rng = random.new(seed)
  for floor in 1..=4 {
    game.roll.sign(lease_of(floor, :law, patience: 1s * rng.between(20, 50)), game.tower)

    // The first two have a year in which to get fed up.
    if floor == 2 { _ = game.close_year() }
  }

  last = game.close_year()
  rent = last.accounts.filter(account => not account.verdict.leaves).sum(account => account.rent)
  expect game.ending() == :sold(5 * max(rent - last.upkeep, 0))
}

test "a year that ends in debt ends the game" {
  var game = new_game().after(:build(4))
  _ = game.close_year()
  expect game.cash == -125_000 and game.ending() == :bankrupt
}

test "the last dollar can be spent, and owing nothing isn't bankruptcy" {
  (order, cost) = each((Order.build(1), 500_000), (Order.add_lobby(1), 250_000))
  var game = new_game()
  game.cash = cost
  expect game.after(order).cash == 0 and game.after(order).ending() is none

  game.cash -= 1
  expect game.after(order) fails Refusal.too_costly(_)
}

test "debt in the last year loses the tower before it can be sold" {
  var game = new_game(1).after(:build(4))
  _ = game.close_year()
  expect game.ending() == :bankrupt
}

type Purse = Int where 0 <= it <= 40

test "orders are accepted, priced and carried out as a plain model says" (seed: u32, purse: Purse) {
  var game = Game(seed, 20)
  game.cash = 500_000 * purse
  compare_orders_with_model(edit game, seed)
}

test "so are those in a tower that has only a few bays left" (seed: u32) {
  var game = Game(seed, 20)
  game.cash = 100_000_000
  game = game.after(:build(4))

  // The orders name shafts A to E, so those are short, with room to grow.
  for floor in 0..8 by 2 { game = game.after(:add_shaft(:local, [floor, floor + 1])) }
  for _ in 0..7 { game = game.after(:add_shaft(:express, [0, 8])) }
  compare_orders_with_model(edit game, seed)
}

fn compare_orders_with_model(edit game: Game, seed: u32) {
  var model = PlainGame.of(game), rng = random.new(seed)
  for _ in 0..140 {
    order = any_order(edit rng)
    expected = model.after(order)
    refusal = game.why_refused(order)
    expect (refusal is none) == (expected is not none)
    if refusal is some(reply) and model.squeezed_by(order) is some((floor, name)) {
      expect reply
        == if order is :sign(_, _) | :move(_, _) {
          "Floor {floor} has no bays to let."
        } else {
          "That would leave no bays on floor {floor}. {name} would have to be evicted first."
        }
    }

    model = expected else continue
    game = game.after(order)
    expect PlainGame.of(game) == model
    for floor in 0..=game.tower.height {
      expect game.tower.free_bays(floor) == model.free_bays(floor)
    }
  }
}

fn Game.why_refused(self, order: Order) -> Text? {
  _ = @after(order) catch e { return "{e}" }
  none
}
