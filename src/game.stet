// The player's business, and the orders that change it.
import random
import ./lease { Lease, RentRoll }
import ./prices
import ./routes
import ./shaft { Floor, Model, Shaft, Stops, ground }
import ./statement { Statement }
import ./tenant { Tenant }
import ./tower { Tower }
import ./verdict { Account, Verdict }

pub type Order =
  | build(floors: Size)
  | add_shaft(Model, Stops)
  | serve(shafts: List<Text>, Stops)
  | remove(shafts: List<Text>)
  | add_lobby(Floor)
  | remove_lobby(Floor)
  | sign(offer: Size, Floor)
  | move(from: Floor, to: Floor)
  | evict(Floor)

pub type Refusal =
  | too_costly(cash: Int)
  | no_such_shaft(Text)
  | no_such_offer(Size)
  | takes_last_bay(Floor, tenant: Text)

pub Refusal is Shown {
  fn text(self) -> Text {
    match self {
      :too_costly(cash) => "That costs more than the {prices.dollars(cash)} you have."
      :no_such_shaft(name) => "There's no shaft {name}."
      :no_such_offer(number) => "There's no offer {number}."
      :takes_last_bay(floor, tenant) =>
        "That would leave no bays on floor {floor}. {tenant} would have to be evicted first."
    }
  }
}

pub type Years = Int where it >= 1

pub const most_stars = 5
pub type Stars = Int where 1 <= it <= most_stars

pub type Ending = sold(price: Size) | bankrupt

pub type Game {
  pub readonly seed: u32,
  pub readonly year: Years,
  pub readonly last_year: Years,
  pub readonly reputation: Stars,
  pub readonly cash: Int,
  pub readonly tower: Tower,
  pub readonly roll: RentRoll,
  pub readonly offers: Map<Size, Tenant>,  // by a number that stays the same all year
}
  // Every let floor has at least one bay, whatever the player does.
  claim @roll.has_space_in(@tower)

pub fn Game.new(seed: u32, last_year: Years) -> Game {
  var tower = Tower(4)
  tower.add_shaft(Shaft { number: 0, model: :local, stops: [0, 1, 2, 3, 4] }) catch _ {
    panic("an empty tower has room for a shaft")
  }

  var game = Game {
    seed,
    year: 1,
    last_year,
    reputation: 3,
    cash: prices.starting_cash,
    tower,
    roll: RentRoll(),
    offers: Map(),
  }

  game.invite_offers()
  game
}

// Each year has a seed of its own for each of these.
type Chance = offers | typical_day | trial_day

fn Game.seed_for(self, chance: Chance) -> Int { (Int(chance) << 60) + (@year << 32) + @seed }

fn Game.invite_offers(edit self) {
  var rng = random.new(@seed_for(:offers))
  @offers.clear()
  for index, applicant in tenant.applicants(edit rng, 2 + @reputation) {
    @offers[index + 1] = applicant
  }
}

// Returns the game as the order leaves it. Working on a copy means that an order which is refused
// halfway changes nothing.
pub fn Game.after(self, order: Order) -> Game {
  // No order makes money, or spends any that the player doesn't have.
  claim if succeeds and @cash >= 0 { 0 <= result.cash <= @cash }

  // A move puts the tenant where it was asked to, at $100,000 a floor, and changes nothing else.
  claim if succeeds and order is :move(from, to) {
    @roll.lease_on(from) is some(lease)
      and result.roll.lease_on(to) == Lease { ..lease, floor: to }
      and result.cash == @cash - 100_000 * lease.tenant.floors
      and identical(result, Game { ..self, roll: result.roll, cash: result.cash })
  }

  // It loses no tenant, doubles none, and wipes out nobody's grumbling.
  claim if succeeds and order is :move(_, _) {
    result.roll.leases.size == @roll.leases.size and every i, lease in @roll.leases {
      result.roll.leases[i].tenant == lease.tenant
        and result.roll.leases[i].is_grumbling == lease.is_grumbling
    }
  }

  // Every other tenant's lease is as it was.
  claim if succeeds and order is :move(from, _) {
    every lease in @roll.leases { lease.covers(from) or result.roll.leases.has(lease) }
  }

  var game = copy self
  cost = game.carry_out(order)
  if cost > @cash { fail Refusal.too_costly(@cash) }
  game.cash = @cash - cost
  game
}

// Returns the cost, which it leaves to the caller to pay.
fn Game.carry_out(edit self, order: Order) -> Size {
  match order {
    :build(floors) => @build(floors)
    :add_shaft(model, stops) => @add_shaft(model, stops)
    :serve(names, stops) => @serve(names, stops)
    :remove(names) => {
      for name in names { _ = remove_shaft(edit @tower, name) }
      0
    }
    :add_lobby(floor) => @add_lobby(floor)
    :remove_lobby(floor) => {
      @tower.remove_lobby(floor)
      0
    }
    :sign(offer, floor) => @sign(offer, floor)
    :move(from, to) => prices.moving_per_floor * @roll.move(from, to, @tower).tenant.floors
    :evict(floor) => prices.buyout_per_floor * @roll.end(floor).tenant.floors
  }
}

fn Game.build(edit self, floors: Size) -> Size {
  var cost: Size = 0
  for _ in 0..floors {
    @tower.add_floor()
    cost += prices.floor_cost(@tower.height)

    // The player can ask for any number of floors, so stop as soon as the money runs out.
    if cost > @cash { fail Refusal.too_costly(@cash) }
  }

  cost
}

fn Game.add_shaft(edit self, model: Model, stops: Stops) -> Size {
  shaft = Shaft { number: @tower.unused_number(), model, stops }
  var planned = @tower
  planned.add_shaft(shaft)
  @remodel(planned)
  prices.shaft_cost(shaft)
}

fn Game.serve(edit self, names: [Text], stops: Stops) -> Size {
  var planned = @tower, cost: Size = 0
  for name in names {
    before = remove_shaft(edit planned, name)
    after = Shaft { ..before, stops: copy stops }
    planned.add_shaft(after)
    cost += prices.rework_cost(before, after)
  }

  @remodel(planned)
  cost
}

fn remove_shaft(edit tower: Tower, name: Str) -> Shaft {
  found = tower.shafts.find_where(shaft => shaft.name() == name)
  index = found else fail Refusal.no_such_shaft(name)
  tower.remove_shaft(index)
}

fn Game.add_lobby(edit self, floor: Floor) -> Size {
  var planned = @tower
  planned.add_lobby(floor)
  @remodel(planned)
  prices.lobby_cost
}

// Takes the plan for a whole order, so that one which doesn't fit at all has been told so already.
fn Game.remodel(edit self, take planned: Tower) {
  // One bay is enough, and a floor that isn't let needs none.
  claim succeeds == (old @roll).has_space_in(old planned)

  if @roll.lowest_without_bays(planned) is some(floor) {
    lease = @roll.on_floor(floor) else panic("the floor is let")
    fail Refusal.takes_last_bay(floor, lease.tenant.name)
  }

  @tower = planned
}

fn Game.sign(edit self, offer: Size, floor: Floor) -> Size {
  tenant = @offers.get(offer) else fail Refusal.no_such_offer(offer)
  cost = prices.fit_out_per_floor * tenant.floors
  @roll.sign(Lease { tenant, floor }, @tower)
  @offers.retain((number, _) => number != offer)
  cost
}

// Plays a day like the one that the year will be judged by, but not the same one.
pub fn Game.trial(self) -> Statement { statement.draw_up(@tower, @roll, @seed_for(:trial_day)) }

pub fn Game.close_year(edit self) -> Statement {
  // Cash changes by just what the statement shows.
  claim @cash == old @cash + result.accounts.sum(account => account.rent) - result.upkeep

  // The statement is for the tower and the tenants as the player left them, and sets the
  // reputation.
  claim @reputation == stars_earned(old @reputation, result.accounts)
  claim result == statement.draw_up(old @tower, old @roll, (old self).seed_for(:typical_day))
  claim @tower == old @tower and @year == old @year + 1 and @last_year == old @last_year

  // Those whose verdict is to leave are gone. The rest stay, and remember whether they grumbled.
  claim every floor: Floor { @roll.lease_on(floor) == renewal(result.accounts, floor) }

  // Nobody stays on a floor that has no way to it.
  claim every floor: Floor {
    if not routes.has_way(@tower, ground, floor) { @roll.lease_on(floor) is none }
  }

  closed = statement.draw_up(@tower, @roll, @seed_for(:typical_day))
  @cash += closed.rent - closed.upkeep
  spec before = self
  for done, account in closed.accounts {
    // No floor is let twice, so acting on one account leaves the others' floors alone.
    invariant every floor: Floor {
      @roll.lease_on(floor)
        == if closed.accounts[..done].any(each => each.lease.covers(floor)) {
          renewal(closed.accounts, floor)
        } else {
          before.roll.lease_on(floor)
        }
    }

    prove every floor: Floor {
      if account.lease.covers(floor) {
        not closed.accounts[..done].any(each => each.lease.covers(floor))
      }
    } by {
      lease.is_let_once(before.roll, done, floor)
    }

    prove every floor: Floor {
      if account.lease.covers(floor) {
        before.roll.lease_on(floor) == account.lease
          and renewal(closed.accounts, floor) == renewed(account)
      }
    }

    @act_on(account)
  }

  @reputation = next_reputation(@reputation, closed.accounts)
  @year += 1
  @invite_offers()
  closed
}

// Returns the lease that a floor should have once these accounts are closed.
spec fn renewal(accounts: [Account], floor: Floor) -> Lease? {
  index = try accounts.find_where(account => account.lease.covers(floor))
  renewed(accounts[index])
}

spec fn renewed(account: Account) -> Lease? {
  match account.verdict {
    :content => Lease { ..account.lease, is_grumbling: false }
    :grumbling => Lease { ..account.lease, is_grumbling: true }
    :fed_up | :disgusted | :shut_out => none
  }
}

fn Game.act_on(edit self, account: Account) {
  proved require @roll.lease_on(account.lease.floor) == account.lease
  claim identical(self, Game { ..old self, roll: @roll })
  claim every floor: Floor {
    @roll.lease_on(floor)
      == if account.lease.covers(floor) { renewed(account) } else { (old @roll).lease_on(floor) }
  }

  {
    if account.verdict.leaves {
      _ = @roll.end(account.lease.floor)
    } else {
      @roll.set_grumbling(account.lease.floor, account.verdict == :grumbling)
    }
  } catch _ {
    panic("every account is for a lease on the roll")
  }
}

// Each tenant who walks out costs a star. A year with tenants who are all content earns one.
fn next_reputation(stars: Stars, accounts: [Account]) -> Stars {
  claim result == stars_earned(stars, accounts)

  // Grumbling alone never costs a star. That follows from today's `stars_earned`, and is kept to
  // catch a bad rule that was written there too.
  claim if accounts.all(account => account.verdict is :content | :grumbling) { result >= stars }

  if not accounts.is_empty() and accounts.all(account => account.verdict == :content) {
    return min(stars + 1, most_stars)
  }

  max(stars - accounts.count(account => account.verdict.leaves), 1)
}

spec fn stars_earned(stars: Int, accounts: [Account]) -> Int {
  walkouts = accounts.count(account => account.verdict is :fed_up | :disgusted | :shut_out)
  is_good_year = accounts.size > 0 and every account in accounts { account.verdict == :content }
  (stars - walkouts + if is_good_year { 1 } else { 0 }).clamp(1, 5)
}

pub fn Game.ending(self) -> Ending? {
  if @cash < 0 { return :bankrupt }
  if @year <= @last_year { return none }

  rent = @roll.leases.sum(lease => {
    mood: Verdict = if lease.is_grumbling { :grumbling } else { :content }
    mood.rent(lease.full_rent(@tower))
  })

  profit = rent - prices.upkeep(@tower)
  :sold(prices.years_of_profit * max(profit, 0))
}
