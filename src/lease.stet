// Who rents which floors, and for how much.
import ./shaft { Floor, ground }
import ./tenant { Tenant }
import ./tower { Misfit, Tower }

// A tenant takes whole floors, from `floor` up, and pays for the bays that are left on them.
pub data Lease { tenant: Tenant, floor: Floor, is_grumbling: Bool = false }

pub fn Lease.top(self) -> Floor { @floor + @tenant.floors - 1 }

pub fn Lease.covers(self, floor: Floor) -> Bool { @floor <= floor < @floor + @tenant.floors }

pub fn Lease.floors(self) -> List<Floor> {
  claim every floor: Floor { result.has(floor) == @covers(floor) }

  List.filled_by(@tenant.floors, i => @floor + i)
}

pub fn Lease.address(self) -> Text {
  if @tenant.floors == 1 { "{@floor}" } else { "{@floor}-{@top()}" }
}

pub const premium_percent_per_floor = 4

pub fn floor_rent(rate: Size, floor: Floor, bays: Size) -> Size {
  rate * bays * (100 + premium_percent_per_floor * floor) / 100
}

// The same space pays more on a higher floor.
pub proof fn higher_pays_more(rate: Size, low: Floor, high: Floor, bays: Size) {
  require low < high and rate * bays >= 100
  claim floor_rent(rate, low, bays) < floor_rent(rate, high, bays)
}

// Returns a year's rent, if the tenant is content.
pub fn Lease.full_rent(self, tower: Tower) -> Size {
  // Each of its floors is paid for once, by the bays left there, with 4% added for each floor up.
  claim result == range_list(0, @tenant.floors)
    .sum(i => @tenant.rate * tower.free_bays(@floor + i) * (100 + 4 * (@floor + i)) / 100)

  @floors().sum(floor => floor_rent(@tenant.rate, floor, tower.free_bays(floor)))
}

pub type LeaseProblem =
  | on_the_ground
  | already_let(Floor)
  | no_bays(Floor)
  | not_let
  | already_there(tenant: Text)

pub LeaseProblem is Shown {
  fn text(self) -> Text {
    match self {
      :on_the_ground => "The ground floor isn't for rent."
      :already_let(floor) => "Floor {floor} is already let."
      :no_bays(floor) => "Floor {floor} has no bays to let."
      :not_let => "Nobody rents that floor."
      :already_there(tenant) => "{tenant} is already there."
    }
  }
}

pub type RentRoll { pub readonly leases: List<Lease> }
  // No floor is let twice.
  claim every floor: Floor { @leases.count(lease => lease.covers(floor)) <= 1 }

pub proof fn is_let_once(roll: RentRoll, index: Size, floor: Floor) {
  require index < roll.leases.size and roll.leases[index].covers(floor)
  claim every i in 0..index { not roll.leases[i].covers(floor) }
}

pub fn RentRoll.new() -> RentRoll { RentRoll { leases: [] } }

pub fn RentRoll.on_floor(self, floor: Floor) -> read Lease? {
  @leases.first_where(lease => lease.covers(floor))
}

pub spec fn RentRoll.lease_on(self, floor: Floor) -> Lease? {
  @leases[try @leases.find_where(lease => lease.covers(floor))]
}

// Says whether the tower leaves at least one bay on every let floor.
pub spec fn RentRoll.has_space_in(self, tower: Tower) -> Bool {
  every lease in @leases {
    every floor: Floor {
      if lease.covers(floor) { tower.free_bays(floor) >= 1 }
    }
  }
}

// Returns the lowest let floor that this tower leaves with no bays.
pub fn RentRoll.lowest_without_bays(self, tower: Tower) -> Floor? {
  claim (result is none) == @has_space_in(tower)
  claim if result is some(lowest) {
    tower.free_bays(lowest) == 0 and @lease_on(lowest) is not none and every floor: Floor {
      if floor < lowest and @lease_on(floor) is not none { tower.free_bays(floor) >= 1 }
    }
  }

  let_floors = @leases.flat_map(lease => lease.floors())
  prove every floor: Floor {
    if @lease_on(floor) is not none { let_floors.has(floor) }
  }

  let_floors.filter(floor => tower.free_bays(floor) == 0).min()
}

pub fn RentRoll.full_rent(self, tower: Tower) -> Size {
  @leases.sum(lease => lease.full_rent(tower))
}

pub fn RentRoll.sign(edit self, take lease: Lease, tower: Tower) {
  // Any floors that exist, are upstairs, are empty and have a bay can be let, and no others.
  claim succeeds == (old self).has_room_for(old lease, tower)
  claim @leases == if succeeds { old @leases + [old lease] } else { old @leases }

  @check_room_for(lease, tower)
  @leases.push(lease)
}

fn RentRoll.check_room_for(self, lease: Lease, tower: Tower) {
  claim succeeds == @has_room_for(lease, tower)

  if lease.floor == ground { fail LeaseProblem.on_the_ground }
  if lease.top() > tower.height { fail Misfit.no_such_floor(lease.top()) }
  for floor in lease.floor..lease.top() + 1 {
    if @on_floor(floor) is not none { fail LeaseProblem.already_let(floor) }
    if tower.free_bays(floor) == 0 { fail LeaseProblem.no_bays(floor) }
  }
}

spec fn RentRoll.has_room_for(self, lease: Lease, tower: Tower) -> Bool {
  lease.floor >= 1
    and lease.floor + lease.tenant.floors - 1 <= tower.height
    and every floor: Floor {
      if lease.covers(floor) {
        tower.free_bays(floor) >= 1 and not @leases.any(other => other.covers(floor))
      }
    }
}

pub fn RentRoll.end(edit self, floor: Floor) -> Lease {
  // All of that lease's floors fall vacant, and no others.
  claim if (old self).lease_on(floor) is some(lease) {
    succeeds and result == lease
  } else {
    fails and self == old self
  }

  claim if succeeds {
    every other: Floor {
      @lease_on(other) == if result.covers(other) { none } else { (old self).lease_on(other) }
    }
  }

  index = @leases.find_where(lease => lease.covers(floor)) else fail LeaseProblem.not_let
  @leases.remove(index)
}

// Moves the tenant on floor `from`, so that `to` is its lowest floor, and returns its new lease.
pub fn RentRoll.move(edit self, from: Floor, to: Floor, tower: Tower) -> Lease {
  claim succeeds == (old self).can_move(from, to, tower)
  claim if fails { self == old self }

  // That lease changes its floor and nothing else, and the others don't change at all.
  claim if succeeds {
    @leases.size == old @leases.size and every i, lease in old @leases {
      @leases[i] == if lease.covers(from) { Lease { ..lease, floor: to } } else { lease }
    }
  }

  claim if succeeds { @lease_on(to) == result }

  index = @leases.find_where(lease => lease.covers(from)) else fail LeaseProblem.not_let
  if @leases[index].floor == to { fail LeaseProblem.already_there(@leases[index].tenant.name) }

  // Its own floors aren't in its way.
  var others = copy self
  moved = Lease { ..others.leases.remove(index), floor: to }

  // No floor is let twice, so just that lease's floors are freed.
  prove every floor: Floor {
    others.leases.any(other => other.covers(floor))
      == (not @leases[index].covers(floor) and @leases.any(other => other.covers(floor)))
  }

  others.check_room_for(moved, tower)

  @leases[index] = moved
  moved
}

// A tenant can go to any other floors that exist, are upstairs, have a bay and are nobody else's.
spec fn RentRoll.can_move(self, from: Floor, to: Floor, tower: Tower) -> Bool {
  lease = @lease_on(from) else return false
  to != lease.floor
    and to >= 1
    and to + lease.tenant.floors - 1 <= tower.height
    and every floor: Floor {
      if to <= floor < to + lease.tenant.floors {
        tower.free_bays(floor) >= 1
          and (lease.covers(floor) or not @leases.any(other => other.covers(floor)))
      }
    }
}

pub fn RentRoll.set_grumbling(edit self, floor: Floor, is_grumbling: Bool) {
  claim if (old self).lease_on(floor) is some(lease) {
    succeeds and every other: Floor {
      @lease_on(other)
        == if lease.covers(other) {
          some(Lease { ..lease, is_grumbling })
        } else {
          (old self).lease_on(other)
        }
    }
  }

  index = @leases.find_where(lease => lease.covers(floor)) else fail LeaseProblem.not_let
  @leases[index].is_grumbling = is_grumbling
}
