// Where staff go out to lunch: to the quickest canteen that has a meal left, or else to the street.
import ./landing { nobody_waiting }
import ./lease { RentRoll }
import ./reckoning { Reckoner }
import ./routes
import ./shaft { Floor, ground }
import ./tower { Tower }

const diners_per_bay = 20

// A tower's canteens, for one day.
pub type Canteens {
  pub readonly tower: Tower,
  meals: Map<Floor, Int>,  // how many are left, by the floor of the canteen
}
  // One with no way from the street has no staff in, and serves nobody.
  claim every floor in @meals.keys() { routes.has_way(@tower, ground, floor) }

pub fn Canteens.new(tower: Tower, roll: RentRoll) -> Canteens {
  open = roll.leases.filter(
    lease => lease.tenant.trade == :canteen and routes.is_reachable(tower, lease.floor)
  )
  meals = Map.of(open, lease => (lease.floor, diners_per_bay * tower.free_bays(lease.floor)))
  Canteens { tower, meals }
}

// Returns the canteens that the staff at this desk would use, in the order that they'd try them.
pub fn Canteens.choices_from(self, desk: Floor) -> List<Floor> {
  canteens_near(@tower, desk, @meals.keys())
}

// Returns the canteens that are quicker to reach from this desk than the street is, quickest first.
fn canteens_near(tower: Tower, desk: Floor, canteens: [Floor]) -> List<Floor> {
  claim every floor in result { canteens.has(floor) }

  landings = nobody_waiting(tower)
  var reckoner = Reckoner(tower), near = List<(Size, Floor)>()
  to_street = routes.choose(edit reckoner, landings, :staff, desk, ground) else return []
  for floor in canteens.filter(each => each != desk) {
    route = routes.choose(edit reckoner, landings, :staff, desk, floor) else continue
    if route.seconds < to_street.seconds { near.push((route.seconds, floor)) }
  }

  near.sorted().map(((_, floor)) => floor)
}

// Takes a meal from the first of these canteens that has one left, and returns its floor. If none
// has, lunch is in the street.
pub fn Canteens.book_lunch(edit self, choices: [Floor]) -> Floor {
  claim result == ground or choices.has(result)
  claim @tower == old @tower and @meals.keys() == (old @meals).keys()

  floor = choices.first_where(each => @meals[each] > 0) else return ground
  @meals[floor] -= 1
  floor
}
