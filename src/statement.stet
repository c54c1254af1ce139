// A year's results, worked out from one typical day.
import ./day { Trip }
import ./lease { RentRoll }
import ./people
import ./prices
import ./routes
import ./shaft { Floor, ground }
import ./tower { Tower }
import ./verdict { Account }

pub data Statement {
  tower: Tower,
  trips: List<Trip>,
  accounts: List<Account>,
  rent: Size,
  upkeep: Size,
}

// Returns the account of the tenant who rented this floor that day.
pub fn Statement.account_for(self, floor: Floor) -> read Account? {
  @accounts.first_where(account => account.lease.covers(floor))
}

pub fn draw_up(tower: Tower, roll: RentRoll, day_seed: Int) -> Statement {
  proved require roll.has_space_in(tower)

  // Every tenant has one account, which is settled by the trips that the statement shows.
  claim result.accounts.size == roll.leases.size
  claim every i, lease in roll.leases {
    result.accounts[i] == verdict.settle(lease, lease.full_rent(tower), result.trips)
  }

  claim result.rent == result.accounts.sum(account => account.rent)
  claim result.upkeep == prices.advertised_upkeep(tower)

  // The trips are those of this day's plans, in this tower.
  claim result.tower == tower
  claim result.trips == day.play(tower, people.plan_day(tower, roll, day_seed))

  // Nobody pays for offices that can't be reached, or stays in them.
  claim every account in result.accounts {
    every floor: Floor {
      if account.lease.covers(floor) and not routes.has_way(tower, ground, floor) {
        account.rent == 0 and account.verdict.leaves
      }
    }
  }

  trips = day.play(tower, people.plan_day(tower, roll, day_seed))
  accounts = roll.leases.map(lease => verdict.settle(lease, lease.full_rent(tower), trips))
  rent = accounts.sum(account => account.rent)
  Statement { tower, trips, accounts, rent, upkeep: prices.upkeep(tower) }
}
