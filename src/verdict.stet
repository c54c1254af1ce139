// How a tenant judges the service, and what it does about it.
import ./day { Trip }
import ./lease { Lease }

// The share of a tenant's trips that can be slow before it grumbles, and before it leaves.
pub const grumbling_percent = 10
pub const disgust_percent = 25

// What happened to one tenant's staff and visitors.
pub data Experience { made: Size = 0, slow: Size = 0, turned_away: Size = 0 }

pub fn is_slow(trip: Trip, patience: Duration) -> Bool {
  claim result == match trip.outcome {
    :rode(rides) => rides[rides.size - 1].arrived_at - rides[0].call.made_at > patience
    :walked(walk) => walk.arrived_at - walk.began_at > patience
    :no_way => false
  }

  trip.door_to_door() is some(time) and time > patience
}

pub fn experience_of(lease: Lease, trips: [Trip]) -> Experience {
  // Every trip by the tenant's own people counts once, and nobody else's counts at all.
  claim result.made
    == trips.count(trip => trip.lease_floor == lease.floor and trip.outcome is not :no_way)
  claim result.slow
    == trips.count(trip => trip.lease_floor == lease.floor and is_slow(trip, lease.tenant.patience))
  claim result.turned_away
    == trips.count(trip => trip.lease_floor == lease.floor and trip.outcome is :no_way)

  var experience = Experience {}
  for trip in trips {
    if trip.lease_floor != lease.floor { continue }

    match trip.outcome {
      :rode(_) | :walked(_) => experience.made += 1
      :no_way => experience.turned_away += 1
    }

    if is_slow(trip, lease.tenant.patience) { experience.slow += 1 }
  }

  experience
}

pub table Verdict | percent_paid: Size | leaves: Bool {
  content         | 100                | false
  grumbling       | 90                 | false
  fed_up          | 90                 | true
  disgusted       | 50                 | true
  shut_out        | 0                  | true
}

pub fn Verdict.rent(self, full_rent: Size) -> Size { full_rent * @percent_paid / 100 }

pub fn Experience.verdict(self, was_grumbling: Bool) -> Verdict {
  if @turned_away > 0 { return :shut_out }
  if @slow * 100 > @made * disgust_percent { return :disgusted }
  if @slow * 100 <= @made * grumbling_percent { return :content }
  if was_grumbling { :fed_up } else { :grumbling }
}

// One tenant's line in the annual statement.
pub data Account { lease: Lease, experience: Experience, verdict: Verdict, rent: Size }

pub fn settle(lease: Lease, full_rent: Size, trips: [Trip]) -> Account {
  claim result.lease == lease and result.experience == experience_of(lease, trips)
  claim follows_the_rules(result, full_rent)

  // The rest follow from today's rules. They're kept because they name the harms without using the
  // rules' figures, so they'd catch a bad rule that was written into `follows_the_rules` too.
  // Nobody is overcharged.
  claim result.rent <= full_rent

  // Nobody pays for a floor that their people couldn't reach, or stays on it.
  claim if trips.any(trip => trip.lease_floor == lease.floor and trip.outcome is :no_way) {
    result.rent == 0 and result.verdict.leaves
  }

  // A tenant whose own trips all went well pays in full and stays, however others fared.
  claim if trips.all(trip => trip.lease_floor != lease.floor or went_well(trip, lease)) {
    result.rent == full_rent and not result.verdict.leaves
  }

  // Nobody holds back rent two years running and stays.
  claim if lease.is_grumbling and not result.verdict.leaves { result.rent == full_rent }

  experience = experience_of(lease, trips)
  verdict = experience.verdict(lease.is_grumbling)
  Account { lease, experience, verdict, rent: verdict.rent(full_rent) }
}

// What the `rules` command promises. The figures are written out again, so that a slip in the
// Verdict table or in a threshold can't change them too.
spec fn follows_the_rules(account: Account, full_rent: Int) -> Bool {
  Experience { made, slow, turned_away } = account.experience
  (verdict, rent) = (account.verdict, account.rent)
  if turned_away > 0 { return verdict == :shut_out and rent == 0 and verdict.leaves }
  if 4 * slow > made {
    return verdict == :disgusted and rent == full_rent / 2 and verdict.leaves
  }

  if 10 * slow <= made {
    return verdict == :content and rent == full_rent and not verdict.leaves
  }

  rent == 9 * full_rent / 10
    and verdict.leaves == account.lease.is_grumbling
    and verdict == if account.lease.is_grumbling { :fed_up } else { :grumbling }
}

spec fn went_well(trip: Trip, lease: Lease) -> Bool {
  trip.outcome is not :no_way and not is_slow(trip, lease.tenant.patience)
}

// Wherever someone else's trip comes in the day, and however it went, it changes nothing.
pub proof fn other_trips_are_ignored(lease: Lease, full_rent: Size, trips: [Trip], index: Size) {
  require index < trips.size and trips[index].lease_floor != lease.floor
  claim settle(lease, full_rent, trips)
    == settle(lease, full_rent, trips[..index] + trips[index + 1..])
}
