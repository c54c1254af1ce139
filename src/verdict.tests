import ./sample { lease_of, trips_of, walks_of }

fn judge(trips: [Trip], is_grumbling: Bool = false) -> (Verdict, Int) {
  account = settle(Lease { ..lease_of(3, :law, patience: 2m), is_grumbling }, 1000, trips)
  (account.verdict, account.rent)
}

// Returns 100 trips. The rest take just as long as the tenant will put up with.
fn with_slow(count: Size) -> List<Trip> {
  trips_of(3, count, 121s) + trips_of(3, 100 - count, 120s)
}

test "the verdict at each threshold" {
  expect judge(with_slow(10), each(false, true)) == (:content, 1000)
  expect judge(with_slow(each(11, 25))) == (:grumbling, 900)
  expect judge(with_slow(each(11, 25)), is_grumbling: true) == (:fed_up, 900)
  expect judge(with_slow(26), each(false, true)) == (:disgusted, 500)
}

test "the neighbors' trips neither spoil a good day nor make up for a bad one" {
  expect judge(with_slow(0) + trips_of(4, 500, 1h)) == (:content, 1000)
  expect judge(with_slow(30) + trips_of(4, 500, 1s)) == (:disgusted, 500)
  expect judge(trips_of(4, 500, 1h)) == (:content, 1000)
}

test "one person with no way up is enough" {
  stranded = Trip { lease_floor: 3, purpose: :visiting, to: 3, outcome: :no_way }
  expect judge(with_slow(0) + [stranded]) == (:shut_out, 0)
}

test "a walk is one of its own tenant's trips, and is judged by its time" {
  expect judge(trips_of(3, 10, 1h) + walks_of(3, 90, 120s)) == (:content, 1000)
  expect judge(trips_of(3, 10, 1h) + walks_of(4, 90, 120s)) == (:disgusted, 500)
  expect judge(walks_of(3, 1, 121s)) == (:disgusted, 500)
}
