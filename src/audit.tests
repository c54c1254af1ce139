// Checks a record of rides against the rules, using nothing of the cars' or the dispatcher's.
import ./dispatch { Ride }
import ./tower { Tower }

data Step { time: Duration, change: Int, floor: Int }

pub fn audit_rides(tower: Tower, rides: [Ride]) {
  for ride in rides {
    expect tower.shafts.any(shaft => shaft.number == ride.shaft)
    expect ride.call.made_at <= ride.boarded_at < ride.arrived_at
  }

  for shaft in tower.shafts {
    var steps = List<Step>()
    for ride in rides.filter(each => each.shaft == shaft.number) {
      steps.push(Step { time: ride.boarded_at, change: 1, floor: ride.call.from })
      steps.push(Step { time: ride.arrived_at, change: -1, floor: ride.call.to })
    }

    steps.sort_by(step => (step.time, step.change))
    var aboard = 0
    for i, step in steps {
      expect shaft.stops.has(step.floor)
      aboard += step.change
      expect aboard <= if shaft.model == :local { 12 } else { 24 }

      // A car is never in two places, or faster than it can go.
      if i > 0 {
        floors = (step.floor - steps[i - 1].floor).abs()
        expect step.time - steps[i - 1].time >= shaft.model.per_floor * floors
      }
    }
  }
}
