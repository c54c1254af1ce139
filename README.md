# A Tower and Its Elevators

A game for the terminal. You have 20 years to build an office tower, fill it and sell it. The higher
floors pay the best rent, but every shaft takes space from the floors that it passes. Each year,
every worker and visitor is played through a typical day, and the annual statement gives the waits on
each floor, the rent collected and who is leaving in disgust.

## Playing

    stet build
    tmp/main

`--seed N` repeats a game, and `--years N` changes its length. Type `help` for the commands, and
`rules` for the rules and prices. With `--seed 1`, this is a good first year:

    sign 1 1
    sign 5 2
    build 2
    local G,5-6
    sign 2 5
    trial
    trips 5
    next

`trial` rehearses a day for free, `trips` shows why a tenant is unhappy, and `undo` takes back an
order, so try things out. Cars that stop everywhere will do for a low tower. After that, give each
car a zone (`serve B G,9-16`). To go really high, run an `express G,16` to a `lobby 16`, and start a
`local 16-24` there, which takes no space lower down. $150 million is a very good result.

## What's proved
- Adding a shaft takes the same space on every floor from its lowest stop to its highest, and none
  elsewhere. Removing it gives just that back. No floor gives up more space than it has.
- A car never holds more than its capacity, never stops at a floor that it doesn't serve, and lets
  people out only at the floor that they asked for.
- A tenant's verdict and rent come from the day's record of its own people's trips. Each of those
  counts once, and nobody else's changes anything. If they all went well, it pays in full and stays.
  If one had no way to its floor, it pays nothing and its verdict is to leave.
- The formula for a floor's rent gives more for the same space on a higher floor. Adding up a lease's
  floors is only tested.
- No floor is let twice. No order makes money or takes cash below zero, and a year changes cash by
  the tenants' rents less the upkeep.

## What's only tested
- That the day's record is true: each trip is filed under the right tenant, its rides join up, and
  everyone who has a way to their floor gets there and gets home. A check at the end of every day
  also stops the program if anyone was left waiting.
- That routes take the fewest rides, against a slow model, and how cars answer calls.
- Tenants' habits, the thresholds for grumbling and leaving, moving tenants out, reputation, prices
  and the ending.
- Reading commands, and all that's printed.
