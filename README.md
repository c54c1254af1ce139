# A Tower and Its Elevators

A game for the terminal. You have 20 years to build an office tower, fill it and sell it. The higher
floors pay the best rent, but every shaft takes space from the floors that it passes. Each year,
every worker and visitor is played through a typical day, and the annual statement gives the waits on
each floor, the rent collected and who is leaving in disgust.

## Playing

    stet build
    tmp/main

`--seed N` repeats a game, and `--years N` changes its length. Type `help` for the commands, and
`rules` for the rules and prices. With `--seed 1`, this is a good first year:

    sign 1 1
    sign 5 2
    build 2
    local G,5-6
    sign 2 5
    trial
    trips 5
    next

`trial` rehearses a day for free, `trips` shows why a tenant is unhappy, and `undo` takes back an
order, so try things out. Cars that stop everywhere will do for a low tower. After that, give each
car a zone (`serve B G,9-16`). To go really high, run an `express G,16` to a `lobby 16`, and start a
`local 16-24` there, which takes no space lower down. $150 million is a very good result.

People take the way that looks quickest from the queues as they set off, and staff take the stairs for
a floor or two. `route G 20` shows the way when nobody is waiting.

A lone caller is left to a car that's at their floor or on its way there, unless another would be over
10 seconds sooner. A car can still make a needless run if several people are waiting, if the car that
takes the caller hadn't yet set off for their floor, or if it first had someone to carry further the
other way.

Your first tenants needn't stay on the cheapest floors: `move 1 20` takes the one on floor 1 up to 20,
where it pays more.

Trials are quick even when the idea is bad. The slowest tower known has a lobby on every floor, and
nothing but a few locals between each floor and the next. With 50 full floors and 100 to 200 shafts, a
trial or a year takes from half a second to about one. With 80 floors and 160 shafts it takes about two,
and taller is slower.

## What's proved
The proofs say that the answers below are right when the game gives them. They don't rule out a crash,
or a day that never ends. They also leave these to the tests:
- Reading your commands, all that's printed, and `undo`.
- Which orders are accepted.
- What any order but a move costs, and what it changes. For example, it isn't proved that adding a shaft
  leaves a tenant's grumbling as it was.

The rules:
- **Space.** Adding a shaft takes the same space on every floor from its lowest stop to its highest,
  and none elsewhere. Removing it gives just that back. No floor gives up more space than it has, and
  a shaft is said to have no room only if it doesn't fit. Every let floor has at least one bay,
  whatever orders you give. How many bays a shaft or a lobby takes is only tested.
- **Cars.** A car never holds more than its capacity, never stops at a floor that it doesn't serve,
  and lets people out only at the floor that they asked for. Every ride is between two stops of its
  own shaft. Someone who has called a car stays in a queue or a car until that ride ends. That the
  capacities are 12 and 24, and that a car ever comes, are only tested.
- **Routes.** A way between two floors is found if cars can make the trip, and never otherwise, even
  by the stairs. It changes cars only on the ground or at a lobby. Only staff walk, and only a whole
  trip of one or two floors. On setting off, people choose the way that reckons quickest from the
  queues, and a walk wins a tie. That they see the queues of that very moment, who counts as staff,
  and how other ties go, are only tested. So is that they keep to their way when they change cars, and
  follow it to its end.
- **Whose trips.** Every worker and visitor belongs to the tenant who rents the floor that they came
  for. A tenant judges by the recorded times of its own people's trips, walks included, and by nobody
  else's. That each trip is recorded just once, and with the right times, is only tested.
- **Hours.** A worker plans to arrive, and to go to any lunch, within their own employer's hours.
- **Shut-out floors.** Nobody plans to go to a floor with no way from the street, for lunch or anything
  else, except the people who came for that floor. That its tenant makes no other difference to anyone
  else's day is only tested.
- **Verdicts.** With up to 10% of its trips slow, a tenant pays in full and stays. With up to 25% it
  pays 90%, and leaves if it grumbled last year too. With more it pays half and leaves. If there's no
  way to one of its floors, it pays nothing and leaves. That a tenant is never shut out when it has a
  way is only tested.
- **The year's end.** Those who are leaving are gone next year, and the rest keep their floors. Each
  walkout costs a star, a year with tenants who are all content earns one, and reputation stays from
  one star to five.
- **Rent.** A lease's full rent is for the bays left on each of its floors, with 4% added for each
  floor up. At any rate that a firm offers, the same space pays more on a higher floor. No floor is
  let twice.
- **Moves.** A move puts the tenant on the floors that you asked for, at $100,000 for each floor that
  it rents. It's the same firm, and still remembers whether it grumbled. No tenant is lost or doubled,
  and every other lease, the offers and your reputation stay as they were. That a moved canteen serves
  lunch on its new floor, and that `trips` keeps the old floors, are only tested.
- **Cash.** No order makes money or takes cash below zero. A year changes cash by the tenants' rents
  less the upkeep, which is $60,000 a floor, $25,000 a local and $60,000 an express.

## What's checked as it runs
At the end of every day, the program stops if anyone was left partway through a trip. It also
stops if someone who got in has planned a trip with no way to make it.

## What's only tested
Besides what's named above:
- That everyone who has a way to their floor makes each trip that they planned, by rides and walks that
  join up, and gets home. This runs on generated towers of up to 24 floors, where each choice of way is
  compared with a slow model that tries them all, with the queues worked out from the day's record.
- That orders are accepted, charged for and carried out just as in a slow model.
- That a refused order changes nothing, and which floor and tenant its reply names.
- How cars answer calls, that they leave a lone caller to each other, and how long stops and runs take.
  Their rides are compared with those of a slow model, which takes no shortcuts.
- Headcounts, and that `tenants` shows the same ones as a trial has.
- Who goes out to lunch and where, meetings, visits and going home.
- That a trial is a different day from the one that's judged, offers, the ending and the price of the
  sale.
- That a day in a jammed tower of 50 full floors takes under a second with up to 19 shafts, and under
  two with up to a hundred. This runs on drawn towers too.

Each trade's usual rate, headcount and hours are tuning, and the tests pin only some of them.
