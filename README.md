# A Tower and Its Elevators

This is a game for the terminal. You have 20 years to build an office tower, fill it and sell it, and
your score is the money that you retire with. The higher floors pay the best rent, but people need
elevators to reach them, and every shaft takes space from the floors that it passes.

Each year you add floors, sign tenants and choose where the cars stop. Then every worker and visitor
is played through a typical day. The annual statement gives the waits on each floor, the rent
collected and who is leaving in disgust.

## How to play
Build the game and start it:

    stet build
    tmp/main --seed 1

The same seed and commands always give the same game. Leave out `--seed` for a new one, and add
`--years N` to change its length. A game isn't saved, so `quit` or the end of the input ends it.

You start with four empty floors, one elevator, $2,500,000 and a list of offers from firms that want
space. You type one command on each line. `help` lists the commands, and `rules` gives the rules and
prices. The ground floor is G, and a floor's space is measured in bays.

### A first year
With `--seed 1`, type these lines:

    sign 1 1
    sign 5 2
    build 2
    local G,5-6
    sign 2 5
    next

The first two put offer 1 on floor 1, and offer 5 on the floors from 2 up. The next three add two
floors, give them a small car of their own and let them to offer 2. Each order says what it did and
what it cost. This is the reply to the new shaft:

    Shaft B is built. That cost $234,000. It takes space that paid $51,520 a year.

Then `next` plays the year, and prints its statement and next year's offers:

    ANNUAL STATEMENT, YEAR 1

    Floor  Calls  Avg wait  Longest  Tenant           Slow trips      Rent  Mood
        6    134       14s      44s  Nakai Mutual             0%  $463,600  content
        5    139       12s      38s    "
        4    137       15s      46s  Mensah Software          0%  $665,280  content
        3    135       13s      46s    "
        2    153       14s    1m08s    "
        1    198        9s    1m59s  Crane Clinic             1%  $262,080  content
        G    863        9s      56s

    Shaft  Car    Stops  Riders  Avg wait  Longest
        A  local  G-4      1213       10s    1m59s
        B  local  G,5-6     546       12s      44s
    Trips by the stairs: 175

    Nobody is leaving.

    Rent collected  $1,390,960
    Upkeep           -$410,000
    Profit            $980,960

Watch the column of slow trips. A tenant with over 10% grumbles and holds back rent, and one with over
25% leaves.

### Tips
- Try things out. `trial` rehearses a day for free and changes nothing, though the day that's judged
  will be a different one. `trips 5` shows how the tenant on floor 5 fared, and `undo` takes back an
  order.
- Cars that stop everywhere will do for a low tower. After that, give each car a zone, as in
  `serve B G,9-16`.
- To go really high, run an `express G,16` to a transfer lobby, which you add with `lobby 16`. A
  `local 16-24` that starts there takes no space lower down.
- People take the way that looks quickest from the queues as they set off, and staff may take the
  stairs for a floor or two. `route G 20` shows the way when nobody is waiting.
- Your first tenants needn't stay on the cheapest floors. `move 1 20` takes the one on floor 1 up to
  floor 20, where it pays more.
- Try to beat a simple scripted player who uses transfer lobbies. It retires with $156 million,
  $203 million and $195 million on seeds 1, 2 and 3.

## Known limits
**A car sometimes makes a needless run.** When just one person is waiting in the whole tower, this lone
caller is left to a car that's at their floor or on its way there, unless another would be over 10
seconds sooner. A second car may still come if the one that takes them hadn't yet set off for their
floor, or first had someone to carry further the other way. It may also come if several people are
waiting.

**A few towers are slow to play.** The slowest known has a lobby on every floor, and nothing but a few
locals between each floor and the next. With 50 full floors and 100 to 200 shafts, a trial or a year
takes from half a second to about one. With 80 floors and 160 shafts it takes about two, and a taller
tower takes longer.

## What's proved
`stet prove` proves these rules for every tower and every day. The proofs say that the game's answers
are right when it gives them. They don't rule out a crash, or a day that never ends.
- **Space.** Adding a shaft takes the same space on every floor from its lowest stop to its highest,
  and none elsewhere. Removing it gives just that back. No floor gives up more space than it has, and
  a shaft is said to have no room only if it doesn't fit. Every let floor has at least one bay,
  whatever orders you give.
- **Cars.** A car never holds more than its capacity, never stops at a floor that it doesn't serve,
  and lets people out only at the floor that they asked for. Every ride is between two stops of its
  own shaft. Someone who has called a car stays in a queue or a car until that ride ends.
- **Routes.** A way between two floors is found if cars can make the trip, and never otherwise, even
  by the stairs. It changes cars only on the ground or at a lobby. Only staff walk, and only a whole
  trip of one or two floors. On setting off, people choose the way that reckons quickest from the
  queues that they see, and a walk wins a tie.
- **Whose trips.** Every worker and visitor belongs to the tenant who rents the floor that they came
  for. A tenant judges by the recorded times of its own people's trips, walks included, and by nobody
  else's.
- **Hours.** A worker plans to arrive, and to go to any lunch, within their own employer's hours.
- **Shut-out floors.** Nobody plans to go to a floor with no way from the street, for lunch or anything
  else, except the people who came for that floor.
- **Verdicts.** If there's no way to one of a tenant's floors, it pays nothing and leaves. Any tenant
  that isn't shut out is judged by its share of slow trips. With up to 10% it pays in full and stays.
  With up to 25% it pays 90%, and leaves if it grumbled last year too. With more it pays half and
  leaves.
- **The year's end.** Those who are leaving are gone next year, and the rest keep their floors. Each
  walkout costs a star, a year with tenants who are all content earns one, and reputation stays from
  one star to five.
- **Rent.** A lease's full rent is for the bays left on each of its floors, with 4% added for each
  floor up. At any rate that a firm offers, the same space pays more on a higher floor. No floor is
  let twice.
- **Moves.** A move puts the tenant on the floors that you asked for, at $100,000 for each floor that
  it rents. It's the same firm, and still remembers whether it grumbled. No tenant is lost or doubled,
  and every other lease, the offers and your reputation stay as they were.
- **Cash.** No order makes money or takes cash below zero. A year changes cash by the tenants' rents
  less the upkeep, which is $60,000 a floor, $25,000 a local and $60,000 an express.

## What's checked as it runs
At the end of every day, the program stops if anyone was left partway through a trip. It also
stops if someone who got in has planned a trip with no way to make it.

## What's only tested
Everything else is only tested, by `stet test --scripts`.
- **Commands and replies.** The tests cover how your commands are read, all that's printed, and `undo`.
  They check that `tenants` shows the headcounts that a trial has, and that `trips` keeps a day's old
  floors after a move.
- **Orders.** A slow model checks which orders are accepted, what any order but a move costs and
  changes, and how many bays a shaft or a lobby takes. For example, it isn't proved that adding a shaft
  leaves a tenant's grumbling as it was. The tests also check that a refused order changes nothing,
  and which floor and tenant its reply names.
- **Cars.** The tests check that the capacities are 12 and 24, that a car ever comes, how cars answer
  calls and leave a lone caller to each other, and how long stops and runs take. The rides are compared
  with those of a slow model, which takes no shortcuts.
- **Routes.** The tests check that people see the queues of the very moment when they set off, who
  counts as staff, and how ties between ways by car go. Each choice is compared with that of a slow
  model, which tries every way.
- **Trips.** On generated towers of up to 24 floors, everyone who has a way to their floor makes each
  trip that they planned, keeps to their way when they change cars, and gets home. Each trip is
  recorded just once, and with the right times.
- **Plans.** The tests cover headcounts, who goes out to lunch and where, meetings, visits and going
  home. They check that a moved canteen serves lunch on its new floor.
- **Shut-out floors.** The tests check that a tenant is never shut out when it has a way, and that one
  with no floor that can be reached makes no difference to anyone else's day.
- **The year.** The tests cover the offers, the ending and the price of the sale, and check that a
  trial is a different day from the one that's judged.
- **Speed.** A day in a jammed tower of 50 full floors is timed at under a second with up to 19 shafts,
  and under two with up to a hundred. That's done for a few chosen towers and 60 drawn ones.

Each trade's usual rate, headcount and hours are tuning, and the tests pin only some of them.
