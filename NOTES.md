# Notes

## Rules that must always hold
1. A shaft takes the same space on every floor it passes through, whether it stops there or not,
   and only from its lowest stop to its highest. No floor gives up more space than it has.
2. A car never carries more people than its capacity.
3. A car never stops at a floor that it doesn't serve.
4. Tenants judge the service by the trips that their own people actually made, and by no others.
   They go by what those trips really took, walks included, and never by the reckoning.
5. A higher floor pays more rent for the same space, but a tenant with no way to one of its floors
   pays nothing and leaves. The stairs don't count as a way.
6. Nobody is lost in the building: everyone who has a way to their floor makes each trip once, and
   gets home.
7. My money adds up: I can't spend what I don't have, no floor is let twice, and my cash changes by
   just what the statement shows.
8. Every let floor has at least one bay, whatever orders I give.
9. A refused order changes nothing, even if it names several shafts, and `undo` doesn't count it.
10. Nobody takes a way when another that's open to them reckons quicker as they set off.
11. A move never loses or doubles a tenant, wipes out its grumbling or changes another's lease.
12. A tenant with no floor that can be reached makes no difference to anyone else's day.
13. The staff and visitors that `tenants` shows are the people who would try to come if I ran a trial now.

## Other rules
The game's `rules` command gives the prices, the thresholds, how reputation works, how people reckon
a way, who can take the stairs and where people lunch. These are the rules that it, SPEC.md and
README.md leave out.

### Orders
- A tenant's headcount shrinks with its rent when a new shaft or lobby takes some of its bays. The
  rent that an order is said to take or free is the full rent, even if the tenant is grumbling.
- An order that would leave any let floor with no bays is refused, and the reply names the lowest. For
  a shaft or a lobby it also names the tenant to evict first, but one that doesn't fit at all is told
  that there's no room instead. A vacant floor can give up all its bays, and so can the ground floor,
  which has 20 like the rest but can't be let.
- `move FROM TO` moves the whole tenant on floor FROM, so that TO is its lowest floor, and it has the
  rent and headcount of its new floors for the whole of this year. A move is refused wherever signing
  would be, with the same reply, except that the tenant's own floors count as vacant. It's also
  refused if TO is already the tenant's lowest floor.
- Removing a shaft or a lobby, or shortening a shaft, is free and refunds nothing.
- `serve` needs commas between its shafts, since G can be a shaft or a floor.
- Offers lapse at the end of the year. Leases don't: a tenant stays until it leaves or is evicted.

### People
- People board the first car that has room and stops where they need it, even if they reckoned on
  another. Nobody gives up waiting, so a jammed day can run past midnight.
- People who set off together choose in turn, lower desks first, each seeing those before them in the
  queues. Someone who is changing cars is in no queue for the 5 seconds that it really takes, and
  then joins the next in that same order.
- A canteen serves 20 meals a day for each bay, and staff on the lower floors get them first. A trip
  to it counts for the diner's employer.
- Staff of a tenant with several floors go to meetings between them.

### Cars
- A shaft has one car, which sweeps up and then down. Until 11:00, an idle car goes back to its lowest
  stop.
- Cars that are letting people in or out on a floor where someone is waiting act before any other sets
  off. The rest choose in order of their letters.
- README.md says when a lone caller is left to a car. That car has to be able to take them, which one
  with nobody to carry further can do whichever way they want to go. A second car that has set off is
  never called back.

### What's shown
- `tenants` gives the staff and visitors for all of a tenant's floors, with the bays that they have
  now, whether or not people can reach them. `offers` gives them for one floor with no shafts.
- `trips` and `statement` show a day with the floors of that day, even if a tenant has moved since,
  or a floor has been undone. `trips` says that the tower has no such floor only if it's above both
  that day's roof and today's.
- A trip that takes exactly as long as the tenant's patience isn't slow. Times are shown rounded
  down, so one that's half a second over looks the same.
- The statement counts a wait on the floor where it was spent, so the morning queue is under G.
  "Slow trips" is the tenant's own share, wherever its people waited, rounded up.
- A walk adds no call, wait or rider to the statement. The line "Trips by the stairs" comes straight
  under the shafts, and is left out if there were none.
- In `trips`, "Changed" counts the trips with several rides. "Avg wait" covers only trips by car, and
  "Door to door" covers them all.
- `route` gives a visitor's way, and says so if staff would walk instead. Its time is the reckoning.
  It lists all the cars for each ride, with AA after Z.

### The ending
- The sale counts each tenant who is staying at the rent in the last statement, so 90% for one who
  is grumbling. A tower that makes a loss sells for nothing.
