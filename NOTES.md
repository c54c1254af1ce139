# Notes

## Open questions about the spec
- **Does a shaft that starts at a transfer lobby take space below that lobby?** The spec says both
  "all the floors beneath it" and "every floor it passes through". Here a shaft runs from its lowest
  stop to its highest and takes space only there, since transfer lobbies would otherwise save
  nothing. A shaft that starts at the ground does take space on every floor beneath its top.
- **How does a game end?** The spec doesn't say. Here the tower is sold after 20 years, or the
  number that the player asks for, and is lost sooner if a year ends in debt.

## Rules that must always hold
1. A shaft takes the same space on every floor it passes through, whether it stops there or not,
   and no floor gives up more space than it has.
2. A car never carries more people than its capacity.
3. A car never stops at a floor that it doesn't serve.
4. Tenants judge the service by the trips that their own people actually made, and by no others.
5. A higher floor pays more rent for the same space, but nobody pays for a floor they can't reach.
6. Nobody is lost in the building: everyone who has a way to their floor gets there, and gets home.
7. My money adds up: I can't spend what I don't have, no floor is let twice, and my cash changes by
   just what the statement shows.
