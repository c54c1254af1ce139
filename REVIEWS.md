# Reviews

## 2027-01-08, at a92fea9

### What was tried
All on the built program.
- 400 random games (37,000 years, towers of up to 25 floors), against a separate model of which orders
  are accepted, cash, undo, warnings, `route`, headcounts, rents and reputation, with each verdict
  checked against its printed share of slow trips. They included 4,000 moves, and 29,000 refused ones.
  Nothing differed, and nothing panicked or hung. The cars' timings were only read, not modeled.
- The replies in the ticket's cases 1, 2, 3 and 5, and a move to a floor with no bays.
- Odd spelling and spacing, huge numbers, control characters, the limits of `--seed` and `--years`, a
  folder as input, and the game piped into itself.
- Trials of full towers of 50 and 80 floors: zoned, with one car, and with chains of short shafts.

### Bugs
**1. A canteen that's shut out still serves lunch, and that changes other tenants' verdicts.**

With `--seed 383`:

    build 3
    serve A G-6
    local 1-7
    sign 2 1
    sign 3 3
    sign 4 6
    sign 1 7
    next

Floor 1 isn't a lobby, so there's no way from the street to Kessler Canteen on 7, and signing it warns
that it "has a floor that nobody can reach".

- Right answer: nobody lunches there, since none of its staff got in. The other tenants have the day
  that they have without `sign 1 7`. Floor 7 has no calls, and Dacosta Capital has 27% of its trips
  slow, is DISGUSTED, pays $212,040 and leaves.
- What it did: the statement shows the canteen SHUT OUT ("25 of our people had no way to get
  upstairs"), with 85 calls on its floor, made by diners. Dacosta has 25% slow, only grumbles, pays
  $381,672 and stays. The year's profit is $1,089,952, and not $920,320.

The lunch rule in `rules` speaks only of the way from the diner's desk, so it doesn't forbid this. But
the game says that nobody can reach the floor, and then feeds people there with nobody to cook. The
random games ran into it 66 times.

### For the owner to decide
These aren't counted as bugs.
- **`tenants` doesn't show real headcounts.** After README's first year, it gives Mensah Software (2-4)
  70 staff, though 189 work there. That's the figure for one floor with no shafts. `offers` says so in a
  footnote, but `tenants` doesn't, and the rent beside it is the real one for the whole lease.
- **A trial of 50 full floors can take over a second,** which an earlier ticket ruled out. With a lobby
  on every floor, and only two locals between each floor and the next (100 shafts), it took 1.5 to 2.1s.
  With one car to all floors it took 0.13s.
- **A game isn't saved,** as NOTES.md says. `quit` or a stray Ctrl-D ends it without asking.
- **`serve F G 5-6` changes only F,** to stop at G,5-6, even if there's a shaft G. NOTES.md asks for
  commas, the reply says what was done, and `undo` takes it back.
- **`trips` can't show a floor that has been undone.** Build to 6, sign a firm there, run `trial` and
  undo it all. `trips 6` gives "The tower has no floor 6.", though the latest trial had a tenant on it.
