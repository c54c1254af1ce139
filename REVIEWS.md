# Reviews

## 2027-01-08, at a92fea9

### What was tried
All on the built program.
- 400 random games (37,000 years, towers of up to 25 floors), against a separate model of which orders
  are accepted, cash, undo, warnings, `route`, headcounts, rents and reputation, with each verdict
  checked against its printed share of slow trips. They included 4,000 moves, and 29,000 refused ones.
  Nothing differed, and nothing panicked or hung. The cars' timings were only read, not modeled.
- The replies in the ticket's cases 1, 2, 3 and 5, and a move to a floor with no bays.
- Odd spelling and spacing, huge numbers, control characters, the limits of `--seed` and `--years`, a
  folder as input, and the game piped into itself.
- Trials of full towers of 50 and 80 floors: zoned, with one car, and with chains of short shafts.

### Bugs
**1. A canteen that's shut out still serves lunch, and that changes other tenants' verdicts.**

With `--seed 383`:

    build 3
    serve A G-6
    local 1-7
    sign 2 1
    sign 3 3
    sign 4 6
    sign 1 7
    next

Floor 1 isn't a lobby, so there's no way from the street to Kessler Canteen on 7, and signing it warns
that it "has a floor that nobody can reach".

- Right answer: nobody lunches there, since none of its staff got in. The other tenants have the day
  that they have without `sign 1 7`. Floor 7 has no calls, and Dacosta Capital has 27% of its trips
  slow, is DISGUSTED, pays $212,040 and leaves.
- What it did: the statement shows the canteen SHUT OUT ("25 of our people had no way to get
  upstairs"), with 85 calls on its floor, made by diners. Dacosta has 25% slow, only grumbles, pays
  $381,672 and stays. The year's profit is $1,089,952, and not $920,320.

The lunch rule in `rules` speaks only of the way from the diner's desk, so it doesn't forbid this. But
the game says that nobody can reach the floor, and then feeds people there with nobody to cook. The
random games ran into it 66 times.

### For the owner to decide
These aren't counted as bugs.
- **`tenants` doesn't show real headcounts.** After README's first year, it gives Mensah Software (2-4)
  70 staff, though 189 work there. That's the figure for one floor with no shafts. `offers` says so in a
  footnote, but `tenants` doesn't, and the rent beside it is the real one for the whole lease.
- **A trial of 50 full floors can take over a second,** which an earlier ticket ruled out. With a lobby
  on every floor, and only two locals between each floor and the next (100 shafts), it took 1.5 to 2.1s.
  With one car to all floors it took 0.13s.
- **A game isn't saved,** as NOTES.md says. `quit` or a stray Ctrl-D ends it without asking.
- **`serve F G 5-6` changes only F,** to stop at G,5-6, even if there's a shaft G. NOTES.md asks for
  commas, the reply says what was done, and `undo` takes it back.
- **`trips` can't show a floor that has been undone.** Build to 6, sign a firm there, run `trial` and
  undo it all. `trips 6` gives "The tower has no floor 6.", though the latest trial had a tenant on it.

## 2027-01-08, at 129008a

This one looks where the review above didn't. The code is the same, so the canteen bug still stands.

### What was tried
- The cars' timings. A model in Python replayed 500 trial days (900,000 trips, towers of up to 22 floors
  with expresses, lobbies and moves) from people's plans, which a scratch copy printed. Every call, wait,
  rider and slow share in the built game's statement and `trips` agreed, as did each choice of canteen.
  Its cars follow the code, so it was also made to watch for what NOTES.md promises of them. That found
  the bug below.
- 100 whole games of 20 years, by a greedy player. The sale and the final sum were right each time. In
  37,000 verdicts, no tenant that was content in the trial was disgusted in the real year.
- Jams beside idle cars, in towers of 48 to 80 floors.
- The ticket's cases 4 and 6.
- A real terminal (resizing, suspending, an arrow key, Ctrl-D in mid-line), CR LF, a byte-order mark,
  a line of 50 MB, and 200,000 orders in one year.

### Bugs
**1. A second car sets off for a lone caller, though another is standing on their floor and takes them.**

With `--seed 1`:

    sign 1 1
    sign 5 2
    local G-4
    trial

At 11:46:40, A lets its only rider out on floor 1. Two seconds later, with its doors still open, the only
person waiting in the tower calls from floor 1 to go to G. The game doesn't print the cars' moves, so
this was read from a copy with nothing added but `trace`.

- Right answer: B stays on G. NOTES.md says "When just one person is waiting, a second car comes for them
  only if it would be over 10 seconds sooner". The ticket "A tenant must have some space" allowed a
  needless run only when several people are waiting.
- What it did: B set off empty for floor 1. A took the caller 2s later, and B got there 2.5s after that.

The model counts seven such runs in that day, and some in 431 of its 500 days. In about two thirds of
them, the first car is still on its way to the floor with its last rider.

It can cost the next caller a long wait. In src/dispatch.tests, give `answer` the tower
`tower_of(20, tall_pair)` and these calls:

    [call(0, 20, 14h), call(0, 1, 15h), call(1, 0, 15h + 10s), call(20, 0, 15h + 14s)]

A should still be standing on 20 for the last caller. It has left for floor 1, and they wait 41s. If the
third call is for 20 instead, they wait 0s.

The harm is small on the whole. In the model, leaving out such runs changed the mean trip by under 0.01s,
over 40 days in towers of four floors with two cars.

### For the owner to decide
These aren't counted as bugs.
- **A trial of 50 full floors can take 16 seconds, with only 19 shafts.** An earlier ticket asked for
  under one, and the worst that README.md mentions is about two, with a hundred shafts. Take the tower in
  test/trial.py without its lobbies, and with A as the only car to G-50. Then add `local G-4` several times:

  | Cars added | 0 | 4 | 8 | 18 |
  |-|-|-|-|-|
  | A trial takes | 0.02s | 1.1s | 3.7s | 16s |

  With 80 floors and 18 added, it took 38s. These towers are badly jammed, and the greedy player's last
  trial of a year never took over 0.05s. But its 48-floor tower took 1s once the five cars to its top half
  were swapped for one `local G-48`.
- **README's "$150 million is a very good result" looks low.** The greedy player's median was $155 million,
  and its best was $202 million (`--seed 59`). It only added zones of eight floors and kept what a trial
  liked, with no lobby, move or eviction.
