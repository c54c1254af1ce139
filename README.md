# A Tower and Its Elevators

A game for the terminal. SPEC.md describes it.
